// What the server saves, and the rules that every change has to follow. Rows are held in memory,
// and each change is synced to a log on disk before the reply is sent.
import calls { Seen }
import server/backend_uploads { SavedFile }
import server/members
import server/private_rows { Private }
import server/saved_state
import server/store
import ./crew_rules
import ./entry { Entry }
import ./job { Job, PhotoVersion, Target }
import ./photo_rules
import ./plan_rules
import ./record_rules
import ./report_rules
import ./roles { Role }
import ./rules
import ./undo_rules
import ./work_rules

// A form shows the message that follows each `where`.
pub type UserName = Text
  where not it.is_blank() and it.char_count() <= 100, "Enter a name of up to 100 characters."

// By job, and then in the order they were added. Each row's owner is its job's id.
pub type RecordTable = store.Table<(Text, Int), Private<Entry>, store.InMemory, RecordIndexes>

pub data Photo { id: Text, attempt: Int, by: Text, at: Moment, file: SavedFile }

pub type State {
  // By user id. Show these to others, and not email addresses.
  pub names: store.Table<Text, UserName> = store.Table(),

  // By id. A job names a customer's van and judges someone's work, so it's read through
  // access.stet. It's changed only by the methods below, so what they require always holds.
  pub readonly jobs: store.Table<Text, Private<Job>, store.InMemory, JobIndexes> = store.Table(),

  pub record: RecordTable = store.Table(),

  // By job, step and id. Each row's owner is its job's id.
  pub photos: store.Table<(Text, Int, Text), Private<Photo>> = store.Table(),

  // When each photo was added or removed. By job, step, whoever did it, and an id of its own.
  pub photo_changes: store.Table<(Text, Int, Text, Text), Moment> = store.Table(),
}

pub State is store.Tables

pub data JobIndexes { person: store.Index<Text> }

pub JobIndexes is store.Indexes<Text, Private<Job>> {
  fn add_keys(edit self, _id: Text, stored: Private<Job>) {
    job = stored.read_for_index(@person)
    @person.add(job.crew.mentor_id)
    if job.crew.apprentice_id is some(id) { @person.add(id) }
  }
}

// `marked_done` is by job, step, and whoever marked it done. `reopened` is by job and step, and
// `report` by job and number.
pub data RecordIndexes {
  marked_done: store.Index<(Text, Int, Text)>,
  reopened: store.Index<(Text, Int)>,
  report: store.Index<(Text, Int)>,
}

pub RecordIndexes is store.Indexes<(Text, Int), Private<Entry>> {
  fn add_keys(edit self, key: (Text, Int), stored: Private<Entry>) {
    saved = stored.read_for_index(@marked_done)
    if saved.change is :step(it) and it.event is :done {
      @marked_done.add((key.0, it.step_id, saved.by))
    }

    if saved.change is :step(it) and it.event is :sent_back | :uncovered {
      @reopened.add((key.0, it.step_id))
    }

    if saved.change is :report(it) { @report.add((key.0, it.number)) }
  }
}

// Only claims can call this, so it needn't ask who is reading.
pub spec fn State.saved_job(self, id: Str) -> Job? { rules.opened(@jobs.row(id)) }

pub spec fn State.has_job(self, job: Job) -> Bool { @saved_job(job.id) == some(job) }

// This never comes round again, so while it stays the same, so do other people's photos of the
// step.
pub fn State.photo_version(self, job_id: Str, step_id: Int, viewer_id: Str) -> PhotoVersion {
  own = @photo_changes.count_under((job_id, step_id, viewer_id))
  PhotoVersion { changes_by_others: @photo_changes.count_under((job_id, step_id)) - own }
}

pub fn State.photo_ids(self, job_id: Str, step_id: Int) -> List<Text> {
  claim photo_rules.lists_all_photos(self, job_id, step_id, result)

  @photos.keys_in(:under((job_id, step_id))).map(key => copy key.2)
}

pub fn State.add_job(edit self, take job: Job) {
  proved require job.sheet.steps.is_empty()

  id = copy job.id
  @jobs.insert(id, Private(id, job))
}

// `seen` is the step that the caller's screen showed, if they're deciding on one, and `photos_seen`
// its photos, if they're approving it. `State.rules` can't see a request, so this is where every
// mutation proves that it makes no late decision. It proves here too that it keeps to every hold.
pub fn State.save_job(
  edit self,
  take job: Job,
  seen: Seen<Target>? = none,
  photos_seen: Seen<PhotoVersion>? = none,
) {
  proved require @saved_job(job.id) is some(was)
    and work_rules.decides_only_what_was_seen(was, job, seen?.value)
    and photo_rules.approves_only_photos_seen(self, was, job, photos_seen?.value)
  proved require @saved_job(job.id) is some(was) and report_rules.marks_nothing_held(was, job)
  proved require @saved_job(job.id) is some(was)
    and report_rules.answers_only_what_was_seen(was, job, seen?.value)

  id = copy job.id
  @jobs.put(id, Private(id, job))
}

pub fn State.remove_job(edit self, id: Str) {
  @jobs.remove(id)
  _ = @record.remove_range(:under(id))
  _ = @photos.remove_range(:under(id))
  _ = @photo_changes.remove_range(:under(id))
}

pub const database = saved_state.Database<State>.new()

// Users sign in with an email address that they've shown is theirs. Their session is in a cookie.
pub const store_options: saved_state.Options = saved_state.Options {
  members: members.Options {
    token_transport: :cookie,
    names: :confirmed_emails,
    // So that an admin who leaves can be removed by another.
    top_role: Role.admin.rank(),
  },
}

pub State is saved_state.Stored {
  keeps_members = true
  keeps_files = true
  keeps_jobs = true                // These are the server's background jobs, which send the mail.
  staff_role = Role.mentor.rank()  // The lowest rank for an export that takes `Staff`.

  // This runs after every change, whichever mutation or sign-up made it. If a rule is broken,
  // nothing is saved. rules.stet says how to read the rules.
  fn rules(before: State, after: State, edit tx: saved_state.Tx) {
    // A new table won't compile until it's listed here, so that it isn't left without rules.
    State { names: _, jobs: _, record: _, photos: _, photo_changes: _ } = after
    actor = rules.Actor { id: tx.user_id, rank: tx.role, at: tx.now }

    crew_rules.check(before, after, actor, edit tx)
    plan_rules.check(before, after, actor, edit tx)
    work_rules.check(before, after, actor, edit tx)
    undo_rules.check(before, after, actor, edit tx)
    report_rules.check(before, after, actor, edit tx)
    record_rules.check(before, after, actor, edit tx)
    photo_rules.check(before, after, actor, edit tx)

    // This one spans the subjects. Stet passes their proofs on to each mutation only because this
    // function has a `proved require` of its own, so one has to stay here.
    nothing_is_left = tx.keeps_rule(
      "what's removed takes its record and its photos with it",
      rules.every_job(before, after, (was, now) => rules.leaves_nothing(after, was, now)),
    )
    proved require nothing_is_left
  }
}
