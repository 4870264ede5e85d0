// What the server saves, and the rules that every change has to follow. Rows are held in memory,
// and each change is synced to a log on disk before the reply is sent.
import calls { Seen }
import server/backend_uploads { SavedFile }
import server/members
import server/private_rows { Private }
import server/saved_state
import server/store
import ./entry { Entry }
import ./job { Job, PhotoVersion, Target }
import ./record_rules
import ./roles { Role }
import ./rules

// A form shows the message that follows each `where`.
pub type UserName = Text
  where not it.is_blank() and it.char_count() <= 100, "Enter a name of up to 100 characters."

// By job, and then in the order they were added. Each row's owner is its job's id.
pub type RecordTable = store.Table<(Text, Int), Private<Entry>, store.InMemory, RecordIndexes>

pub data Photo { id: Text, attempt: Int, by: Text, at: Moment, file: SavedFile }

pub type State {
  // By user id. Show these to others, and not email addresses.
  pub names: store.Table<Text, UserName> = store.Table(),

  // By id. A job names a customer's van and judges someone's work, so it's read through
  // access.stet. It's changed only by the methods below, so what they require always holds.
  pub readonly jobs: store.Table<Text, Private<Job>, store.InMemory, JobIndexes> = store.Table(),

  pub record: RecordTable = store.Table(),

  // By job, step and id. Each row's owner is its job's id.
  pub photos: store.Table<(Text, Int, Text), Private<Photo>> = store.Table(),

  // When each photo was added or removed. By job, step, whoever did it, and an id of its own.
  pub photo_changes: store.Table<(Text, Int, Text, Text), Moment> = store.Table(),
}

pub State is store.Tables

pub data JobIndexes { person: store.Index<Text> }

pub JobIndexes is store.Indexes<Text, Private<Job>> {
  fn add_keys(edit self, _id: Text, stored: Private<Job>) {
    job = stored.read_for_index(@person)
    @person.add(job.crew.mentor_id)
    if job.crew.apprentice_id is some(id) { @person.add(id) }
  }
}

// `marked_done` is by job, step, and whoever marked it done. `reopened` is by job and step, and
// `report` by job and number.
pub data RecordIndexes {
  marked_done: store.Index<(Text, Int, Text)>,
  reopened: store.Index<(Text, Int)>,
  report: store.Index<(Text, Int)>,
}

pub RecordIndexes is store.Indexes<(Text, Int), Private<Entry>> {
  fn add_keys(edit self, key: (Text, Int), stored: Private<Entry>) {
    saved = stored.read_for_index(@marked_done)
    if saved.change is :step(it) and it.event is :done {
      @marked_done.add((key.0, it.step_id, saved.by))
    }

    if saved.change is :step(it) and it.event is :sent_back | :uncovered {
      @reopened.add((key.0, it.step_id))
    }

    if saved.change is :report(it) { @report.add((key.0, it.number)) }
  }
}

// Only claims can call this, so it needn't ask who is reading.
pub spec fn State.saved_job(self, id: Str) -> Job? { opened(@jobs.row(id)) }

pub spec fn State.has_job(self, job: Job) -> Bool { @saved_job(job.id) == some(job) }

// This never comes round again, so while it stays the same, so do other people's photos of the
// step.
pub fn State.photo_version(self, job_id: Str, step_id: Int, viewer_id: Str) -> PhotoVersion {
  own = @photo_changes.count_under((job_id, step_id, viewer_id))
  PhotoVersion { changes_by_others: @photo_changes.count_under((job_id, step_id)) - own }
}

pub fn State.photo_ids(self, job_id: Str, step_id: Int) -> List<Text> {
  claim rules.lists_all_photos(self, job_id, step_id, result)

  @photos.keys_in(:under((job_id, step_id))).map(key => copy key.2)
}

pub fn State.add_job(edit self, take job: Job) {
  proved require job.sheet.steps.is_empty()

  id = copy job.id
  @jobs.insert(id, Private(id, job))
}

// `seen` is the step that the caller's screen showed, if they're deciding on one, and `photos_seen`
// its photos, if they're approving it. `State.rules` can't see a request, so this is where every
// mutation proves that it makes no late decision. It proves here too that it keeps to every hold.
pub fn State.save_job(
  edit self,
  take job: Job,
  seen: Seen<Target>? = none,
  photos_seen: Seen<PhotoVersion>? = none,
) {
  proved require @saved_job(job.id) is some(was)
    and rules.decides_only_what_was_seen(was, job, seen?.value)
    and rules.approves_only_photos_seen(self, was, job, photos_seen?.value)
  proved require @saved_job(job.id) is some(was) and rules.marks_nothing_held(was, job)
  proved require @saved_job(job.id) is some(was)
    and rules.answers_only_what_was_seen(was, job, seen?.value)

  id = copy job.id
  @jobs.put(id, Private(id, job))
}

pub fn State.remove_job(edit self, id: Str) {
  @jobs.remove(id)
  _ = @record.remove_range(:under(id))
  _ = @photos.remove_range(:under(id))
  _ = @photo_changes.remove_range(:under(id))
}

pub const database = saved_state.Database<State>.new()

// Users sign in with an email address that they've shown is theirs. Their session is in a cookie.
pub const store_options: saved_state.Options = saved_state.Options {
  members: members.Options {
    token_transport: :cookie,
    names: :confirmed_emails,
    // So that an admin who leaves can be removed by another.
    top_role: Role.admin.rank(),
  },
}

pub State is saved_state.Stored {
  keeps_members = true
  keeps_files = true
  keeps_jobs = true                // These are the server's background jobs, which send the mail.
  staff_role = Role.mentor.rank()  // The lowest rank for an export that takes `Staff`.

  // This runs after every change, whichever mutation or sign-up made it. If a rule is broken,
  // nothing is saved. Each `proved require` shows that no mutation ever does break its rule.
  fn rules(before: State, after: State, edit tx: saved_state.Tx) {
    State { names, jobs, record, photos, photo_changes } = after
    actor = rules.Actor { id: tx.user_id, rank: tx.role, at: tx.now }

    only_own_name = names.all_changes(before.names, (member_id, _, _) => member_id == tx.user_id)
    kept_names = tx.keeps_rule(
      "only staff can set someone else's name",
      only_own_name or tx.role >= Role.mentor.rank(),
    )
    proved require kept_names

    crews_hold =
      every_job(before, after, (was, now) => rules.crew_is_chosen_rightly(actor, was, now))
    kept_crews = tx.keeps_rule("only its mentor or an admin says who is on a job", crews_hold)
    proved require kept_crews

    plans_hold = every_job(before, after, (was, now) => rules.plan_is_the_mentors(actor, was, now))
    kept_plans = tx.keeps_rule("only its mentor changes a job's steps", plans_hold)
    proved require kept_plans

    work_holds =
      every_job(before, after, (was, now) => rules.finished_steps_keep_their_plans(was, now))
    kept_work = tx.keeps_rule("a step that's done isn't rewritten or removed", work_holds)
    proved require kept_work

    rework_holds = every_job(before, after, (was, now) => rules.reopened_steps_are_kept(was, now))
    kept_rework = tx.keeps_rule("a step that has been reopened is never removed", rework_holds)
    proved require kept_rework

    versions_hold =
      every_job(before, after, (was, now) => rules.versions_are_never_reused(was, now))
    kept_versions = tx.keeps_rule("a step that changes gets a new version", versions_hold)
    proved require kept_versions

    approvals_hold =
      every_job(before, after, (was, now) => rules.approvals_are_the_mentors(actor, was, now))
    kept_approvals =
      tx.keeps_rule("only the mentor approves, and never their own work", approvals_hold)
    proved require kept_approvals

    are_independent = every_job(before, after, (was, now) => {
      record_rules.approves_no_own_work(before.record, actor, was, now)
    })

    kept_independent =
      tx.keeps_rule("nobody approves a step that they've ever marked done", are_independent)
    proved require kept_independent

    marks_hold =
      every_job(before, after, (was, now) => rules.work_is_the_apprentices(actor, was, now))
    kept_marks = tx.keeps_rule("only the apprentice marks a step as done", marks_hold)
    proved require kept_marks

    reopenings_hold =
      every_job(before, after, (was, now) => rules.only_the_mentor_reopens(actor, was, now))
    kept_reopenings = tx.keeps_rule("only the mentor reopens approved work", reopenings_hold)
    proved require kept_reopenings

    undoings_hold =
      every_job(before, after, (was, now) => rules.only_the_crew_undo_work(actor, was, now))
    kept_undoings = tx.keeps_rule("only the crew turn a done step back to open", undoings_hold)
    proved require kept_undoings

    attempts_hold =
      every_job(before, after, (was, now) => rules.rework_starts_an_attempt(actor, was, now))
    kept_attempts =
      tx.keeps_rule("rework starts a new attempt, and nothing else does", attempts_hold)
    proved require kept_attempts

    reasons_hold =
      every_job(before, after, (was, now) => rules.reasons_stay_until_approved(was, now))
    kept_reasons = tx.keeps_rule("a reason for rework stays until it's approved", reasons_hold)
    proved require kept_reasons

    record_holds = record.all_changes(before.record, (key, was, now) => {
      was is none or (now is none and not jobs.has(key.0))
    })

    kept_record = tx.keeps_rule("a job's record is never rewritten", record_holds)
    proved require kept_record

    history_holds = record.all_changes(before.record, (_, was, _) => {
      not (opened(was) is some(earlier) and record_rules.shows_work(earlier))
    })

    kept_history = tx.keeps_rule("the record of work is kept for good", history_holds)
    proved require kept_history

    is_recorded = every_job(before, after, (was, now) => {
      (some(earlier), some(job)) = (was, now) else return true
      (first, end) = (before.record.count_under(job.id), record.count_under(job.id))
      record_rules.misses_nothing(record, first, end, earlier, job)
    })

    kept_recorded =
      tx.keeps_rule("whatever is done, decided or handed over is recorded", is_recorded)
    proved require kept_recorded

    entries_hold = record.all_changes(before.record, (key, _, now) => {
      now is none
        or (record_rules.is_new(before.record, record, key)
          and record_rules.entry_at(record, key) is some(added)
          and opened(before.jobs.get(key.0)) is some(earlier)
          and opened(jobs.get(key.0)) is some(job)
          and record_rules.is_true(added, actor, before.names, earlier, job))
    })

    kept_entries = tx.keeps_rule("a new entry goes last, and says what happened", entries_hold)
    proved require kept_entries

    covers_hold = record.all_changes(before.record, (key, _, _) => {
      some(:step(change)) = record_rules.entry_at(record, key)?.change else return true
      opened(before.jobs.get(key.0)) is some(earlier)
        and opened(jobs.get(key.0)) is some(job)
        and record_rules.names_covers(change, earlier.sheet.steps, job.sheet.steps)
    })

    kept_covers = tx.keeps_rule("a change of plan names what it covers differently", covers_hold)
    proved require kept_covers

    additions_hold = photos.all_changes(before.photos, (key, was, now) => {
      row = now else return true
      was is none
        and row.owner == key.0
        and opened(row) is some(photo)
        and photo.at == actor.at
        and opened(before.jobs.get(key.0)) is some(job)
        and rules.is_own_current_photo(actor, job, key.1, photo)
    })

    kept_additions =
      tx.keeps_rule("only the crew add photos, of the present attempt", additions_hold)
    proved require kept_additions

    removals_hold = photos.all_changes(before.photos, (key, was, now) => {
      if now is not none { return true }
      job = opened(before.jobs.get(key.0)) else return false
      rules.removes_step(actor, job, opened(jobs.get(key.0)), key.1)
        or (opened(was) is some(photo) and rules.is_own_current_photo(actor, job, key.1, photo))
    })

    kept_removals =
      tx.keeps_rule("only whoever added a photo removes it, until it's inspected", removals_hold)
    proved require kept_removals

    finals_hold = photos.all_changes(before.photos, (key, was, _) => {
      job = opened(before.jobs.get(key.0))
      not (opened(was) is some(photo)
        and (rules.is_final(job, key.1, photo) or rules.is_still_final(job, key.1, key.2)))
    })

    kept_finals = tx.keeps_rule("a photo that's final is never lost", finals_hold)
    proved require kept_finals

    is_counted = photos.all_changes(before.photos, (key, _, _) => {
      not rules.has_step(opened(jobs.get(key.0)), key.1)
        or photo_changes.count_under((key.0, key.1, actor.id))
          > before.photo_changes.count_under((key.0, key.1, actor.id))
    })

    kept_counted = tx.keeps_rule("each photo that's added or removed is counted", is_counted)
    proved require kept_counted

    counts_hold = photo_changes.all_changes(before.photo_changes, (key, was, _) => {
      if was is none {
        key.2 == actor.id
      } else {
        not rules.has_step(opened(jobs.get(key.0)), key.1)
      }
    })

    kept_counts =
      tx.keeps_rule("a change of photos stays counted, against whoever made it", counts_hold)
    proved require kept_counts

    leaves_nothing = every_job(before, after, (was, now) => {
      job = was else return true
      if now is none {
        return record.count_under(job.id) == 0 and photos.count_under(job.id) == 0
      }

      job.sheet.steps.all(
        step => rules.has_step(now, step.id) or photos.count_under((job.id, step.id)) == 0
      )
    })

    kept_tidy =
      tx.keeps_rule("what's removed takes its record and its photos with it", leaves_nothing)
    proved require kept_tidy

    reports_hold =
      every_job(before, after, (was, now) => rules.reports_are_the_apprentices(actor, was, now))
    kept_reports = tx.keeps_rule("only the apprentice reports, and never edits one", reports_hold)
    proved require kept_reports

    answers_hold =
      every_job(before, after, (was, now) => rules.only_the_mentor_lifts_reports(actor, was, now))
    kept_answers = tx.keeps_rule("only the mentor lifts a report, and not their own", answers_hold)
    proved require kept_answers

    are_reports_recorded = every_job(before, after, (was, now) => {
      (some(earlier), some(job)) = (was, now) else return true
      (first, end) = (before.record.count_under(job.id), record.count_under(job.id))
      record_rules.misses_no_report(record, first, end, earlier, job)
    })

    kept_reported = tx.keeps_rule(
      "each report is recorded, and only a recorded answer lifts it",
      are_reports_recorded,
    )
    proved require kept_reported

    are_reports_kept = record.all_changes(before.record, (_, was, _) => {
      not (opened(was) is some(earlier) and record_rules.is_report_or_answer(earlier))
    })

    kept_for_good = tx.keeps_rule("reports and answers are kept for good", are_reports_kept)
    proved require kept_for_good

    undos_hold =
      every_job(before, after, (was, now) => rules.undos_are_own_and_prompt(actor, was, now))
    kept_undos =
      tx.keeps_rule("a mentor undoes only their own approval, within ten minutes", undos_hold)
    proved require kept_undos

    is_restored = every_job(before, after, (was, now) => {
      record_rules.undos_restore_the_work(before.record, was, now)
    })

    kept_restored = tx.keeps_rule("an undo brings back the apprentice's mark", is_restored)
    proved require kept_restored

    stay_final =
      every_job(before, after, (was, now) => rules.undos_keep_photos_final(before, was, now))
    kept_final = tx.keeps_rule("photos stay final after an undo", stay_final)
    proved require kept_final
  }
}

// Tests each job that was added, changed or deleted.
fn every_job(before: State, after: State, rule: fn(Job?, Job?) -> Bool) -> Bool {
  after.jobs.all_changes(before.jobs, (_, was, now) => rule(opened(was), opened(now)))
}

// Looks inside any row. main.stet lets only the rules call this.
fn opened<T: Copy + Owned>(stored: Private<T>?) -> T? {
  row = try stored
  row.read(private_rows.read_as(row.owner))
}
