// What the server saves, and the rules that every change has to follow. Rows are held in memory,
// and each change is synced to a log on disk before the reply is sent.
import server/members
import server/private_rows { Private }
import server/saved_state
import server/store
import ./job { Job }
import ./roles { Role }
import ./rules

// A form shows the message that follows each `where`.
pub type UserName = Text
  where not it.is_blank() and it.char_count() <= 100, "Enter a name of up to 100 characters."

pub type State {
  // By user id. Show these to others, and not email addresses.
  pub names: store.Table<Text, UserName> = store.Table(),

  // By id. A job names a customer's van and judges someone's work, so it's read through
  // access.stet.
  pub jobs: store.Table<Text, Private<Job>, store.InMemory, JobIndexes> = store.Table(),
}

pub State is store.Tables

pub data JobIndexes { person: store.Index<Text> }

pub JobIndexes is store.Indexes<Text, Private<Job>> {
  fn add_keys(edit self, _id: Text, stored: Private<Job>) {
    job = stored.read_for_index(@person)
    @person.add(job.crew.mentor_id)
    if job.crew.apprentice_id is some(id) { @person.add(id) }
  }
}

pub fn State.add_job(edit self, take job: Job) {
  id = copy job.id
  @jobs.insert(id, Private(id, job))
}

pub fn State.save_job(edit self, take job: Job) {
  id = copy job.id
  @jobs.put(id, Private(id, job))
}

pub const database = saved_state.Database<State>.new()

// Users sign in with an email address that they've shown is theirs. Their session is in a cookie.
pub const store_options: saved_state.Options = saved_state.Options {
  members: members.Options {
    token_transport: :cookie,
    names: :confirmed_emails,
    // So that an admin who leaves can be removed by another.
    top_role: Role.admin.rank(),
  },
}

pub State is saved_state.Stored {
  keeps_members = true
  keeps_jobs = true                // These are the server's background jobs, which send the mail.
  staff_role = Role.mentor.rank()  // The lowest rank for an export that takes `Staff`.

  // This runs after every change, whichever mutation or sign-up made it. If a rule is broken,
  // nothing is saved. Each `proved require` shows that no mutation ever does break its rule.
  fn rules(before: State, after: State, edit tx: saved_state.Tx) {
    State { names, jobs } = after
    actor = rules.Actor { id: tx.user_id, rank: tx.role }

    only_own_name = names.all_changes(before.names, (member_id, _, _) => member_id == tx.user_id)
    tx.guard_rule(
      "only staff can set someone else's name",
      only_own_name or tx.role >= Role.mentor.rank(),
    )

    crews_hold = jobs.all_changes(before.jobs, (_, was, now) => {
      rules.crew_is_chosen_rightly(actor, opened(was), opened(now))
    })

    kept_crews = tx.keeps_rule("only its mentor or an admin says who is on a job", crews_hold)
    proved require kept_crews

    plans_hold = jobs.all_changes(before.jobs, (_, was, now) => {
      rules.plan_is_the_mentors(actor, opened(was), opened(now))
    })

    kept_plans = tx.keeps_rule("only its mentor changes a job's steps", plans_hold)
    proved require kept_plans

    work_holds = jobs.all_changes(before.jobs, (_, was, now) => {
      rules.finished_steps_keep_their_plans(opened(was), opened(now))
    })

    kept_work = tx.keeps_rule("a step that's done isn't rewritten or removed", work_holds)
    proved require kept_work

    versions_hold = jobs.all_changes(before.jobs, (_, was, now) => {
      rules.versions_are_never_reused(opened(was), opened(now))
    })

    kept_versions = tx.keeps_rule("a step that changes gets a new version", versions_hold)
    proved require kept_versions
  }
}

// Looks inside any job. main.stet lets only the rules call this.
fn opened(stored: Private<Job>?) -> Job? {
  row = try stored
  row.read(private_rows.read_as(row.owner))
}
