// A job's record of who did what, as the page gets it. recording.stet adds the entries.
import server/backend { User }
import ./account
import ./entry { Change }
import ./history
import ./state { State }

// People choose their own names, so one that was borrowed for a moment mustn't be all that's shown.
pub data ShownEntry { name: Text, name_now: Text, at: Moment, change: Change, has_photo: Bool }

export query of_job(user: User, db: State, job_id: Text) -> List<ShownEntry> {
  history.entries_of(db, user, job_id).map(it => ShownEntry {
    name: it.name,
    name_now: account.name_of(db, it.by),
    at: it.at,
    change: it.change,
    has_photo: it.photo is not none,
  })
}
