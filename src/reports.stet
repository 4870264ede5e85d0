// The apprentice reports a problem with a step, which holds it until the mentor answers.
import calls { Seen, Upload }
import server/backend { After, Request, Tx, User }
import server/backend_uploads { SavedFile }
import server/http
import ./access
import ./entry { AnswerChange }
import ./job { Target }
import ./recording
import ./refusals { explain }
import ./report { Answer, Words }
import ./state { database, State }

data NewReport { job_id: Text, step_id: Int, words: Words, photo: Upload<15_000_000>? }

// This takes no `Seen`, since a problem is worth reporting whatever has become of its step.
export mutation add(
  _user: User,
  job_id: Text,
  step_id: Int,
  words: Words,
  photo: Upload<15_000_000>? = none,
) -> After<NewReport, ()> {
  After(NewReport { job_id, step_id, words, photo })
}

NewReport is backend_uploads.Change {
  fn save(self, user: User, edit db: State, edit tx: Tx, photo: SavedFile?) {
    make(user, edit db, tx, @job_id, @step_id, @words, photo)
  }
}

// What `add` does once its photo has arrived.
pub fn make(
  user: User,
  edit db: State,
  tx: Tx,
  job_id: Str,
  step_id: Int,
  words: Words,
  photo: SavedFile?,
) {
  job = access.job(db, user, job_id, :work)
  position = job.sheet.position_of(step_id) catch refusal { fail explain(refusal) }
  if photo is some(file) and not file.is_picture() {
    fail calls.invalid(refusals.not_a_picture, field: "photo")
  }

  sheet = job.sheet.report(position, words, photo is not none, user.id, tx.now) catch refusal {
    fail explain(refusal)
  }

  recording.save_report(edit db, tx, job, sheet, position, photo)
}

// `seen` is the reported step, as the mentor's screen showed it.
export mutation answer(
  user: User,
  edit db: State,
  edit tx: Tx,
  seen: Seen<Target>,
  number: Int,
  given: Answer,
) {
  (job, position) = access.step(db, user, seen.value, :answer)
  report = job.sheet.report_on(position, number) catch refusal { fail explain(refusal) }
  if access.has_made(user, report) { fail explain(:own_report) }
  sheet = job.sheet.answer(position, number, given) catch refusal { fail explain(refusal) }
  step = job.sheet.steps[position]
  change = AnswerChange { number, step_id: step.id, title: step.plan.title, answer: given }
  recording.save_answer(edit db, tx, job, sheet, change, seen)
}

pub fn send_photo(
  caller: http.SignedIn<Text>,
  edit out: http.Stream,
  request: Request,
  job_id: Str,
  number: Int,
) {
  folder = database.upload_folder()
  backend_uploads.send(request, caller, database.state(), folder, edit out, (db, user) => {
    photo_of(db, user, job_id, number)
  })
}

pub fn photo_of(db: State, user: User, job_id: Str, number: Int) -> SavedFile {
  rows = db.record.all_with_key(it => it.report, (job_id, number)).values()
  access.read_rows(db, user, job_id, rows).first()?.photo
    else fail calls.not_found("That report has no photo.")
}
