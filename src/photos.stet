// Photos of a step's work, which can still be looked at after it has been covered.
import calls { Upload }
import server/backend { After, Request, Tx, User }
import server/backend_uploads { SavedFile }
import server/http
import server/private_rows { Private }
import ./access
import ./account
import ./job { Job, PhotoVersion }
import ./refusals { explain }
import ./state { database, Photo, State }
import ./step { Step }

const max_per_attempt = 12

pub data ShownPhoto { key id: Text, attempt: Int, name: Text, at: Moment, may_remove: Bool }

// The oldest photos are first.
pub data Album { photos: List<ShownPhoto>, version: PhotoVersion }

export query of_step(user: User, db: State, job_id: Text, step_id: Int) -> Album {
  job = access.job(db, user, job_id, :read)
  version = db.photo_version(job_id, step_id, user.id)
  step = job.sheet.steps.first_where(it => it.id == step_id)
    else return Album { photos: [], version }
  photos = photos_of(db, user, job_id, step_id).map(photo => ShownPhoto {
    id: photo.id,
    attempt: photo.attempt,
    name: account.name_of(db, photo.by),
    at: photo.at,
    may_remove: access.may(user, job, :photograph)
      and access.photo_refusal(user, step, photo) is none,
  })

  Album { photos, version }
}

data NewPhoto { job_id: Text, step_id: Int, attempt: Int, photo: Upload<15_000_000> }

// `attempt` is the one that the screen showed, so a slow upload can't pass for a later one's.
export mutation add(
  _user: User,
  job_id: Text,
  step_id: Int,
  attempt: Int,
  photo: Upload<15_000_000>,
) -> After<NewPhoto, ()> {
  After(NewPhoto { job_id, step_id, attempt, photo })
}

NewPhoto is backend_uploads.Change {
  fn save(self, user: User, edit db: State, edit tx: Tx, file: SavedFile) {
    step = step_in(access.job(db, user, @job_id, :photograph), @step_id)
    if not file.is_picture() { fail calls.invalid(refusals.not_a_picture) }

    if step.is_approved() {
      fail calls.invalid("That step has been approved, so its photos are final.")
    }

    if step.attempt != @attempt {
      fail calls.invalid("That step has just been reopened. Take a new photo.")
    }

    if photos_of(db, user, @job_id, @step_id).count(it => it.attempt == @attempt)
        >= max_per_attempt {
      fail calls.invalid("A step can have up to {max_per_attempt} photos of each attempt.")
    }

    photo = Photo { id: tx.new_id(), attempt: @attempt, by: user.id, at: tx.now, file }
    db.photos.insert((@job_id, @step_id, photo.id), Private(@job_id, photo))
    count_change(edit db, edit tx, @job_id, @step_id)
  }
}

export mutation remove(
  user: User,
  edit db: State,
  edit tx: Tx,
  job_id: Text,
  step_id: Int,
  id: Text,
) {
  step = step_in(access.job(db, user, job_id, :photograph), step_id)
  if access.photo_refusal(user, step, find(db, user, job_id, step_id, id)) is some(reason) {
    fail calls.forbidden(reason)
  }

  db.photos.remove((job_id, step_id, id))
  count_change(edit db, edit tx, job_id, step_id)
}

fn count_change(edit db: State, edit tx: Tx, job_id: Str, step_id: Int) {
  id = tx.new_id()
  db.photo_changes.insert((job_id, step_id, tx.user_id, id), tx.now)
}

pub fn send(
  caller: http.SignedIn<Text>,
  edit out: http.Stream,
  request: Request,
  job_id: Str,
  step_id: Int,
  id: Str,
) {
  folder = database.upload_folder()
  backend_uploads.send(request, caller, database.state(), folder, edit out, (db, user) => {
    find(db, user, job_id, step_id, id).file
  })
}

fn step_in(job: Job, step_id: Int) -> Step {
  position = job.sheet.position_of(step_id) catch refusal { fail explain(refusal) }
  copy job.sheet.steps[position]
}

fn photos_of(db: State, user: User, job_id: Str, step_id: Int) -> List<Photo> {
  access.read_rows(db, user, job_id, db.photos.all().under((job_id, step_id)).values())
}

fn find(db: State, user: User, job_id: Str, step_id: Int, id: Str) -> Photo {
  rows: List<Private<Photo>> = if db.photos.get((job_id, step_id, id)) is some(row) {
    [row]
  } else {
    []
  }

  photo = copy (access.read_rows(db, user, job_id, rows).first()
    else fail calls.not_found("That photo has been removed."))
  if photo.id != id { panic("a photo is saved under its own id") }
  photo
}
