// Proves that someone who isn't on a job can learn nothing by asking for it, not even whether it
// exists. Nothing calls this code.
import calls { CallError, Edit, Seen }
import server/backend { Tx, User }
import server/backend_uploads { SavedFile }
import ./crew
import ./job { Crew, Details, PhotoVersion, Target }
import ./job_sheet
import ./jobs { Heading }
import ./photos
import ./record
import ./report { Answer, Words }
import ./reports
import ./roles { Role }
import ./standard_plans { StandardPlan }
import ./state { State }
import ./step { Note, Plan, Reason }
import ./steps
import ./work

// Every export that names a job, with its other arguments. Add a case for each new one.
pub type Call =
  | get_sheet
  | get_record
  | get_photos(Int)
  | remove_photo(Int, Text)
  | update_job(Edit<Details>)
  | delete_job(Seen<Heading>)
  | may_delete_job
  | change_crew(Edit<Crew>)
  | add_step(Plan)
  | use_standard_plan(StandardPlan)
  | copy_to(Text)
  | revise_step(Int, Edit<Plan>)
  | move_step(Int, Int?)
  | remove_step(Seen<Target>)
  | mark_done(Seen<Target>, Note)
  | take_back(Seen<Target>)
  | approve(Seen<Target>, Seen<PhotoVersion>, Note)
  | undo_approval(Seen<Target>)
  | get_time_to_undo(Int)
  | reopen(Seen<Target>, Reason)
  | report(Int, Words, SavedFile?)
  | answer(Seen<Target>, Int, Answer)
  | get_report_photo(Int)

fn send(user: User, edit db: State, edit tx: Tx, id: Text, call: Call) {
  match call {
    :get_sheet => _ = job_sheet.get(user, db, id)
    :get_record => _ = record.of_job(user, db, id)
    :get_photos(step_id) => _ = photos.of_step(user, db, id, step_id)
    :remove_photo(step_id, photo_id) => photos.remove(user, edit db, edit tx, id, step_id, photo_id)
    :update_job(change) => _ = jobs.update(user, edit db, edit tx, id, change)
    :delete_job(seen) => jobs.delete(user, edit db, seen)
    :may_delete_job => _ = jobs.may_delete(user, db, id)
    :change_crew(change) => _ = crew.change(user, edit db, edit tx, id, change)
    :add_step(plan) => steps.add(user, edit db, edit tx, id, plan)
    :use_standard_plan(plan) => steps.use_standard_plan(user, edit db, edit tx, id, plan)
    :copy_to(other_id) => steps.copy_from(user, edit db, edit tx, other_id, id)
    :revise_step(step_id, change) => _ = steps.revise(user, edit db, edit tx, id, step_id, change)
    :move_step(step_id, before) => steps.move(user, edit db, edit tx, id, step_id, before)
    :remove_step(seen) => steps.remove(user, edit db, edit tx, seen)
    :mark_done(seen, note) => work.mark_done(user, edit db, edit tx, seen, note)
    :take_back(seen) => work.take_back(user, edit db, edit tx, seen)
    :approve(seen, photos_seen, note) =>
      work.approve(user, edit db, edit tx, seen, photos_seen, note)
    :undo_approval(seen) => work.undo_approval(user, edit db, edit tx, seen)
    :get_time_to_undo(step_id) => _ = work.time_to_undo(user, db, tx.now, id, step_id)
    :reopen(seen, reason) => work.reopen(user, edit db, edit tx, seen, reason)
    :report(step_id, words, photo) => reports.make(user, edit db, tx, id, step_id, words, photo)
    :answer(seen, number, given) => reports.answer(user, edit db, edit tx, seen, number, given)
    :get_report_photo(number) => _ = reports.photo_of(db, user, id, number)
  }
}

// A `Seen` names its own job.
spec fn is_about(call: Call, job_id: Str) -> Bool {
  match call {
    :delete_job(seen) => seen.value.id == job_id
    :remove_step(seen)
      | :mark_done(seen, _)
      | :take_back(seen)
      | :approve(seen, _, _)
      | :undo_approval(seen)
      | :reopen(seen, _)
      | :answer(seen, _, _) => seen.value.job_id == job_id
    else => true
  }
}

// This doesn't use access.stet, or a mistake there would change the rule along with the code.
spec fn is_outside(user: User, db: State, job_id: Str) -> Bool {
  job = db.saved_job(job_id) else return true
  job.crew.apprentice_id != user.id
    and (job.crew.mentor_id != user.id or user.role < Role.mentor.rank())
    and user.role < Role.admin.rank()
}

// The refusal is always the same, so it can't depend on the job, its record or its photos.
pub fn outsider_is_told_nothing(
  user: User,
  edit db: State,
  edit tx: Tx,
  job_id: Text,
  call: Call,
) -> ProofOnly<Bool> fails nothing {
  claim if is_about(call, job_id) and is_outside(user, old db, job_id) { result }

  nothing_to_see = calls.not_found("That job has been deleted, or you aren't on it.")
  send(user, edit db, edit tx, job_id, call) catch failure {
    CallError(refusal) = failure else return proof_only(false)
    return proof_only(identical(refusal, nothing_to_see))
  }

  proof_only(false)
}
