// The people and the jobs that most scenes begin with, and what the people usually do.
import calls { Edit, Seen }
import test_tabs { BrowserTab, css }
import server/scenarios { TestClient, wait }
import ./crew
import ./job { Crew, Details, PhotoVersion, Target }
import ./job_sheet { ShownStep }
import ./jobs
import ./outlook { Stage }
import ./people { invited }
import ./photos { png, upload }
import ./record { ShownEntry }
import ./report { Answer, Repair, Words }
import ./reports
import ./step { Note, Plan, Reason, Title }
import ./steps
import ./work

// Mia is a mentor, and Abe is her apprentice.
pub data Workshop { mia: TestClient, mia_id: Text, abe: TestClient, abe_id: Text }

pub fn workshop(mentor: Str = "mia", apprentice: Str = "abe") -> Workshop {
  ((mia, mia_id), (abe, abe_id)) = (invited(mentor, :mentor), invited(apprentice))
  Workshop { mia, mia_id, abe, abe_id }
}

// ## Sample jobs
// A scene gets its steps from the job that it started, so it can't name another job's.

pub data JobStep { job_id: Text, id: Int }

pub fn details(title: Title) -> Details { Details { title, van: "Sienna 4KX" } }

// Starts a job for Abe that has no steps, and returns its id.
pub fn Workshop.start_job(self, title: Title) -> Text {
  @mia.send(Server.jobs.start(details(title), @abe_id))
}

// A job gives its steps their ids in turn, from 1. Reading each one back would lengthen every
// scene, and a simulation tries fewer orders of a longer one.
fn Workshop.add_step(self, job_id: Str, id: Int, title: Title, covers: [JobStep] = []) -> JobStep {
  @mia.send(Server.steps.add(job_id, Plan { title, covers: covers.map(step => step.id) }))
  JobStep { job_id, id }
}

// Finds a step that a scene has added.
pub fn Workshop.step_titled(self, job_id: Str, title: Str) -> JobStep {
  steps = @mia.send(Server.job_sheet.get(job_id)).steps
  [step] = steps.filter(it => it.plan.title == title) else panic("just one step has that title")
  JobStep { job_id, id: step.id }
}

// Floor covers Bolts.
pub data ShortJob { id: Text, bolts: JobStep, floor: JobStep }

pub const sienna = Details { title: "New floor", van: "Sienna" }

pub fn Workshop.start_short_job(self) -> ShortJob {
  id = @mia.send(Server.jobs.start(sienna, @abe_id))
  bolts = @add_step(id, 1, "Bolts")
  ShortJob { id, bolts, floor: @add_step(id, 2, "Floor", covers: [bolts]) }
}

// The short job, and then two steps that stand alone.
pub data MirrorsJob { id: Text, bolts: JobStep, floor: JobStep, labels: JobStep, mirrors: JobStep }

pub fn Workshop.start_mirrors(self) -> MirrorsJob {
  ShortJob { id, bolts, floor } = @start_short_job()
  labels = @add_step(id, 3, "Labels")
  MirrorsJob { id, bolts, floor, labels, mirrors: @add_step(id, 4, "Mirrors") }
}

// Vinyl covers Plywood, which covers Bolts and Wiring. Decal stands alone.
pub data FloorJob {
  id: Text,
  bolts: JobStep,
  wiring: JobStep,
  plywood: JobStep,
  vinyl: JobStep,
  decal: JobStep,
}

pub fn Workshop.start_floor(self, title: Title = "Floor") -> FloorJob {
  id = @start_job(title)
  (bolts, wiring) = (@add_step(id, 1, "Bolts"), @add_step(id, 2, "Wiring"))
  plywood = @add_step(id, 3, "Plywood", covers: [bolts, wiring])
  vinyl = @add_step(id, 4, "Vinyl", covers: [plywood])
  FloorJob { id, bolts, wiring, plywood, vinyl, decal: @add_step(id, 5, "Decal") }
}

// Carpet covers Floor, which covers Bolts and Wiring. Labels stands alone.
pub data CarpetJob {
  id: Text,
  bolts: JobStep,
  wiring: JobStep,
  floor: JobStep,
  carpet: JobStep,
  labels: JobStep,
}

pub fn Workshop.start_carpeting(self) -> CarpetJob {
  id = @start_job("Carpeting")
  (bolts, wiring) = (@add_step(id, 1, "Bolts"), @add_step(id, 2, "Wiring"))
  floor = @add_step(id, 3, "Floor", covers: [bolts, wiring])
  carpet = @add_step(id, 4, "Carpet", covers: [floor])
  CarpetJob { id, bolts, wiring, floor, carpet, labels: @add_step(id, 5, "Labels") }
}

// ## Looking

pub fn step_of(person: TestClient, step: JobStep) -> ShownStep {
  steps = person.send(Server.job_sheet.get(step.job_id)).steps
  copy (steps.first_where(it => it.id == step.id) else panic("there's no such step"))
}

// The step as a screen that was opened just now would show it.
pub fn seen(person: TestClient, step: JobStep) -> Seen<Target> {
  Seen.of(step_of(person, step).target)
}

pub fn photos_seen(person: TestClient, step: JobStep) -> Seen<PhotoVersion> {
  Seen.of(album_of(person, step).version)
}

// What an approval says of a step that has never had a photo.
pub fn no_photos() -> Seen<PhotoVersion> { Seen.of(PhotoVersion { changes_by_others: 0 }) }

pub fn album_of(person: TestClient, step: JobStep) -> photos.Album {
  person.send(Server.photos.of_step(step.job_id, step.id))
}

pub fn photo_ids(person: TestClient, step: JobStep) -> List<Text> {
  album_of(person, step).photos.map(photo => copy photo.id)
}

pub fn first_photo_address(person: TestClient, step: JobStep) -> Text {
  "/photos/{step.job_id}/{step.id}/{photo_ids(person, step)[0]}"
}

pub fn record_of(person: TestClient, job_id: Str) -> List<ShownEntry> {
  person.send(Server.record.of_job(job_id))
}

pub fn Workshop.stages(self, job_id: Str) -> List<Stage> {
  @mia.send(Server.job_sheet.get(job_id)).steps.map(step => step.stage)
}

// The address of the step's panel, over its job's sheet.
pub fn panel_of(step: JobStep) -> Text { "/jobs/{step.job_id}?step={step.id}" }

// The steps that the first screen lists under this heading.
pub fn titles_under(tab: BrowserTab, heading: Str) -> List<Text> {
  tab.texts(css("[aria-label=\"{heading}\"] .step-title"))
}

// ## What Abe does

pub fn Workshop.mark_done(self, step: JobStep, note: Note = "") {
  @abe.send(Server.work.mark_done(seen(@abe, step), note))
}

pub fn Workshop.take_back(self, step: JobStep) {
  @abe.send(Server.work.take_back(seen(@abe, step)))
}

pub fn Workshop.report(self, step: JobStep, words: Words = "Rust") {
  @abe.send(Server.reports.add(step.job_id, step.id, words))
}

// ## What Mia does

pub fn Workshop.approve(self, step: JobStep) {
  @mia.send(Server.work.approve(seen(@mia, step), photos_seen(@mia, step)))
}

pub fn Workshop.undo(self, step: JobStep) { @mia.send(Server.work.undo_approval(seen(@mia, step))) }

pub fn Workshop.send_back(self, step: JobStep, reason: Reason = "It's loose.") {
  @mia.send(Server.work.reopen(seen(@mia, step), reason))
}

pub fn Workshop.remove(self, step: JobStep) { @mia.send(Server.steps.remove(seen(@mia, step))) }

pub const go_ahead = Answer { remedy: :go_ahead, reason: "Only the sleeve" }
pub const rework = Answer { remedy: :rework, reason: "Fit a new nut" }

pub const repair_first = Answer {
  remedy: :repair_first(Repair { title: "Weld the pan", instructions: "Use 16 gauge." }),
  reason: "Too thin to leave",
}

pub fn Workshop.answer(self, step: JobStep, number: Int, answer: Answer = go_ahead) {
  @mia.send(Server.reports.answer(seen(@mia, step), number, answer))
}

// ## What either does, or both

// Has Abe do each of these steps, and Mia approve it.
pub fn Workshop.complete(self, steps: [JobStep]) {
  for step in steps {
    @mark_done(step)
    @approve(step)
  }
}

pub fn add_photo(by: TestClient, step: JobStep, attempt: Int = 1, bytes: List<u8> = png()) {
  by.send(Server.photos.add(step.job_id, step.id, attempt, upload(bytes)))
}

pub fn hand_over(by: TestClient, job_id: Str, mentor_id: Str, apprentice_id: Text?) {
  was = by.send(Server.job_sheet.get(job_id)).crew
  _ = by.send(Server.crew.change(job_id, Edit.of(was, Crew { mentor_id, apprentice_id })))
}

// Waits until this long after the step was marked done or approved.
pub fn Workshop.wait_from_mark(self, step: JobStep, time: Duration) {
  mark = step_of(@mia, step).mark else panic("that step is open")
  wait(mark.at + time - Clock.now())
}
