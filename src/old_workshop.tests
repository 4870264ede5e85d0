// The helpers that take a step as a plain number. workshop.tests is replacing these.
import calls { Edit, Seen }
import test_tabs { BrowserTab, css }
import server/scenarios { TestClient, wait }
import ./crew
import ./job { Crew, Details, PhotoVersion, Target }
import ./job_sheet { ShownStep }
import ./outlook { Stage }
import ./photos
import ./record { ShownEntry }
import ./report { Answer, Remedy, Repair, Words }
import ./reports
import ./sheet { bolts, floor, wiring }
import ./steps
import ./work
import ./step { Plan, Title }
import ./jobs
import ./people { invited }

// Mia is a mentor, and Abe is her apprentice.
pub data Workshop { mia: TestClient, mia_id: Text, abe: TestClient, abe_id: Text }

pub fn workshop(mentor: Str = "mia", apprentice: Str = "abe") -> Workshop {
  ((mia, mia_id), (abe, abe_id)) = (invited(mentor, :mentor), invited(apprentice))
  Workshop { mia, mia_id, abe, abe_id }
}

pub fn details(title: Title) -> Details { Details { title, van: "Sienna 4KX" } }

// Starts a job for Abe that has no steps, and returns its id.
pub fn Workshop.start_job(self, title: Title) -> Text {
  @mia.send(Server.jobs.start(details(title), @abe_id))
}

// Starts a job with the same five steps as `sheet.floor`, and returns its id.
pub fn Workshop.start_floor(self, title: Title = "Floor") -> Text {
  id = @start_job(title)
  for step in floor().steps { @mia.send(Server.steps.add(id, step.plan)) }
  id
}

pub fn step_of(person: TestClient, job_id: Str, step_id: Int) -> ShownStep {
  steps = person.send(Server.job_sheet.get(job_id)).steps
  copy (steps.first_where(step => step.id == step_id) else panic("there's no such step"))
}

pub fn record_of(person: TestClient, job_id: Str) -> List<ShownEntry> {
  person.send(Server.record.of_job(job_id))
}

// The steps that the first screen lists under this heading.
pub fn titles_under(tab: BrowserTab, heading: Str) -> List<Text> {
  tab.texts(css("[aria-label=\"{heading}\"] .step-title"))
}

pub fn hand_over(by: TestClient, job_id: Str, mentor_id: Str, apprentice_id: Text?) {
  was = by.send(Server.job_sheet.get(job_id)).crew
  _ = by.send(Server.crew.change(job_id, Edit.of(was, Crew { mentor_id, apprentice_id })))
}

// The step as a screen that was opened just now would show it.
pub fn seen(person: TestClient, job_id: Str, step_id: Int) -> Seen<Target> {
  Seen.of(step_of(person, job_id, step_id).target)
}

pub fn photos_seen(person: TestClient, job_id: Str, step_id: Int) -> Seen<PhotoVersion> {
  Seen.of(person.send(Server.photos.of_step(job_id, step_id)).version)
}

// What an approval says of a step that has never had a photo.
pub fn no_photos() -> Seen<PhotoVersion> { Seen.of(PhotoVersion { changes_by_others: 0 }) }

pub fn Workshop.mark_done(self, job_id: Str, step_id: Int) {
  @abe.send(Server.work.mark_done(seen(@abe, job_id, step_id)))
}

pub fn Workshop.take_back(self, job_id: Str, step_id: Int) {
  @abe.send(Server.work.take_back(seen(@abe, job_id, step_id)))
}

pub fn Workshop.approve(self, job_id: Str, step_id: Int) {
  @mia.send(Server.work.approve(seen(@mia, job_id, step_id), photos_seen(@mia, job_id, step_id)))
}

pub fn Workshop.undo(self, job_id: Str, step_id: Int) {
  @mia.send(Server.work.undo_approval(seen(@mia, job_id, step_id)))
}

pub fn Workshop.send_back(self, job_id: Str, step_id: Int) {
  @mia.send(Server.work.reopen(seen(@mia, job_id, step_id), "It's loose."))
}

pub fn Workshop.report(self, job_id: Str, step_id: Int, words: Words = "Rust") {
  @abe.send(Server.reports.add(job_id, step_id, words))
}

pub const go_ahead = Answer { remedy: :go_ahead, reason: "Only the sleeve" }
pub const rework = Answer { remedy: :rework, reason: "Fit a new nut" }

pub const repair_first = Answer {
  remedy: :repair_first(Repair { title: "Weld the pan", instructions: "Use 16 gauge." }),
  reason: "Too thin to leave",
}

pub fn Workshop.answer(self, job_id: Str, step_id: Int, number: Int, answer: Answer = go_ahead) {
  @mia.send(Server.reports.answer(seen(@mia, job_id, step_id), number, answer))
}

// Has Abe do each of these steps, and Mia approve it.
pub fn Workshop.complete(self, job_id: Str, step_ids: [Int]) {
  for step_id in step_ids {
    @mark_done(job_id, step_id)
    @approve(job_id, step_id)
  }
}

// Waits until this long after the step was marked done or approved.
pub fn Workshop.wait_from_mark(self, job_id: Str, step_id: Int, time: Duration) {
  mark = step_of(@mia, job_id, step_id).mark else panic("that step is open")
  wait(mark.at + time - Clock.now())
}

pub fn Workshop.stages(self, job_id: Str) -> List<Stage> {
  @mia.send(Server.job_sheet.get(job_id)).steps.map(step => step.stage)
}

// The id of the second step in `start_short_job`. The first is `sheet.bolts`.
pub const flooring = 2

pub const sienna = Details { title: "New floor", van: "Sienna" }

// Starts a job whose only steps are Bolts, and Floor, which covers them.
pub fn Workshop.start_short_job(self) -> Text {
  id = @mia.send(Server.jobs.start(sienna, @abe_id))
  @mia.send(Server.steps.add(id, Plan { title: "Bolts" }))
  @mia.send(Server.steps.add(id, Plan { title: "Floor", covers: [bolts] }))
  id
}

// The ids of the last three steps in `start_carpeting`. The others are the bolts and the wiring.
pub const floor_step = 3
pub const carpet = 4
pub const labels = 5

// Starts a job in which Carpet covers Floor, which covers Bolts and Wiring. Labels stand alone.
pub fn Workshop.start_carpeting(self) -> Text {
  id = @start_job("Carpeting")
  plans = [
    Plan { title: "Bolts" },
    Plan { title: "Wiring" },
    Plan { title: "Floor", covers: [bolts, wiring] },
    Plan { title: "Carpet", covers: [floor_step] },
    Plan { title: "Labels" },
  ]

  for plan in plans { @mia.send(Server.steps.add(id, plan)) }
  id
}

// The ids of the steps that `start_mirrors` adds to the bolts and the flooring.
pub const van_labels = 3
pub const mirrors = 4

// Starts a job in which Floor covers Bolts. Labels and Mirrors stand alone.
pub fn Workshop.start_mirrors(self) -> Text {
  id = @start_short_job()
  @mia.send(Server.steps.add(id, Plan { title: "Labels" }))
  @mia.send(Server.steps.add(id, Plan { title: "Mirrors" }))
  id
}
