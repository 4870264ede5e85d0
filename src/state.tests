// These tests break each rule in `State.rules` on purpose. The mutations never do, so nothing else
// would notice if a rule were weakened or removed.
import server/attachments
import ./entry {
  AnswerChange, Change, CrewChange, DetailChange, ReportChange, StepChange, StepEvent,
}
import ./job { Crew, Details }
import ./recording
import ./report { Answer, Remedy, Repair }
import ./sheet {
  Sheet, approved, bolts, decal, done, floor, mark_by, plywood, reported, sent_back, undone, vinyl,
  wiring,
}
import ./step { Mark, Plan }

const mia = acting("mia", :mentor)
const abe = acting("abe", :apprentice)
const other_mentor = acting("max", :mentor)
const admin = acting("ada", :admin)
const demoted_mia = acting("mia", :apprentice)

fn acting(id: Str, role: Role) -> rules.Actor {
  rules.Actor { id, rank: role.rank(), at: Moment.epoch() }
}

fn sample_job(id: Str = "1", sheet: Sheet = Sheet()) -> Job {
  Job {
    id,
    details: Details { title: "Floor", van: "Sienna" },
    crew: Crew { mentor_id: "mia", apprentice_id: "abe" },
    started_at: Moment.epoch(),
    sheet,
  }
}

// Returns whether the rules let `actor` make this edit to a State that has the sample job.
fn is_allowed(actor: rules.Actor, make_edit: fn(edit State)) -> Bool {
  broken_rule(actor, Sheet(), make_edit) is none
}

// Returns the rule that stops `actor` from turning one sheet into the other, if any does.
fn rule_against(actor: rules.Actor, was: Sheet, now: Sheet) -> Text? {
  broken_rule(
    actor,
    was,
    db => recording.save_sheet(edit db, tx_of(actor), sample_job(sheet: was), now),
  )
}

fn tx_of(actor: rules.Actor) -> saved_state.Tx {
  saved_state.fake_tx(actor.id, actor.at, actor.rank)
}

const bolts_done = StepChange { step_id: bolts, title: "Bolts", event: :done }

fn entry_by(id: Str, change: Change = :step(bolts_done)) -> Entry {
  Entry { by: id, name: id, at: Moment.epoch(), change }
}

fn bolts_entry(event: StepEvent) -> Entry {
  entry_by("mia", :step(StepChange { ..bolts_done, event }))
}

fn broken_rule(actor: rules.Actor, sheet: Sheet, make_edit: fn(edit State)) -> Text? {
  broken_rule_from(sample_state(sheet), actor, make_edit)
}

fn sample_state(sheet: Sheet) -> State {
  var before = State {}
  for id in ["mia", "abe", "max", "ada"] { before.names.put(id, id) }
  before.save_job(sample_job(sheet: sheet))
  before.record.put(("1", 0), Private("1", bolts_entry(:replanned)))
  before
}

fn broken_rule_from(before: State, actor: rules.Actor, make_edit: fn(edit State)) -> Text? {
  var after = copy before, tx = tx_of(actor)
  make_edit(edit after)
  saved_state.run_rules(before, after, edit tx)
  tx.broken_rule.map(rule => "{rule.text()}")
}

test "only staff can set someone else's name" {
  expect is_allowed(abe, db => db.names.put("abe", "Abe"))
  expect not is_allowed(abe, db => db.names.put("mia", "Mia"))
  expect is_allowed(mia, db => db.names.put("abe", "Abe"))
}

test "only its mentor or an admin says who is on a job" {
  expect is_allowed(mia, db => db.save_job(sample_job("2")))
  expect not is_allowed(each(abe, other_mentor, demoted_mia), db => db.save_job(sample_job("2")))

  expect rule_against_handover(each(mia, admin)) is none
  expect rule_against_handover(each(abe, other_mentor, demoted_mia))
    == "only its mentor or an admin says who is on a job"
}

const with_max = Crew { mentor_id: "max", apprentice_id: "abe" }

fn rule_against_handover(actor: rules.Actor) -> Text? {
  broken_rule(
    actor,
    Sheet(),
    db => recording.save_crew(edit db, tx_of(actor), sample_job(), with_max),
  )
}

test "only its mentor changes a job's steps" {
  trim = Plan { title: "Trim" }
  changed =
    each(floor().add(trim), floor().revise(2, trim), floor().remove(0), floor().move(4, bolts))
  expect rule_against(mia, floor(), changed) is none
  expect rule_against(each(abe, admin, other_mentor, demoted_mia), floor(), changed)
    == "only its mentor changes a job's steps"
}

test "only its mentor renames or deletes a job" {
  renamed = Job { ..sample_job(), details: Details { title: "Ramp", van: "Sienna" } }
  change = Change.detail(DetailChange { detail: :title, was: "Floor", now: "Ramp" })
  other = each(abe, admin)
  expect rule_against_entries(mia, Sheet(), renamed, [entry_by("mia", change)]) is none
  expect rule_against_entries(other, Sheet(), renamed, [entry_by(other.id, change)])
    == "only its mentor changes a job's steps"
  expect is_allowed(mia, db => db.remove_job("1"))
  expect not is_allowed(other, db => db.remove_job("1"))
}

test "a step that's done isn't rewritten or removed" {
  rule = "a step that's done isn't rewritten or removed"
  changed = each(floor().remove(4), floor().revise(4, Plan { title: "Trim" }))
  expect rule_against(mia, done(floor(), decal), changed) == rule
  expect broken_rule(mia, done(floor(), decal), db => db.remove_job("1")) == rule
}

test "a step that has been reopened isn't removed, even with its job" {
  rule = "a step that has been reopened is never removed"
  reopened = sent_back(done(floor(), decal), decal)
  expect rule_against(mia, reopened, floor().remove(4)) == rule
  expect broken_rule(mia, reopened, db => db.remove_job("1")) == rule
  expect rule_against(mia, done(floor(), decal).take_back(4), floor().remove(4)) is none
}

test "a step never goes back to an earlier version, and a removed one never comes back" {
  changed = each(floor().revise(4, Plan { title: "Trim" }), floor().remove(4))
  expect rule_against(mia, changed, floor()) == "a step that changes gets a new version"
}

test "only the mentor approves, in their own name, and only work that's done" {
  (rule, waiting) = ("only the mentor approves, and never their own work", done(floor(), bolts))
  expect rule_against(mia, waiting, waiting.approve(0, mark_by("mia"))) is none
  other = each(admin, other_mentor, demoted_mia)
  expect rule_against(other, waiting, waiting.approve(0, mark_by(other.id))) == rule
  expect rule_against(mia, waiting, waiting.approve(0, mark_by("max"))) == rule
  expect rule_against(mia, floor(), approved(floor(), [bolts])) == rule
  expect broken_rule(mia, Sheet(), db => db.add_job(sample_job("2", approved(floor(), [bolts]))))
    == rule
}

test "a mentor can't approve what they did as an apprentice" {
  expect rule_against(mia, floor().mark_done(0, mark_by("mia")), approved(floor(), [bolts]))
    == "only the mentor approves, and never their own work"
}

test "nor what the record says they marked done, whoever marked it last" {
  waiting = done(floor(), bolts)
  (job_id, by, change) = each(
    ("1", "mia", bolts_done),
    ("2", "mia", bolts_done),
    ("1", "max", bolts_done),
    ("1", "mia", StepChange { ..bolts_done, step_id: wiring }),
    ("1", "mia", StepChange { ..bolts_done, event: :taken_back }),
  )

  var before = sample_state(waiting)
  before.record.put((job_id, 1), Private(job_id, entry_by(by, :step(change))))
  broken = broken_rule_from(before, mia, db => {
    recording.save_sheet(
      edit db,
      tx_of(mia),
      sample_job(sheet: waiting),
      approved(floor(), [bolts]),
    )
  })

  is_her_own = (job_id, by, change) == ("1", "mia", bolts_done)
  expect broken
    == if is_her_own { some("nobody approves a step that they've ever marked done") } else { none }
}

test "only the apprentice marks a step as done, in their own name" {
  rule = "only the apprentice marks a step as done"
  expect rule_against(abe, floor(), done(floor(), bolts)) is none
  other = each(mia, admin)
  expect rule_against(other, floor(), floor().mark_done(0, mark_by(each(other.id, "abe")))) == rule
  expect rule_against(abe, floor(), floor().mark_done(0, mark_by("sam"))) == rule
}

test "only the mentor reopens approved work" {
  inspected = approved(floor(), [bolts])
  expect rule_against(mia, inspected, sent_back(inspected, bolts)) is none
  expect rule_against(each(abe, admin, other_mentor), inspected, sent_back(inspected, bolts))
    == "only the mentor reopens approved work"
}

test "a mark has the time at which it was made" {
  waiting = done(floor(), bolts)
  expect rule_against(rules.Actor { ..abe, at: abe.at + 1h }, floor(), waiting)
    == "only the apprentice marks a step as done"
  expect rule_against(rules.Actor { ..mia, at: mia.at + 1h }, waiting, approved(floor(), [bolts]))
    == "only the mentor approves, and never their own work"
}

test "an apprentice can't put their name to work that someone else marked done" {
  by_mia = floor().mark_done(0, mark_by("mia"))
  expect rule_against(abe, by_mia, done(by_mia.take_back(0), bolts))
    == "only the apprentice marks a step as done"
}

test "only the crew turn a done step back to open" {
  waiting = done(floor(), bolts)
  expect rule_against(abe, waiting, waiting.take_back(0)) is none
  expect rule_against(mia, waiting, sent_back(waiting, bolts)) is none
  opened_again = each(waiting.take_back(0), sent_back(waiting, bolts))
  expect rule_against(each(admin, other_mentor, demoted_mia), waiting, opened_again)
    == "only the crew turn a done step back to open"
}

test "the mentor's rework starts a new attempt, and nothing else does" {
  (rule, waiting) = ("rework starts a new attempt, and nothing else does", done(floor(), bolts))
  expect rule_against(mia, waiting, waiting.take_back(0)) == rule
  expect rule_against(abe, waiting, sent_back(waiting, bolts)) == rule
  expect rule_against(each(mia, abe, admin), floor(), sent_back(waiting, bolts)) == rule
}

test "a reason for rework stays until the step is approved, or gives way to a new one" {
  covered = done(approved(floor(), [bolts, wiring]), plywood)
  redone = done(sent_back(covered, plywood), plywood)
  expect rule_against(mia, redone, redone.reopen(2, "Split")) is none
  expect rule_against(mia, redone, redone.approve(2, mark_by("mia"))) is none

  // This plywood has been reopened twice too, but only ever along with the bolts.
  forgetful = sent_back(done(approved(sent_back(covered, bolts), [bolts]), plywood), bolts)
  expect rule_against(mia, redone, forgetful) == "a reason for rework stays until it's approved"
}

// ## The record

const is_missing = "whatever is done, decided or handed over is recorded"
const is_false = "a new entry goes last, and says what happened"

// Returns the rule that stops `actor` from saving this job with just these new entries.
fn rule_against_entries(actor: rules.Actor, was: Sheet, now: Job, entries: [Entry]) -> Text? {
  broken_rule(actor, was, db => {
    db.save_job(now)
    for i, added in entries { db.record.put(("1", 1 + i), Private("1", added)) }
  })
}

fn rule_against_marking(entries: [Entry]) -> Text? {
  rule_against_entries(abe, floor(), sample_job(sheet: done(floor(), bolts)), entries)
}

test "the record is never rewritten, and goes only with its job" {
  (rule, actor) = ("a job's record is never rewritten", each(mia, admin))
  expect broken_rule(actor, Sheet(), db => db.record.remove(("1", 0))) == rule
  expect broken_rule(actor, Sheet(), db => db.record.put(("1", 0), Private("1", entry_by("sam"))))
    == rule
  expect is_allowed(mia, db => db.remove_job("1"))
}

test "the record of work outlasts even an attempt to delete its job" {
  var before = sample_state(Sheet())
  event = each(StepEvent.done, :taken_back, :approved, :approval_undone, :sent_back, :uncovered)
  before.record.put(("1", 1), Private("1", bolts_entry(event)))
  expect broken_rule_from(before, mia, db => db.remove_job("1"))
    == "the record of work is kept for good"
}

test "a decision's entry names the right step, event and note" {
  expect rule_against_marking([entry_by("abe")]) is none
  expect rule_against_marking([]) == is_missing
  wrong = each(
    StepChange { ..bolts_done, step_id: wiring },
    StepChange { ..bolts_done, title: "Wiring" },
    StepChange { ..bolts_done, note: "Torqued." },
    StepChange { ..bolts_done, event: each(:approved, :taken_back, :replanned, :removed) },
  )

  expect rule_against_marking([entry_by("abe", :step(wrong))]) == is_missing
  expect rule_against_marking([entry_by("abe"), entry_by("abe", :step(wrong))]) == is_false
}

test "an entry names whoever made the change, and when" {
  right = entry_by("abe")
  wrong = each(
    Entry { ..right, by: "mia" },
    Entry { ..right, name: "mia" },
    Entry { ..right, at: right.at + 1h },
  )
  expect rule_against_marking([wrong]) == is_false
}

test "rework is recorded with its reason, and so is each layer that it reopens" {
  covered = done(approved(floor(), [bolts, wiring]), plywood)
  reopened = sample_job(sheet: sent_back(covered, bolts))
  rework = StepChange { ..bolts_done, event: :sent_back, note: "Loose" }
  layer =
    entry_by("mia", :step(StepChange { step_id: plywood, title: "Plywood", event: :uncovered }))
  expect rule_against_entries(mia, covered, reopened, [entry_by("mia", :step(rework)), layer])
    is none
  expect rule_against_entries(mia, covered, reopened, [entry_by("mia", :step(rework))])
    == is_missing
  wrong = each(
    StepChange { ..rework, note: "Fine" },
    StepChange { ..rework, event: each(:taken_back, :uncovered) },
  )
  expect rule_against_entries(mia, covered, reopened, [entry_by("mia", :step(wrong)), layer])
    == is_missing
}

test "a layer that keeps an earlier reason isn't recorded as sent back again" {
  redone = done(sent_back(done(approved(floor(), [bolts, wiring]), plywood), plywood), plywood)
  reopened = sample_job(sheet: sent_back(redone, bolts))
  rework = StepChange { ..bolts_done, event: :sent_back, note: "Loose" }
  layer = each(
    StepChange { step_id: plywood, title: "Plywood", event: :uncovered },
    StepChange { ..rework, step_id: plywood, title: "Plywood" },
  )

  entries = [rework, layer].map(it => entry_by("mia", :step(it)))
  expect rule_against_entries(mia, redone, reopened, entries)
    == if layer.event is :uncovered { none } else { some(is_missing) }
}

test "a change of plan, a removal and a handover are recorded too" {
  changed = each(
    sample_job(sheet: floor().revise(4, Plan { title: "Trim" })),
    sample_job(sheet: floor().remove(4)),
    Job { ..sample_job(sheet: floor()), crew: with_max },
  )

  expect rule_against_entries(mia, floor(), changed, []) == is_missing
}

test "a change of plan's entry names just the steps that it stopped and began covering" {
  rule = "a change of plan names what it covers differently"
  replanned = sample_job(sheet: floor().revise(3, Plan { title: "Vinyl", covers: [bolts, wiring] }))
  right = StepChange {
    step_id: vinyl,
    title: "Vinyl",
    event: :replanned,
    no_longer_covers: ["Plywood"],
    now_covers: ["Bolts", "Wiring"],
  }

  expect rule_against_entries(mia, floor(), replanned, [entry_by("mia", :step(right))]) is none
  wrong = each(
    StepChange { ..right, no_longer_covers: [] },
    StepChange { ..right, no_longer_covers: ["Plywood", "Decal"] },
    StepChange { ..right, now_covers: ["Bolts"] },
    StepChange { ..right, no_longer_covers: right.now_covers, now_covers: right.no_longer_covers },
  )

  expect rule_against_entries(mia, floor(), replanned, [entry_by("mia", :step(wrong))]) == rule
  expect rule_against_marking([
    entry_by("abe", :step(StepChange { ..bolts_done, now_covers: ["Decal"] })),
  ]) == rule
}

test "a step's title doesn't change without an entry that gives the old one and the new" {
  renamed = sample_job(sheet: floor().revise(0, Plan { title: "Anchors" }))
  right = StepChange { step_id: bolts, title: "Anchors", event: :replanned, old_title: "Bolts" }
  expect rule_against_entries(mia, floor(), renamed, [entry_by("mia", :step(right))]) is none
  wrong = each(
    StepChange { ..right, old_title: none },
    StepChange { ..right, old_title: "Wiring" },
    StepChange { ..right, title: "Bolts", old_title: none },
  )

  expect rule_against_entries(mia, floor(), renamed, [entry_by("mia", :step(wrong))]) == is_missing
  expect rule_against_marking([
    entry_by("abe", :step(StepChange { ..bolts_done, old_title: each("Bolts", "Nuts") })),
  ]) == is_missing
}

fn rule_against_details(details: Details, changes: [DetailChange]) -> Text? {
  entries = changes.map(it => entry_by("mia", :detail(it)))
  rule_against_entries(mia, Sheet(), Job { ..sample_job(), details }, entries)
}

test "each change of a job's title or van is recorded, with the old words and the new" {
  both = Details { title: "Ramp", van: "Odyssey" }
  title = DetailChange { detail: :title, was: "Floor", now: "Ramp" }
  van = DetailChange { detail: :van, was: "Sienna", now: "Odyssey" }
  expect rule_against_details(both, [title, van]) is none
  expect rule_against_details(both, [each(title, van)]) == is_missing
  wrong = each(DetailChange { ..van, was: "Transit" }, DetailChange { ..van, now: "Transit" })
  expect rule_against_details(both, [title, wrong]) == is_false

  noted = Details { ..sample_job().details, notes: "Blue." }
  expect rule_against_details(noted, []) is none
  expect rule_against_details(noted, [DetailChange { ..van, now: "Sienna" }]) == is_false
}

test "a handover's entry names the new crew" {
  wrong = each(
    CrewChange { mentor: "mia", apprentice: "abe" },
    CrewChange { mentor: "max", apprentice: each(none, "ada") },
  )
  handed_over = Job { ..sample_job(), crew: with_max }
  expect rule_against_entries(mia, Sheet(), handed_over, [entry_by("mia", :crew(wrong))])
    == is_false
}

test "an entry isn't made up, slipped in before the others, or kept for another job's readers" {
  made_up = each(Change.step(bolts_done), :crew(CrewChange { mentor: "mia", apprentice: "abe" }))
  expect rule_against_entries(abe, floor(), sample_job(sheet: floor()), [entry_by("abe", made_up)])
    == is_false

  (number, owner) = each((-1, "1"), (3, "1"), (2, "2"))
  misfiled = broken_rule(abe, floor(), db => {
    recording.save_sheet(edit db, tx_of(abe), sample_job(sheet: floor()), done(floor(), bolts))
    db.record.put(("1", number), Private(owner, entry_by("abe")))
  })

  expect misfiled == is_false
}

// ## Reports

const is_wrongly_reported = "only the apprentice reports, and never edits one"
const is_wrongly_lifted = "only the mentor lifts a report, and not their own"
const is_unrecorded = "each report is recorded, and only a recorded answer lifts it"

const rust = ReportChange { number: 1, step_id: bolts, title: "Bolts", words: "Rust" }
const weld = Remedy.repair_first(Repair { title: "Weld" })

fn reported_by(id: Str, at: Moment = Moment.epoch()) -> Sheet {
  floor().report(0, "Rust", has_photo: false, by: id, at: at)
}

fn answer_of(remedy: Remedy) -> AnswerChange {
  AnswerChange {
    number: 1,
    step_id: bolts,
    title: "Bolts",
    answer: Answer { remedy, reason: "Loose" },
  }
}

fn answered(sheet: Sheet, remedy: Remedy = :go_ahead) -> Sheet {
  sheet.answer(0, 1, answer_of(remedy).answer)
}

fn rule_against_reporting(actor: rules.Actor, now: Sheet, entries: [Entry]) -> Text? {
  rule_against_entries(actor, floor(), sample_job(sheet: now), entries)
}

fn rule_against_answering(actor: rules.Actor, was: Sheet, now: Sheet, told: AnswerChange) -> Text? {
  broken_rule(actor, was, db => {
    seen = Seen.of(Target { job_id: "1", version: was.steps[0].version() })
    recording.save_answer(edit db, tx_of(actor), sample_job(sheet: was), now, told, seen)
  })
}

test "only the apprentice reports, in their own name and at the true time" {
  expect rule_against_reporting(abe, reported_by("abe"), [entry_by("abe", :report(rust))]) is none
  other = each(mia, admin)
  expect rule_against_reporting(other, reported_by(other.id), [entry_by(other.id, :report(rust))])
    == is_wrongly_reported
  forged = each(reported_by("sam"), reported_by("abe", at: abe.at + 1h))
  expect rule_against_reporting(abe, forged, [entry_by("abe", :report(rust))])
    == is_wrongly_reported
  expect broken_rule(mia, Sheet(), db => db.add_job(sample_job("2", reported_by("mia"))))
    == is_wrongly_reported
}

test "a report isn't edited, and its number isn't used again" {
  edited = floor().report(0, "Nothing", has_photo: false, by: "abe", at: Moment.epoch())
  expect rule_against(each(abe, mia), reported_by("abe"), edited) == is_wrongly_reported
  expect rule_against(each(abe, mia), answered(reported_by("abe")), each(floor(), edited))
    == is_wrongly_reported
}

test "a report's entry has its number, its step, its words and its photo" {
  expect rule_against_reporting(abe, reported_by("abe"), []) == is_unrecorded
  wrong = each(
    entry_by("abe", :report(ReportChange { ..rust, number: 2 })),
    entry_by("abe", :report(ReportChange { ..rust, step_id: wiring, title: "Wiring" })),
    entry_by("abe", :report(ReportChange { ..rust, title: "Wiring" })),
    entry_by("abe", :report(ReportChange { ..rust, words: "Nothing" })),
    Entry { ..entry_by("abe", :report(rust)), photo: photo_by("abe").file },
  )

  expect rule_against_reporting(abe, reported_by("abe"), [wrong]) == is_false
  with_photo = floor().report(0, "Rust", has_photo: true, by: "abe", at: Moment.epoch())
  expect rule_against_reporting(abe, with_photo, [entry_by("abe", :report(rust))]) == is_false
}

test "only the mentor's recorded answer lifts a report, and never their own" {
  (sheet, own, told) = (reported_by("abe"), reported_by("mia"), answer_of(:go_ahead))
  expect rule_against_answering(mia, sheet, answered(sheet), told) is none
  other = each(abe, admin, other_mentor, demoted_mia)
  expect rule_against_answering(other, sheet, answered(sheet), told) == is_wrongly_lifted
  expect rule_against_answering(mia, own, answered(own), told) == is_wrongly_lifted
  expect rule_against(mia, sheet, answered(sheet)) == is_unrecorded
  expect broken_rule(mia, sheet, db => db.remove_job("1")) == is_wrongly_lifted
}

test "an answer's entry says what became of the steps, and of which report" {
  (open, waiting) = (reported_by("abe"), reported(done(floor(), bolts), bolts))
  (sheet, remedy) = each(
    (open, Remedy.go_ahead),
    (open, weld),
    (waiting, Remedy.go_ahead),
    (waiting, Remedy.rework),
  )
  told = each(Remedy.go_ahead, :rework, weld, :repair_first(Repair { title: "Patch" }))
  expect rule_against_answering(mia, sheet, answered(sheet, remedy), answer_of(told))
    == if told == remedy { none } else { some(is_false) }

  right = answer_of(remedy)
  wrong = each(AnswerChange { ..right, number: 2 }, AnswerChange { ..right, title: "Wiring" })
  expect rule_against_answering(mia, sheet, answered(sheet, remedy), wrong) == is_false
  expect rule_against_answering(mia, sheet, sheet, right) == is_false
}

test "reports and answers outlast even an attempt to delete their job" {
  var before = sample_state(Sheet())
  change = each(Change.report(rust), :answer(answer_of(:go_ahead)))
  before.record.put(("1", 1), Private("1", entry_by("abe", change)))
  expect broken_rule_from(before, mia, db => db.remove_job("1"))
    == "reports and answers are kept for good"
}

// ## Photos

const is_wrongly_added = "only the crew add photos, of the present attempt"
const is_wrongly_removed = "only whoever added a photo removes it, until it's inspected"
const bolts_photo: (Text, Int, Text) = ("1", bolts, "p")

fn photo_by(id: Str, attempt: Int = 1) -> Photo {
  file = SavedFile { file: attachments.fake_file(), name: "bolts.png", media_type: "image/png" }
  Photo { id: "p", attempt, by: id, at: Moment.epoch(), file }
}

fn rule_against_adding(actor: rules.Actor, sheet: Sheet, photo: Photo, owner: Str = "1") -> Text? {
  broken_rule(actor, sheet, db => {
    db.photos.put(bolts_photo, Private(owner, photo))
    count_change(edit db, actor.id)
  })
}

fn count_change(edit db: State, by: Str, step_id: Int = bolts) {
  db.photo_changes.put(("1", step_id, by, "c"), Moment.epoch())
}

// The bolts have a photo from `by`, of their first attempt.
fn photographed(sheet: Sheet, by: Str = "abe") -> State {
  var state = sample_state(sheet)
  state.photos.put(bolts_photo, Private("1", photo_by(by)))
  state
}

fn rule_against_removing(actor: rules.Actor, sheet: Sheet, by: Str) -> Text? {
  broken_rule_from(photographed(sheet, by), actor, db => {
    db.photos.remove(bolts_photo)
    count_change(edit db, actor.id)
  })
}

// The bolts have been approved, or else sent back.
fn judged_sheet() -> Sheet {
  each(approved(floor(), [bolts]), sent_back(done(floor(), bolts), bolts))
}

test "only the crew change a step's photos, and not once it's approved or reopened" {
  (member, other) = (each(mia, abe), each(admin, other_mentor, demoted_mia))
  (under_way, judged) = (each(floor(), done(floor(), bolts)), judged_sheet())
  expect rule_against_adding(member, under_way, photo_by(member.id)) is none
  expect rule_against_adding(other, under_way, photo_by(other.id)) == is_wrongly_added
  expect rule_against_adding(member, judged, photo_by(member.id)) == is_wrongly_added

  expect rule_against_removing(member, under_way, by: member.id) is none
  expect rule_against_removing(other, under_way, by: other.id) == is_wrongly_removed
  expect rule_against_removing(member, judged, by: member.id) == is_wrongly_removed
}

// Until an approval is undone, other rules stop each way of losing one first.
test "a photo is final once its attempt has been approved or reopened" {
  expect photo_rules.is_of_an_inspected_attempt(
    sample_job(sheet: judged_sheet()),
    bolts,
    photo_by("abe"),
  )
  redone = done(sent_back(done(floor(), bolts), bolts), bolts)
  expect not photo_rules.is_of_an_inspected_attempt(
    sample_job(sheet: redone),
    bolts,
    photo_by("abe", attempt: 2),
  )
  expect not photo_rules.is_of_an_inspected_attempt(
    sample_job(sheet: each(floor(), done(floor(), bolts))),
    bolts,
    photo_by("abe"),
  )
}

test "a new photo says who added it and when, and is of a step on the job" {
  wrong =
    each(photo_by("mia"), photo_by("abe", attempt: 2), Photo { ..photo_by("abe"), at: abe.at + 1h })
  expect rule_against_adding(abe, floor(), wrong) == is_wrongly_added
  expect rule_against_adding(abe, floor().remove(0), photo_by("abe")) == is_wrongly_added
  expect rule_against_adding(abe, floor(), photo_by("abe"), owner: "2") == is_wrongly_added
}

test "nobody removes or replaces someone else's photo" {
  expect rule_against_removing(mia, floor(), by: "abe") == is_wrongly_removed
  expect rule_against_removing(abe, floor(), by: "mia") == is_wrongly_removed
  expect broken_rule_from(
    photographed(floor()),
    mia,
    db => db.photos.put(bolts_photo, Private("1", photo_by("mia"))),
  ) == is_wrongly_added
}

test "each photo that's added or removed is counted, against its step and whoever did it" {
  (adds, counted) = (each(true, false), each(none, some(("mia", bolts)), some(("abe", wiring))))
  before = if adds { sample_state(floor()) } else { photographed(floor()) }
  uncounted = broken_rule_from(before, abe, db => {
    if adds {
      db.photos.put(bolts_photo, Private("1", photo_by("abe")))
    } else {
      db.photos.remove(bolts_photo)
    }

    if counted is some((by, step_id)) { count_change(edit db, by, step_id: step_id) }
  })

  expect uncounted == "each photo that's added or removed is counted"
}

test "a change of photos stays counted, and isn't put down to someone else" {
  rule = "a change of photos stays counted, against whoever made it"
  var before = sample_state(floor())
  count_change(edit before, "abe")
  expect broken_rule_from(before, each(abe, mia), db => db.photo_changes.clear()) == rule
  expect broken_rule_from(before, abe, db => count_change(edit db, "mia")) == rule
}

test "a removed step takes its photos with it, and a deleted job takes its record too" {
  (rule, before) = ("what's removed takes its record and its photos with it", photographed(floor()))
  takes_photo = each(true, false)
  after_removal = broken_rule_from(before, mia, db => {
    recording.save_sheet(edit db, tx_of(mia), sample_job(sheet: floor()), floor().remove(0))
    if takes_photo { db.photos.remove(bolts_photo) }
  })

  expect after_removal == if takes_photo { none } else { some(rule) }
  expect broken_rule_from(before, mia, db => db.remove_job("1")) is none
  half_deleted = broken_rule_from(before, mia, db => {
    db.jobs.remove("1")
    if takes_photo { db.photos.remove(bolts_photo) } else { db.record.remove(("1", 0)) }
  })

  expect half_deleted == rule
}

// ## Undoing an approval

const is_wrongly_undone = "a mentor undoes only their own approval, within ten minutes"

// Abe marked the bolts done and added a photo, and `by` approved them.
fn approved_by(by: Str) -> State {
  var state = photographed(done(floor(), bolts).approve(0, mark_by(by)))
  state.record.put(("1", 1), Private("1", entry_by("abe")))
  state
}

fn rule_against_undoing(
  actor: rules.Actor,
  before: State,
  work: Mark = mark_by("abe"),
  photo_ids: [Text] = ["p"],
) -> Text? {
  job = rules.opened(before.jobs.get("1")) else panic("that's the sample job")
  broken_rule_from(before, actor, db => {
    recording.save_sheet(edit db, tx_of(actor), job, job.sheet.undo_approval(0, work, photo_ids))
  })
}

test "only the job's mentor undoes an approval, only their own, and only for ten minutes" {
  (in_time, late) = (mia.at + 10m - 1ms, mia.at + 10m)
  expect rule_against_undoing(rules.Actor { ..mia, at: in_time }, approved_by("mia")) is none
  expect rule_against_undoing(rules.Actor { ..mia, at: late }, approved_by("mia"))
    == is_wrongly_undone
  expect rule_against_undoing(mia, approved_by("max")) == is_wrongly_undone
  other = each(admin, other_mentor, demoted_mia)
  expect rule_against_undoing(other, approved_by(other.id))
    == "only the mentor reopens approved work"
}

test "an undo brings back the last mark, with its name, its time and its note" {
  (rule, right) = ("an undo brings back the apprentice's mark", mark_by("abe"))
  wrong = each(mark_by("mia"), Mark { ..right, at: right.at + 1m }, Mark { ..right, note: "Fine" })
  expect rule_against_undoing(mia, approved_by("mia"), work: wrong) == rule

  var done_again = approved_by("mia")
  done_again.record.put(("1", 2), Private("1", entry_by("ada")))
  expect rule_against_undoing(mia, done_again, work: right) == rule
  expect rule_against_undoing(mia, done_again, work: mark_by("ada")) is none
}

test "an undo is recorded as that, and not as rework or as new work" {
  event = each(StepEvent.all)
  broken = broken_rule_from(approved_by("mia"), mia, db => {
    db.save_job(sample_job(sheet: undone(approved(floor(), [bolts]), bolts, ["p"])))
    db.record.put(("1", 2), Private("1", bolts_entry(event)))
  })

  expect broken == if event is :approval_undone { none } else { some(is_missing) }
}

test "an approval's photos are still final once it's undone" {
  rule = "photos stay final after an undo"
  expect rule_against_undoing(mia, approved_by("mia"), photo_ids: []) == rule

  inspected = approved(floor(), [bolts])
  (listed, unlisted) = (undone(inspected, bolts, ["p"]), undone(inspected, bolts))
  expect rule_against(abe, listed, unlisted.take_back(0)) == rule
  expect rule_against_removing(abe, listed, by: "abe") == "a photo that's final is never lost"
  expect rule_against_removing(abe, unlisted, by: "abe") is none
}
