// Where a mentor lists a job's steps, and puts them in order.
import calls
import icons { Icon }
import extra/sortable { Sortable }
import widgets/dialog
import ../../src/job_sheet { JobSheet, ShownStep }
import ../../src/steps
import ./head_start { HeadStart }
import ./plan_forms { NewStepForm, StepEditor }
import ./stages { StageBadge, StepChips, StepNumber }
import ./step_facts { is_open }
import ./step_notes { KeptNote }

pub view PlanEditor(job: JobSheet) {
  var editing_id: Int? = none

  // A step stays where it was dropped while the move is saved, and goes back if that's refused.
  live ordered =
    moved(job.steps, Server.steps.move.pending.map(it => (it.args.step_id, it.args.before)))

  if not job.steps.is_empty() {
    <p class="muted plan-hint">
      "A step comes after all that it covers. To edit one that's done, ask for rework first."
    </p>
  }
  <div class="beside">
    if job.steps.is_empty() {
      <HeadStart job_id={job.id}/>
    } else {
      <Sortable
        items={@ordered}
        id={step => step.id}
        name={step => step.plan.title}
        label="Steps"
        class="plan"
        by_handle_only={true}
        on.move={Server.steps.move(job.id, value.id, value.before)}
      >
        view row(step) {
          <PlanRow job={job} step={step} on.edit={@editing_id = step.id}/>
        }
      </Sortable>
    }
    <NewStepForm job={job}/>
  </div>
  if job.steps.first_where(step => step.id == @editing_id) is some(step) {
    <StepEditor job={job} step={step} on.close={@editing_id = none}/>
  }
}

fn moved(steps: [ShownStep], moves: [(Int, Int?)]) -> List<ShownStep> {
  var rows: List<ShownStep> = steps
  for (id, before) in moves {
    row = rows.remove(rows.find_where(step => step.id == id) else continue)
    rows.insert(rows.find_where(step => step.id == before) else rows.size, row)
  }

  rows
}

view PlanRow(job: JobSheet, step: ShownStep, on.edit) {
  live decision = calls.deciding_on(step.target)
  live title = step.plan.title
  live removal = step_facts.removal(step)

  fn remove() {
    photos = "Any photos of it go too."
    layers =
      "The steps that cover it will stop waiting for it, but still wait for anything beneath it."
    detail = if step.over.is_empty() { photos } else { "{layers} {photos}" }

    if await dialog.confirm(
      "Remove “{@title}”?",
      detail: detail,
      accept: "Remove",
      is_destructive: true,
    ) {
      await Server.steps.remove(@decision.seen)
    }
  }

  <div class="step-row">
    <StepNumber step={step}/>
    <div class="step-text">
      <strong class="step-title">{@title}</strong>
      <StepChips label="Covers" steps={job.steps} numbers={step.covers}/>
      if @removal is :refused(why) { <KeptNote why={why}/> }
    </div>
    <div class="step-side">
      if is_open(step) {
        <button class="ghost icon" aria-label="Edit {@title}" on.click={on.edit()}>
          <Icon name={icons.pencil}/>
        </button>
        if @removal is :offered {
          <button class="ghost icon" aria-label="Remove {@title}" on.click={await remove()}>
            <Icon name={icons.trash_2}/>
          </button>
        }
      } else {
        <StageBadge step={step}/>
      }
    </div>
  </div>
}
