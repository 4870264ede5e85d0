// The first screen. A mentor has their inspections here, and an apprentice their work.
import router
import ../../src/account
import ../../src/today
import ./inspections { Inspections }
import ./layout { Shell }
import ./my_work { MyWork }
import ./panel_links { first_attempt }
import ./step_panel { StepPanel }

view TodayScreen(
  job: Text? = none,
  step: Int? = none,
  edit attempt: Int = first_attempt,
  edit photos: Int? = none,
) at "/" in Shell {
  live me = await Server.account.me()
  live agenda = await Server.today.get()
  live to_work_on = @agenda.jobs.filter(it => it.allowed.has(:work))

  <title>
    if @me.is_mentor { "Inspections" } else { "My work" }
  </title>
  if @me.is_mentor { <Inspections agenda={@agenda}/> }

  // A mentor can still be the apprentice on a job, as they are just after a promotion.
  if not @me.is_mentor or not @to_work_on.is_empty() { <MyWork jobs={@to_work_on}/> }
  if @agenda.jobs.first_where(it => it.id == job) is some(sheet) and step is some(step_id) {
    <StepPanel
      job={sheet}
      step_id={step_id}
      attempt_seen={edit @attempt}
      photos_seen={edit @photos}
      on.close={router.return_to("/")}
    />
  }
}
