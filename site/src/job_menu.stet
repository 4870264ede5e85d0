// The menu for changing a job as a whole, and the dialogs that it opens.
import calls
import drafts
import editing { Draft }
import icons { Icon }
import router
import widgets/dialog
import widgets/menus
import ../../src/crew
import ../../src/job_sheet { JobSheet }
import ../../src/jobs { Heading }
import ../../src/people { Person }
import ./layout { Field, SaveOrCancel, TextArea }

type Editor = details | crew

pub view JobMenu(job: JobSheet) {
  var editor: Editor? = none
  live decision = calls.deciding_on(Heading { id: job.id, details: job.details })

  fn delete() {
    question = "Delete “{job.details.title}”?"
    detail = "Its steps, its photos and its record go with it, and can't be brought back."
    if await dialog.confirm(question, detail: detail, accept: "Delete", is_destructive: true) {
      await Server.jobs.delete(@decision.seen)
      router.replace("/jobs")
    }
  }

  <menus.Menu class="screen-only" aria-label="Manage job">
    view label() { "Manage" <Icon name={icons.chevron_down}/> }
    <menus.MenuItem on.click={@editor = :crew}>"Change who is on it"</menus.MenuItem>
    if job.allowed.has(:plan) {
      <menus.MenuItem on.click={@editor = :details}>"Edit details"</menus.MenuItem>
      <DeleteItem job_id={job.id} on.choose={await delete()}/>
    }
  </menus.Menu>
  match @editor {
    some(:details) => <DetailsEditor job={job} on.close={@editor = none}/>
    some(:crew) => <CrewEditor job={job} on.close={@editor = none}/>
    none => {}
  }
}

view DeleteItem(job_id: Text, on.choose) {
  live may_delete = Server.jobs.may_delete(job_id)

  if @may_delete == true {
    <menus.MenuItem class="danger" on.click={await on.choose()}>"Delete job"</menus.MenuItem>
  }
}

view DetailsEditor(job: JobSheet, on.close) {
  var draft = Draft.of(job.details)

  <dialog.Dialog aria-label="Edit details" on.close={on.close()}>
    <form
      edits={edit @draft}
      key={job.id}
      on.submit={
        await Server.jobs.update(job.id, form)
        on.close()
      }
    >
      <h2>"Edit details"</h2>
      <Field label="Job" value={edit @draft.title} required/>
      <Field label="Van" value={edit @draft.van} required/>
      <TextArea label="Notes" value={edit @draft.notes}/>
      <drafts.Autosave name="details"/>
      <SaveOrCancel
        on.click={
          form.reset()
          on.close()
        }
      />
    </form>
  </dialog.Dialog>
}

view CrewEditor(job: JobSheet, on.close) {
  live everyone = Server.people.list()
  var draft = Draft.of(job.crew)

  staff = (@everyone else return).filter(person => not person.is_disabled)

  <dialog.Dialog aria-label="Who is on this job" on.close={on.close()}>
    <form
      edits={edit @draft}
      key={job.id}
      on.submit={
        is_handed_over = @draft.mentor_id.value() != job.crew.mentor_id
        await Server.crew.change(job.id, form)
        on.close()

        // A mentor who has handed their job over can't see it any more.
        if is_handed_over { router.replace("/jobs") }
      }
    >
      <hgroup>
        <h2>"Who is on this job"</h2>
        <p>"Whatever has been done or approved so far stays that way."</p>
      </hgroup>
      <div>
        <label>
          "Mentor"
          <select value={edit @draft.mentor_id}>
            <option value={job.crew.mentor_id}>{job.mentor}</option>
            <PersonOptions
              people={staff.filter(it => it.role != :apprentice and it.id != job.crew.mentor_id)}
            />
          </select>
        </label>
      </div>
      <div>
        <label>
          "Apprentice"
          <select value={edit @draft.apprentice_id}>
            <option value="">"Nobody yet"</option>
            if job.crew.apprentice_id is some(id) {
              <option value={id}>{job.apprentice else ""}</option>
            }
            <PersonOptions
              people={staff.filter(
                it => it.role == :apprentice and it.id != job.crew.apprentice_id
              )}
            />
          </select>
        </label>
      </div>
      <SaveOrCancel on.click={on.close()}/>
    </form>
  </dialog.Dialog>
}

// Anyone can join under any name, so each person's address is shown too.
pub view PersonOptions(people: [Person]) {
  for person in people {
    <option value={person.id}>"{person.name} ({person.email})"</option>
  }
}
