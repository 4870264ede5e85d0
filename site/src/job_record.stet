// A job's record, and the part of it that's about one step.
import icons { Icon }
import locale
import ../../src/entry { Change, Detail, StepEvent }
import ../../src/job_sheet { JobSheet }
import ../../src/record { ShownEntry }
import ../../src/report { Remedy }
import ./photo_queue
import ./report_notes { ReportPhoto }
import ./stages { Look, StageIcon }

pub view JobRecord(job: JobSheet) {
  live entries = Server.record.of_job(job.id)
  var wants_to_print = false

  // A photo that's still waiting its turn would be left off the paper.
  task print {
    run while @wants_to_print and not photo_queue.is_loading

    Window.print()
    @wants_to_print = false
  }

  all = @entries else return

  if all.is_empty() {
    <p class="empty">"Each step that's done, approved or sent back will be recorded here."</p>
  } else {
    <div class="row screen-only">
      <p class="muted">"Who did what, in order. Nobody can edit this."</p>
      <button class="end" on.click={@wants_to_print = true}>
        <Icon name={icons.printer}/>
        if @wants_to_print and photo_queue.is_loading { "Waiting for photos…" } else { "Print" }
      </button>
    </div>
    <Timeline job_id={job.id} entries={all}/>
  }
}

pub view StepHistory(job_id: Text, step_id: Int) {
  live entries = Server.record.of_job(job_id)
  live own = (@entries else []).filter(it => step_of(it.change) == step_id)

  if not @own.is_empty() {
    <section><h3>"History"</h3><Timeline job_id={job_id} entries={@own}/></section>
  }
}

fn step_of(change: Change) -> Int? {
  match change {
    :step(it) => it.step_id
    :report(it) => it.step_id
    :answer(it) => it.step_id
    :crew(_) | :detail(_) => none
  }
}

view Timeline(job_id: Text, entries: [ShownEntry]) {
  <ol class="timeline">
    for i, it in entries key i {
      match it.change {
        :step(change) => <Line
          entry={it}
          look={look_of(change.event)}
          what={sentence(change.event, change.title)}
        >
          if change.old_title is some(old_title) {
            <p class="renamed">"Renamed from “{old_title}” to “{change.title}”"</p>
          }
          <Covers label="No longer covers" titles={change.no_longer_covers}/>
          <Covers label="Now covers" titles={change.now_covers}/>
          <Note text={change.note}/>
        </Line>
        :crew(crew) => <Line
          entry={it}
          look={:ready}
          what="made {crew.mentor} the mentor, and {crew.apprentice else "nobody"} the apprentice"
        />
        :detail(change) => <Line
          entry={it}
          look={:ready}
          what="changed {name_of(change.detail)} from “{change.was}” to “{change.now}”"
        />
        :report(report) => <Line
          entry={it}
          look={:reported}
          what="reported a problem with “{report.title}” (report {report.number})"
        >
          <Note text={report.words}/>
          if it.has_photo { <ReportPhoto job_id={job_id} number={report.number}/> }
        </Line>
        :answer(change) => <Line
          entry={it}
          look={if change.answer.remedy is :go_ahead { :ready } else { :redo }}
          what="answered report {change.number} on “{change.title}”: {words_for(change.answer.remedy)}"
        >
          <Note text={change.answer.reason}/>
        </Line>
      }
    }
  </ol>
}

// Says who did `what` and when. Its children are whatever else that kind of entry has to tell.
view Line(entry: ShownEntry, look: Look, what: Str, children: view()) {
  <li data-look={look.name}>
    <span class="timeline-icon"><StageIcon look={look}/></span>
    <div>
      <p class="what">
        <strong>{entry.name}</strong>
        if entry.name_now != entry.name { " (now called {entry.name_now})" }
        " {what}"
      </p>
      children()
      <small class="muted">{locale.date_time(entry.at)}</small>
    </div>
  </li>
}

view Note(text: Str) {
  if not text.is_blank() { <p class="typed note">{text}</p> }
}

view Covers(label: Str, titles: [Text]) {
  quoted = titles.map(title => "“{title}”").join(", ")

  if not titles.is_empty() { <p class="covers">"{label} {quoted}"</p> }
}

fn sentence(event: StepEvent, title: Str) -> Text {
  match event {
    :done => "marked “{title}” done"
    :taken_back => "took back “{title}”"
    :approved => "approved “{title}”"
    :approval_undone => "undid the approval of “{title}”"
    :sent_back => "asked for rework on “{title}”"
    :uncovered => "reopened “{title}”, along with the work beneath it"
    :replanned => "changed the plan for “{title}”"
    :removed => "removed “{title}”"
  }
}

table words_for(remedy: Remedy) -> Str {
  :go_ahead        => "Go ahead"
  :rework          => "Rework"
  :repair_first(_) => "Repair first"
}

table name_of(detail: Detail) -> Str {
  :title => "the job's title"
  :van   => "the van"
}

table look_of(event: StepEvent) -> Look {
  :done or :approval_undone => :to_inspect
  :approved                 => :approved
  :sent_back or :uncovered  => :redo
  else                      => :ready
}
