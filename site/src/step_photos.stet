// A step's photos, in its panel.
import icons { Icon }
import locale
import uploads
import widgets/dialog
import ../../src/job_sheet { JobSheet, ShownStep }
import ../../src/photos { ShownPhoto }
import ./photo_queue { QueuedPhoto }
import ./photo_viewer { PhotoViewer }
import ./step_facts { waiting_for }

pub view StepPhotos(job: JobSheet, step: ShownStep, all: [ShownPhoto]) {
  // A report holds back the work, and not its photos.
  live may_add =
    job.allowed.has(:photograph) and step.stage != :approved and waiting_for(job, step).is_empty()
  var open_id: Text? = none

  fn add(files: List<File>) {
    for file in files { attach(file, job.id, step.id, step.attempt) }
  }

  if @may_add or not all.is_empty() {
    <section>
      <h3 id="step-photos" tabindex="-1">"Photos"</h3>
      <uploads.DropZone class="photos" on.files={add(value)}>
        for i, photo in all key photo.id {
          <button class="plain" aria-label="Open photo {i + 1}" on.click={@open_id = photo.id}>
            <QueuedPhoto address={address(job.id, step.id, photo)}/>
            // Nobody should take a photo of rejected work for the work that's there now.
            if photo.attempt < step.attempt { <span class="earlier">"Before rework"</span> }
          </button>
        }
        if @may_add {
          <uploads.FileButton
            class="add-photo"
            accept="image/jpeg,image/png,image/webp"
            on.files={add(value)}
          >
            <Icon name={icons.camera}/>
            "Add photos"
          </uploads.FileButton>
        }
      </uploads.DropZone>
      <uploads.UploadList group="{job.id}/{step.id}"/>
    </section>
  }
  if all.find_where(photo => photo.id == @open_id) is some(index) {
    <OpenPhoto
      job_id={job.id}
      step={step}
      all={all}
      index={index}
      on.show={@open_id = all[value].id}
      on.close={@open_id = none}
    />
  }
}

// This is outside the view, so that an upload goes on after the step's panel is closed.
action attach(file: File, job_id: Text, step_id: Int, attempt: Int) {
  overlap if running

  _ = await uploads.send(
    file,
    () => await Server.photos.add(job_id, step_id, attempt, file),
    group: "{job_id}/{step_id}",
  )
}

fn address(job_id: Str, step_id: Int, photo: ShownPhoto) -> Url {
  "/photos/{job_id}/{step_id}/{photo.id}"
}

view OpenPhoto(
  job_id: Text,
  step: ShownStep,
  all: [ShownPhoto],
  index: Size,
  on.show: Size,
  on.close,
) {
  live photo = all[index]

  fn remove(id: Text) {
    if await dialog.confirm("Remove this photo?", accept: "Remove", is_destructive: true) {
      await Server.photos.remove(job_id, step.id, id)
    }
  }

  <PhotoViewer
    label="Photo {index + 1} of {all.size}"
    frame_label="Photos"
    address={address(job_id, step.id, @photo)}
    alt="{step.plan.title}, photo {index + 1}"
    index={index}
    count={all.size}
    on.swipe={on.show(value)}
    on.close={on.close()}
  >
    <p class="muted">"Attempt {@photo.attempt} · {@photo.name} · {locale.date_time(@photo.at)}"</p>
    <div class="row end">
      if @photo.may_remove {
        <button class="ghost" on.click={await remove(@photo.id)}>"Remove photo"</button>
      }
      if all.size > 1 {
        <button on.click={on.show((index + 1) % all.size)}>"Next photo"</button>
      }
      <button on.click={on.close()}>"Done"</button>
    </div>
  </PhotoViewer>
}
