# Check Before You Cover

An apprentice's job sheet for wheelchair van repairs. New flooring and panels hide the bolts and wiring beneath them, so it holds back any step that would hide work that the mentor hasn't inspected.

A mentor lists a job's steps and says what each one covers. The apprentice sees what can go ahead, and marks steps done, with notes and photos. The mentor's inspections are ordered by how many steps each is holding up, and they approve each one or send it back. An approval given by mistake can be undone for ten minutes, unless the work has been covered. If the apprentice finds a problem, they report it, which holds that step and all that's over it until the mentor answers: go ahead, rework, or repair first. Every job has a drawing of its layers, and a record to print. NOTES.md has the rules.

## Starting it
    ADMIN_EMAIL=you@example.com ADMIN_PASSWORD=a-long-password stet run --watch

That needs Node 22.15 or later. Open http://127.0.0.1:8081 and sign in as the admin, who is also a mentor. Invite an apprentice on the People screen, or have them create an account. `stet run` prints the mail that it would send. Then start a job, and pick one of the standard plans to see how it works. Those plans are outlines to edit, and not a maker's instructions.

The server also starts with no settings, but then has no admin to make anyone a mentor. Mentors can invite and disable apprentices. Admins give roles, and can demote or disable each other. Photos are kept as they came, so one may tell the job's other readers where it was taken.

## What's proved
`stet prove` shows what follows, which is all about the server. A step's *version* changes whenever the step does, and the page sends it back with each decision.

### Of every change that's saved
These also hold for code that's added later. Most are in `State.rules`, which checks them again as each change is saved.

The work:
- No step is done or approved unless all that's beneath it, through every layer, is approved. So if a step is reopened, whatever covers it is open too. No other step is reopened with it.
- Only the job's apprentice marks a step done. Only its mentor approves, only work that's marked done, and never a step that they've ever marked done themselves. Each is saved with the person and the true time.
- Only the job's mentor or its apprentice turns a done step back to open, and only the mentor an approved one.
- The mentor's rework starts a new attempt, and nothing else does. A reason for rework stays on its step until that's approved or reopened again.
- Only the job's mentor undoes an approval, only their own, and only less than ten minutes after it. The step gets back the name, time and note from when it was last marked done. It keeps its attempt and gains no reason for rework, and the record calls it an undo.
- Marking, taking back, approving, undoing, reopening and removing each need the step's current version, and no version is used twice. So an approval of the work as it was before a rework is refused.

The plan and the people:
- Only the job's mentor changes its steps. A step that's done or approved isn't reworded or removed, and one that has ever been reopened is never removed.
- No step covers itself or a later one.
- Only the job's mentor or an admin changes who is on it. Only mentors and admins set someone else's name.

Photos of a step:
- Only the job's mentor and its apprentice add them, in their own names, and not while the step is approved.
- A photo is never replaced. It's removed only by whoever added it, during that attempt, or else along with its step or its job.
- Once its attempt has been approved or reopened, a photo is never removed, even if that approval is undone.
- The server counts each photo that anyone adds or removes. An approval has to bring the present count of other people's changes, so one from before such a change is refused.

Reports:
- No step can be marked done or approved while it, or anything beneath it, has an unanswered report. An undo doesn't count as marking it.
- A step with an unanswered report isn't removed, and a job has at most 20 unanswered.
- Only the job's apprentice makes a report, in their own name and at the true time, and it's never edited.
- Only an answer from the job's mentor lifts a report, and never one that they made. It needs the step's current version, and lifts just that report.
- An answer does what the record says. Go ahead leaves the steps as they were. Rework sends back a done or approved step, with that reason. Repair first puts a new step directly before the reported one, which then covers it. The new step has the mentor's title and instructions, and covers nothing.

The record:
- It gains an entry whenever a step is marked done, taken back, approved, reopened, edited or removed, or its approval is undone. The entry names the step and what happened. If the step's title changed, it gives the old one and the new. For an edit, it names just the steps that it stopped or began covering. Adding and moving steps aren't recorded.
- It also gains one for each handover, with the new crew; each change of van or title, with the old words and the new; each report, with its number, step, words and any photo; and each answer, ahead of the entries for what that changed.
- A new entry goes last, and has the person, the time and something that they really did then.
- No entry is changed, or removed while its job is kept. A job is never deleted once its record shows any work or any report.

### Of today's calls
A call that's added later needs claims of its own.
- Marking, taking back, approving and reopening are accepted just when the right person sends the current version of a step that's at the right stage, and the step then has its new stage. Marking and approving also need a step that no report holds. Approving needs the present count of changes to the photos too, and a mentor who has never marked the step done.
- An undo is refused just when the caller isn't the job's mentor, the version is out of date, they didn't approve the step less than ten minutes ago, or something that covers it is done or approved. One that's accepted leaves the step waiting for inspection. That it can always find the apprentice's mark in the record is only tested.
- Once any photo has arrived, a report is accepted just when the job's apprentice names one of its steps, the photo is a picture, and fewer than 20 are unanswered. It's saved with their words and their photo, and changes no step.
- An answer is accepted just when the job's mentor sends the current version of a step, the number of someone else's unanswered report on it, and an answer that fits. Rework fits a step that's done or approved, and Repair first an open one on a job with fewer than 100 steps. The report is then lifted, and the record has the answer as it was sent.
- A mentor's inspections have every step that's marked done and every unanswered report on their jobs, and none from anyone else's.
- Someone who isn't on a job, and isn't an admin, gets the same refusal from each call that names it, whether or not it exists. That isn't proved of uploading or downloading a photo, or of copying steps into the job.

### Of the functions that work out the answers
That the server calls these with the right jobs, and passes their answers on unchanged, is only tested.
- A job's sheet has each step with its own plan, stage and version. The steps that it says can go ahead are exactly those that the apprentice can mark done.
- The inspections list each waiting step and each unanswered report once, under its own job. Whatever holds up the most steps comes first, and then whatever has waited longest. Work holds up all the steps over it, and a report the unapproved steps that it holds.
- A step that's added or edited covers just what the mentor said. If a step is removed, whatever covered it then covers what it covered. After a repair is added, the reported step still covers all that it did, and no other has changed.
- A saved job is opened only for its mentor, its apprentice or an admin, and so are its record and its photos. The list of someone's jobs has all that they may see, and no others.

### Where the proofs stop
- They take the word of Stet's store and its sign-in, and say nothing of a call that panics, which saves nothing. The store's rules are about changes, so they don't test rows that another release saved.
- They know which version and which count of changes to the photos were sent, and not what the screen showed.
- New code can't put the saved version in place of the caller's by accident, since no code may call `Seen.of`. Code that set out to forge one, as by decoding JSON, isn't ruled out.
- The rules about what was sent, and the hold of a report, are proved wherever `State.save_job` is called. New code in src/state.stet could get round them by writing a job another way. No other file can.

## What's only tested
- Everything on the page is only tested, including that it sends the version that it showed, that a panel which was opened before the work was redone withholds Approve, that the count which it sends goes with the photos that the mentor chose to look at, that each held step names its reports, that Undo approval is offered for just its ten minutes and never looks like rework, and that unsent text is kept. src/open_panel.tests leaves a panel open through generated runs of rework, undos, changes of photos, handovers and reloads.
- So it's only tested that the record's screen shows a renaming, that a step isn't saved while Covers up has text that wasn't picked, and that work isn't marked done without a note that's on the device. src/covers_field.tests and src/unsent_note.tests try the last two with random presses.
- That decisions don't wait for photos is tested by test/slow_link.py, in Chromium at 8 Mbit/s, on each screen that has photos and with up to four windows. No other browser has been tried.
- Also only tested are the order of one change's entries after the first, that none comes twice, and how the record is sent, with each author's present name. So are refusing a late edit of a step's plan, that an open step which was never reopened and has no final photo can be removed, that a photo added after an undo can be removed, copying steps, the limit on photos, the drawing, "frees N steps", what the apprentice is told to take off, when a job is finished, which photo a report's address opens, and accounts.
- Which reason for rework a step shows is only tested: that asking for rework saves the words that the mentor typed, that a step reopened with the work beneath it keeps its own reason, and that an approval clears the reason, so that an undo doesn't bring it back.
- So is which jobs the first screen gets. The page shows an inspection, or a step that can go ahead, only if its job is among them.
- That the lists don't give away someone else's job, by a count or an order, is tested by playing a scene twice with different secrets.
- The tests have people act at once, lose replies, restart the server and call it as strangers. src/state.tests breaks each of the store's rules on purpose. The rules about the hold and about what was sent are proved, and never run. src/days.tests compares the server with a plain model of the brief, on three jobs whose plans, details, crews and people's roles change in the middle of the work, and on which approvals are undone and problems are reported and answered. The model has no photos, and never copies or deletes a job.

Run the tests with `stet test`, and add `--scripts` to try the built server, which needs Python 3 and Chromium.

## Limits
- The app knows only what people tell it. It can't stop a floor from being laid, or know that a step covers something that the mentor didn't list.
- It can't see what's on the van. "First take off" names a step over the rework only if that has been sent back or reopened since the step to be reworked was last marked done. So it leaves out a layer that was still in place when he marked the step done, or that he laid and hasn't marked done, and may name one that he has already taken off.
- Photos are sent whole, two at a time, so 12 of 3.5 MB take about 40 seconds to appear at 8 Mbit/s. The record's Print button waits for them, but the browser's own Print leaves out any that haven't loaded.
- It can't tell that two accounts are one person, and anyone may join. So a mentor who marks work done from a second account can approve it.
- A report holds nothing until it reaches the server, which for one with a photo is when that has been uploaded. If its panel is closed before it's sent, its words are kept but the photo has to be chosen again.
- An undo's ten minutes go by the server's clock, so setting that back lengthens them.
- There's no quota. A job's apprentice can add 18 GB of photos for each attempt at its steps, or grow its record without end by marking a step done and taking it back, and each step's panel loads the whole record. They can also add 300 MB of photos with each 20 reports, and those are kept for good. Each photo that's added or removed also leaves a small row, until its step is removed.

## The code
Begin with src/sheet.stet, which has the steps and what may happen to them, and its part src/reporting.stet, which has the hold. src/rules.stet says how a saved job may change, src/record_rules.stet what its record has to say, and src/access.stet who may see and do what. src/work_proofs.stet and src/privacy_proofs.stet have the claims about whole calls. The page is in site/, and starts in site/src/app.stet. Draw any saved photo with site/src/photo_queue.stet, or it can hold up decisions.

The page uses Stet's look, data tables, sortable list, zoomable picture, uploads, MultiSelect, drafts, dialogs, menus, tabs and toasts. Three parts that might have fitted were left. A report's photo is a plain file field and not in the queue of uploads, which sends each file as it's chosen, since it has to be saved with its words or not at all. The lists of steps aren't extra/data_table, since their order is the point and mustn't be sorted away. The drawing of layers scrolls and isn't in extra/zoomable, which would begin by shrinking a wide job until its labels couldn't be read.

## Putting it online
Stet's pages are experimental.

For a hosting service, run `stet release --verify --target x86_64-linux-gnu` and then `stet deploy docker`, which adds a Dockerfile and out/backup. Ship everything in out/, and give it these settings. `stet doc DEPLOY BACKUPS` has the rest.
- HOST=0.0.0.0 serves other machines, and PORT is 8080 by default. HOSTS lists the names that people call it by, separated by commas, such as notes.example.com or a router's nas.lan or nas.fritz.box. The server refuses any other, apart from an address or a local name such as localhost.
- STET_BEHIND_PROXY=https says that a proxy in front of it handles TLS. With no proxy, as on a local network, set it to `none`. Passwords and cookies then travel unencrypted.
- DATA is the folder that it saves in, which has to be on a disk that lasts. After the first start, set DATA_THERE=1, so that it won't start empty if that disk is missing. Back it up with `out/backup --from FOLDER --to NEW_FOLDER`, and never with cp.
- ADMIN_EMAIL and ADMIN_PASSWORD add an admin. Use an address that's yours, since its mail can reset the password. If no admin can sign in, a new address adds another.
- SMTP is the mail relay's HOST:PORT, and SMTP_LOGIN is user:password@HOST if it needs a login. MAIL_FROM is the sender's address, and SITE_URL is where a mail's links lead.
