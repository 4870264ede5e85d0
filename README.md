# Check Before You Cover

This is an apprentice's job sheet for wheelchair van repairs. New flooring and panels hide the bolts and wiring beneath them, so it holds back any step that would hide work that the mentor hasn't inspected.

A mentor lists a job's steps and says what each one covers. The apprentice sees what can go ahead, and marks steps done, with notes and photos. The mentor approves each one or sends it back for rework, and has ten minutes to undo an approval that was a mistake. An apprentice who finds a problem reports it, which holds that step and all that's over it until the mentor answers. Every job has a drawing of its layers, and a record to print. NOTES.md has the rules in full.

## A first job
You need Stet, and Node 22.15 or later. Start the server in this folder:

    ADMIN_EMAIL=you@example.com ADMIN_PASSWORD=a-long-password stet run --watch

Once it prints `Open http://127.0.0.1:8081`, open that address in an ordinary window for the mentor, and in a private window for the apprentice.

1. As the mentor, sign in with the email address and password above. That account is called Admin, and an admin is also a mentor.
2. As the apprentice, press **Create an account**. Enter `abe@example.com`, `Abe` and `another-long-password`, and press **Join**. No mail is sent, and the server prints the code under "Your code to join". Enter it, and press **Join** again.
3. As the mentor, press **New job**. Enter `New floor` for the job and `Sienna` for the van, choose Abe as the apprentice, and press **Start job**.
4. Enter `Bolts` under Step, and press **Add step**. Then enter `Floor`, press **Covers up**, pick **1. Bolts** from its list, and press **Add step**.
5. Abe now has Bolts under "Go ahead", and Floor is folded away under "Don't start yet". Press **Mark done** on Bolts. He's told "Nothing can go ahead until Admin has inspected your work."
6. As the mentor, press **Inspections**, where Bolts holds up one step. Press **Inspect**, and then **Approve**.
7. Floor moves to Abe's "Go ahead", so he's free to lay the floor.

The server saves all of this in the folder data/. A new job can also begin with another job's steps, or with a standard plan, which is an outline to edit and not a maker's instructions. Mentors can invite apprentices on the People screen, and admins give roles there. The server starts with no settings too, but then has no admin to make anyone a mentor.

## What's proved
`stet prove --thorough` proves these of the server. They hold for every change that's saved, even by code that's added later.

- **Nothing is covered before it's inspected.** No step is done or approved unless all that's beneath it, through every layer, is approved. If a step is reopened, whatever covers it is open too, and no other step is reopened with it.
- **Only the mentor approves.** The job's apprentice marks a step done, and its mentor approves it only after that. Nobody approves a step that they've ever marked done.
- **Only the mentor plans.** A step that's done or approved isn't reworded or removed, and no step covers itself or a later one. Only the mentor or an admin changes who is on the job.
- **A late approval is refused.** A decision on a step is saved only if it names the step's present version, and no version is used twice. An approval is also refused if it's from before someone else added or removed one of the step's photos.
- **A report holds the work.** No step is marked done or approved while it, or anything beneath it, has an unanswered report. Only an answer from the job's mentor lifts a report, and never one that they made.
- **An undo is the mentor's own, and prompt.** It comes less than ten minutes after their approval, and the step gets back the apprentice's name, time and note.
- **The record is true, and lasts.** It gains an entry for every decision, report, answer and handover, for each step that's edited or removed, and for a new van or title. Each entry says who really did what, and when. None is ever changed, and a job whose record shows any work or any report is never deleted.
- **Inspected work keeps its evidence.** A photo is never removed once its step has been approved or reopened with it, even if that approval is undone. Nor is a step that has ever been reopened.

These are proved of the calls and functions that the server has today, and a new call needs claims of its own.

- **The right request is accepted.** Marking, taking back, approving, undoing, reopening, reporting and answering are each refused only for the reasons that src/work_proofs.stet lists, such as the wrong person or an old version. For a report, that's once any photo has arrived.
- **The apprentice is told what can go ahead.** The steps that a job's sheet says can go ahead are exactly those that the apprentice can mark done.
- **The mentor's list is complete.** Their inspections have every step that's marked done and every unanswered report on their jobs, and none from anyone else's. The function that orders them puts first whatever holds up the most steps, and then whatever has waited longest.
- **A plan keeps its layers.** The functions that add and edit a step make it cover just what the mentor said. The one that removes a step makes whatever covered it cover what it covered.
- **A job is private.** It's opened only for its mentor, its apprentice or an admin, and so are its record and its photos. Anyone else gets the same refusal from each call that names it, whether or not it exists. That last part isn't proved of uploading or downloading a photo, or of copying steps into the job.

The proofs take the word of Stet's store and its sign-in, and don't cover rows that another release saved. They say nothing of a call that panics, which saves nothing. They know which version a request named, and not what the screen showed.

## What's only tested
**The whole page is only tested.** That includes what a workshop relies on most: it sends the version that it showed, it withholds Approve until the mentor has looked at redone work or changed photos, it doesn't save a step while Covers up has text that wasn't picked, and it doesn't mark work done without a note that's on the device. That decisions don't wait for photos is tested in Chromium at 8 Mbit/s, and no other browser has been tried.

**These parts of the server are only tested:**
- It hands the right jobs to the proved functions, and passes their answers on unchanged. That decides which jobs are on the first screen, and so which inspections and steps it shows.
- It saves the reason for rework that the mentor typed, and clears it on approval. It works out what to take off first, how many steps an approval frees, and when a job is finished.
- It can always find the apprentice's mark for an undo. It records nothing twice, puts a change's entries in order, and sends each with its author's present name.
- It refuses a late edit of a plan, copies steps, and lets a step or a photo be removed whenever the rules allow that. It limits a step's photos, and opens the right one for a report.
- It manages accounts, and its lists don't give away someone else's job by a count or an order.

Run the tests with `stet test`. Add `--scripts` to try the built server too, which needs Python 3 and Chromium. The tests have people act at once, lose replies, restart the server and call it as strangers, and they break each of the store's rules on purpose. They also compare the server with a plain model of the rules, which has no photos and never copies or deletes a job.

## Limits
- The app knows only what people tell it. It can't stop a floor from being laid, or know that a step covers something that the mentor didn't list.
- It can't see what's on the van, so "First take off" can be wrong. That leaves out a layer that was still in place when the apprentice marked the step done, or that he laid and hasn't marked done, and may name one that he has already taken off.
- A row can move under the apprentice's finger when an approval arrives, so his press can mark the wrong step done. He can take that back, but the record keeps both entries.
- It can't tell that two accounts are one person, and anyone may join. So a mentor who marks work done from a second account can approve it.
- Repeating an invitation can rename that person. Until it's accepted, any mentor can invite an apprentice's address again under another name.
- A report holds nothing until it reaches the server, which for one with a photo is when that has been uploaded. If its panel is closed before it's sent, its words are kept but the photo has to be chosen again.
- An undo's ten minutes go by the server's clock, so setting that back lengthens them.
- Photos are kept as they came, so one may tell the job's other readers where it was taken. They're sent whole, two at a time, so 12 of 3.5 MB take about 40 seconds to appear at 8 Mbit/s.
- Opening a record loads all of its reports' photos. Its Print button waits for them, but the browser's own Print leaves out any that haven't loaded.
- There's no quota. A job's apprentice can add 18 GB of photos for each attempt at its steps, or grow its record without end by marking a step done and taking it back, and each step's panel loads the whole record. They can also add 300 MB of photos with each 20 reports, and those are kept for good. Each photo that's added or removed also leaves a small row, until its step is removed.

## Putting it online
Stet's pages are experimental.

For a hosting service, run `stet release --verify --target x86_64-linux-gnu` and then `stet deploy docker`, which adds a Dockerfile and out/backup. Ship everything in out/, and give it these settings. `stet doc DEPLOY BACKUPS` has the rest.
- HOST=0.0.0.0 serves other machines, and PORT is 8080 by default. HOSTS lists the names that people call it by, separated by commas, such as notes.example.com or a router's nas.lan or nas.fritz.box. The server refuses any other, apart from an address or a local name such as localhost.
- STET_BEHIND_PROXY=https says that a proxy in front of it handles TLS. With no proxy, as on a local network, set it to `none`. Passwords and cookies then travel unencrypted.
- DATA is the folder that it saves in, which has to be on a disk that lasts. After the first start, set DATA_THERE=1, so that it won't start empty if that disk is missing. Back it up with `out/backup --from FOLDER --to NEW_FOLDER`, and never with cp.
- ADMIN_EMAIL and ADMIN_PASSWORD add an admin. Use an address that's yours, since its mail can reset the password. If no admin can sign in, a new address adds another.
- SMTP is the mail relay's HOST:PORT, and SMTP_LOGIN is user:password@HOST if it needs a login. MAIL_FROM is the sender's address, and SITE_URL is where a mail's links lead.

## The code
The server is in src/.
- Begin with sheet.stet, which has the steps and what may happen to them. Its parts are planning.stet, and reporting.stet, which has the hold. access.stet says who may see and do what.
- state.stet has the tables, and `State.rules`, which tests every change. The rules are in one file for each subject, such as work_rules.stet, and rules.stet says how to read them. Those about a request's version and a report's hold are never run, and are proved wherever `State.save_job` is called. So new code in state.stet could get round them, and so could code that set out to forge a `Seen`.
- Every change to a job's sheet, crew or details is saved through recording.stet, which adds its entries to the record. history.stet looks things up there, and record.stet sends it to the page.
- work_proofs.stet and privacy_proofs.stet have the claims about whole calls.
- workshop.tests has the tests' people, sample jobs and helpers. model.tests is the plain model, and first_job.tests plays the example above. The scripts in test/ share built_server.py.

The rules, the spec functions and the model restate the code on purpose, so keep them apart from it.

The page is in site/src/, and starts in app.stet. step_facts.stet has what it works out about a step, such as why that can't be removed, and last_look.stet decides whether a panel offers Approve. Draw any saved photo with photo_queue.stet's `QueuedPhoto`, or it can hold up decisions.

The page uses Stet's look, data tables, sortable list, zoomable picture, uploads, MultiSelect, drafts, dialogs, menus, tabs and toasts. Three parts that might have fitted were left. A report's photo is a plain file field and not in the queue of uploads, which sends each file as it's chosen, since it has to be saved with its words or not at all. The lists of steps aren't extra/data_table, since their order is the point and mustn't be sorted away. The drawing of layers scrolls and isn't in extra/zoomable, which would begin by shrinking a wide job until its labels couldn't be read.
