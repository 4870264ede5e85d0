# Check Before You Cover

An apprentice's job sheet for wheelchair van repairs. New flooring and panels hide the bolts and wiring beneath them, so it holds back any step that would hide work that the mentor hasn't inspected.

A mentor lists a job's steps and says what each one covers. The apprentice sees what can go ahead, and marks steps done, with notes and photos. The mentor's inspections are ordered by how many steps each is holding up, and they approve each one or send it back. An approval given by mistake can be undone for ten minutes, unless the work has been covered. If the apprentice finds a problem, they report it, which holds that step and all that's over it until the mentor answers: go ahead, rework, or repair first. Every job has a drawing of its layers, and a record to print. NOTES.md has the rules.

## Starting it
    ADMIN_EMAIL=you@example.com ADMIN_PASSWORD=a-long-password stet run --watch

That needs Node 22.15 or later. Open http://127.0.0.1:8081 and sign in as the admin, who is also a mentor. Invite an apprentice on the People screen, or have them create an account. `stet run` prints the mail that it would send. Then start a job, and pick one of the standard plans to see how it works. Those plans are outlines to edit, and not a maker's instructions.

The server also starts with no settings, but then has no admin to make anyone a mentor. Mentors can invite and disable apprentices. Admins give roles, and can demote or disable each other. Photos are kept as they came, so one may tell the job's other readers where it was taken.

## What's proved
`stet prove` shows these for every mutation, including any that's added later. Most are in `State.rules`, which also checks them as each change is saved.
- No step is done or approved unless all that's beneath it, through every layer, is approved. So if a step is reopened, whatever covers it is open too.
- Only the job's mentor approves, only work that's marked done, and never a step that they've ever marked done themselves, in any attempt. Only the job's apprentice marks a step done. Each mark has their name and the true time.
- Only the job's mentor undoes an approval, only one that they gave, and only less than ten minutes after it. The step gets back the name, time and note of the record's last entry for marking it done. It keeps its attempt and gains no reason for rework, and the entry says that the approval was undone.
- Only the job's mentor or its apprentice turns a done step back to open, and only the mentor an approved one. The mentor's rework starts a new attempt, and nothing else does. Its reason stays on the step until that's approved or given another.
- A step is marked, taken back, approved, reopened or removed, or its approval undone, only if the caller sent its current version, and a step that changes gets a version that it has never had. So an approval of the work as it was before a rework is refused. The only other steps that may be reopened with it are those over it.
- Only the job's mentor changes its steps, and one that's done or approved isn't reworded or removed. One that's past its first attempt is never removed. Only its mentor or an admin changes who is on the job.
- No step covers itself or a later one.
- Each decision, change of plan and removal of a step adds an entry to the record that names that step and what happened to it, and each handover adds one that names the new crew. An entry for a change of plan has the titles of the steps that it stopped covering and of those that it began to, and no others. Each change of a job's van or title adds one with the old words and the new. A new entry goes last, and has the person, the time and something that they did in that change. No entry is changed, or removed while its job is kept. One that says a step was done, taken back, approved or reopened, or that an approval was undone, is never removed at all.
- Only the crew add a step's photos, in their own names, until it's approved. A photo is never replaced. It's removed only by whoever added it, during that attempt, or else along with its step or its job. A photo is never removed at all once its attempt has been approved or reopened, even if that approval is undone.
- Each photo that's added or removed is counted against whoever did it, for as long as its step is kept. A step is approved only if the mentor sent the present count of other people's changes to its photos. So an approval from before such a change is refused.
- No step is marked done or approved while it, or anything beneath it, has an unanswered report. An undo doesn't count as marking it. A step that has one isn't removed, and a job has at most 20.
- Only the job's apprentice makes a report, in their own name and at the true time, and it's never edited. It's lifted only by the job's mentor, who didn't make it and who sent the current version of its step. No change lifts more than one.
- Each report adds an entry with its number, its step's title and its words, and a photo if it has one. Lifting it adds an answer's entry, ahead of any others. If that says Go ahead, the steps are as they were. If it says Rework, the step was done or approved and is now sent back with that reason. If it says Repair first, the step now covers a new one, directly before it, which has the mentor's title and instructions and covers nothing. Those entries, with their photos, are never changed or removed, so their job is never deleted.
- Only mentors and admins set someone else's name.

It shows these of today's queries and mutations. One that's added later needs claims of its own.
- Marking, taking back, approving and reopening are accepted just when the right person sends the current version of a step that's at the right stage, and the step then has its new stage. Marking and approving also need a step that no report holds. So the apprentice can mark exactly the steps that their sheet calls ready. An approval also needs that count of changes to the photos, and a mentor who has never marked the step done.
- An undo is accepted just when the job's mentor sends the current version of a step that they approved less than ten minutes ago, and all that covers it is open. The step is then waiting for inspection.
- Once its photo has arrived, a report is accepted just when the job's apprentice names one of its steps, any photo is a picture, and fewer than 20 are unanswered. It's saved with their words and their photo, and changes no step.
- An answer is accepted just when the job's mentor sends the current version of a step, the number of someone else's unanswered report on it, and an answer that fits: Rework if the step is done or approved, and Repair first if it's open and the job has fewer than 100 steps. That report is then lifted, and the record has the answer as it was sent.
- A mentor's inspections have every step that's marked done and every unanswered report on their jobs, and none from anyone else's. A job's sheet shows each step with its own plan, stage and version.
- Someone who isn't on a job, and isn't an admin, gets one fixed refusal from each call that names it, whether or not it exists. The exceptions are adding and downloading a step's photo, and the code that receives and sends a report's, which are only tested.

It shows these of the functions that decide them. That the server calls those with the right jobs, and sends their answers on unchanged, is only tested.
- A job's waiting steps are each listed once, under that job. So are its unanswered reports. They're in one order: by how many steps lie over the work, or how many unapproved steps the report holds, and then by when each was marked done or reported.
- A step that's added or edited covers just what the mentor said. If a step is removed, whatever covered it then covers what it covered. After a repair is added, the reported step still covers all that it did, and no other has changed.
- A saved job is opened only for its mentor, its apprentice or an admin, and so are its record and its photos. The list of someone's jobs has all that they may see, and no others.

### Where the proofs stop
- They take the word of Stet's store and its sign-in, and say nothing of a call that panics, which saves nothing. The store's rules are about changes, so they don't test rows that another release saved.
- They know which version and which count of changes to the photos were sent, and not what the screen showed. No code may call `Seen.of`, so a mutation can't slip into using the saved version for the caller's. Code that set out to forge one, as by decoding JSON, isn't ruled out.
- The proofs about what was sent are required by `State.save_job`. Only src/state.stet can write a job any other way.

## What's only tested
- Everything on the page is only tested, including that it sends the version that it showed, that a panel which was opened before the work was redone withholds Approve, that the count which it sends goes with the photos that the mentor chose to look at, that each held step names its reports, that Undo approval is offered for just its ten minutes and never looks like rework, and that unsent text is kept. src/open_panel.tests leaves a panel open through generated runs of rework, changes of photos, handovers and reloads.
- So are the order of one change's entries after the first, that none comes twice, and how the record is sent, with each author's present name. So are refusing a late edit of a step's plan, that an open step which was never reopened and has no final photo can be removed, that a photo added after an undo can be removed, copying steps, the limit on photos, the drawing, "frees N steps", when a job is finished, which photo a report's address opens, and accounts.
- That the lists don't give away someone else's job, by a count or an order, is tested by playing a scene twice with different secrets.
- The tests have people act at once, lose replies, restart the server and call it as strangers. src/state.tests breaks each of the store's rules on purpose. The rules about the hold and about what was sent are proved, and never run. src/days.tests compares the server with a plain model of the brief, on three jobs whose plans, details, crews and people's roles change in the middle of the work, and on which approvals are undone and problems are reported and answered. The model has no photos, and never copies or deletes a job.

Run the tests with `stet test`, and add `--scripts` to try the built server, which needs Python 3.

## Limits
- The app knows only what people tell it. It can't stop a floor from being laid, or know that a step covers something that the mentor didn't list.
- It can't tell that two accounts are one person, and anyone may join. So a mentor who marks work done from a second account can approve it.
- A report holds nothing until it reaches the server, which for one with a photo is when that has been uploaded. If its panel is closed before it's sent, its words are kept but the photo has to be chosen again.
- An undo's ten minutes go by the server's clock, so setting that back lengthens them.
- There's no quota. A job's apprentice can add 18 GB of photos for each attempt at its steps, or grow its record without end by marking a step done and taking it back, and each step's panel loads the whole record. They can also add 300 MB of photos with each 20 reports, and those are kept for good. Each photo that's added or removed also leaves a small row, until its step is removed.

## The code
Begin with src/sheet.stet, which has the steps and what may happen to them, and its part src/reporting.stet, which has the hold. src/rules.stet says how a saved job may change, src/record_rules.stet what its record has to say, and src/access.stet who may see and do what. src/work_proofs.stet and src/privacy_proofs.stet have the claims about whole calls. The page is in site/, and starts in site/src/app.stet.

The page uses Stet's look, data tables, sortable list, zoomable picture, uploads, MultiSelect, drafts, dialogs, menus, tabs and toasts. Three parts that might have fitted were left. A report's photo is a plain file field and not in the queue of uploads, which sends each file as it's chosen, since it has to be saved with its words or not at all. The lists of steps aren't extra/data_table, since their order is the point and mustn't be sorted away. The drawing of layers scrolls and isn't in extra/zoomable, which would begin by shrinking a wide job until its labels couldn't be read.

## Putting it online
Stet's pages are experimental.

For a hosting service, run `stet release --verify --target x86_64-linux-gnu` and then `stet deploy docker`, which adds a Dockerfile and out/backup. Ship everything in out/, and give it these settings. `stet doc DEPLOY BACKUPS` has the rest.
- HOST=0.0.0.0 serves other machines, and PORT is 8080 by default. HOSTS lists the names that people call it by, separated by commas, such as notes.example.com or a router's nas.lan or nas.fritz.box. The server refuses any other, apart from an address or a local name such as localhost.
- STET_BEHIND_PROXY=https says that a proxy in front of it handles TLS. With no proxy, as on a local network, set it to `none`. Passwords and cookies then travel unencrypted.
- DATA is the folder that it saves in, which has to be on a disk that lasts. After the first start, set DATA_THERE=1, so that it won't start empty if that disk is missing. Back it up with `out/backup --from FOLDER --to NEW_FOLDER`, and never with cp.
- ADMIN_EMAIL and ADMIN_PASSWORD add an admin. Use an address that's yours, since its mail can reset the password. If no admin can sign in, a new address adds another.
- SMTP is the mail relay's HOST:PORT, and SMTP_LOGIN is user:password@HOST if it needs a login. MAIL_FROM is the sender's address, and SITE_URL is where a mail's links lead.
