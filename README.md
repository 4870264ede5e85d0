# Check Before You Cover

An apprentice's job sheet for wheelchair van repairs. New flooring and panels hide the bolts and wiring beneath them, so it holds back any step that would hide work that the mentor hasn't inspected.

A mentor lists a job's steps and says what each one covers. The apprentice sees what can go ahead, and marks steps done, with notes and photos. The mentor's inspections are ordered by how many steps each is holding up, and they approve each one or send it back. Every job has a drawing of its layers, and a record to print. NOTES.md has the rules, and the questions that the brief leaves open.

## Starting it
    ADMIN_EMAIL=you@example.com ADMIN_PASSWORD=a-long-password stet run --watch

That needs Node 22.15 or later. Open http://127.0.0.1:8081 and sign in as the admin, who is also a mentor. Invite an apprentice on the People screen, or have them create an account. `stet run` prints the mail that it would send. Then start a job, and pick one of the standard plans to see how it works. Those plans are outlines to edit, and not a maker's instructions.

The server also starts with no settings, but then has no admin to make anyone a mentor. Mentors can invite and disable apprentices. Admins give roles, and can demote or disable each other. Photos are kept as they came, so one may tell the job's other readers where it was taken.

## What's proved
`stet prove` shows these for every mutation, including any that's added later:
- No step is done or approved unless all that's beneath it, through every layer, is approved. So if a step is reopened, whatever covers it is open too.
- Only the job's mentor approves, only work that's marked done, and never work that they marked done themselves. Only they reopen approved work.
- Only the job's apprentice marks a step done.
- Only the job's mentor changes its steps, and one that's done or approved isn't reworded or removed. Only they or an admin change who is on the job.
- No step covers itself or a later one.
- A step that changes gets a version that it has never had. `approve` refuses any version but the current one, so an approval of the work as it was before a rework is refused.

It shows these of the functions that decide them. That the server calls those with the right job and step, and that the page shows their answers, is only tested.
- Reopening a step changes no step but that one and those over it.
- A step is called ready just when it could be marked done.
- A job's inspections are just its steps that are marked done. They're ordered by how many steps lie over each, and then by the wait.
- If a step is removed, whatever covered it then covers what it covered.
- A saved job is opened only for its mentor, its apprentice or an admin, and so are its record and its photos.

## What's only tested
- These are checked on every change, but not proved: that each decision adds to the record, that the record is never rewritten, and that only the crew change a step's photos, until it's approved.
- Everything on the page is only tested, including that it sends the version that it showed. So are what the record's entries say, copying steps, the drawing, "frees N steps", and accounts.
- The tests have people act at once, lose replies, restart the server and call it as strangers. They also compare it with a plain model of the brief, in src/model.tests. Run them with `stet test`, and add `--scripts` to try the built server, which needs Python 3.

The app knows only what people tell it. It can't stop a floor from being laid, or know that a step covers something that the mentor didn't list.

## The code
Begin with src/sheet.stet, which has the steps and what may happen to them. src/rules.stet says how a saved job may change, and src/access.stet says who may see and do what. The page is in site/, and starts in site/src/app.stet.

The page uses Stet's look, data tables, sortable list, zoomable picture, uploads, MultiSelect, dialogs, menus, tabs and toasts. Two parts that might have fitted were left. The lists of steps aren't extra/data_table, since their order is the point and mustn't be sorted away. The drawing of layers scrolls and isn't in extra/zoomable, which would begin by shrinking a wide job until its labels couldn't be read.

## Putting it online
Stet's pages are experimental.

For a hosting service, run `stet release --verify --target x86_64-linux-gnu` and then `stet deploy docker`, which adds a Dockerfile and out/backup. Ship everything in out/, and give it these settings. `stet doc DEPLOY BACKUPS` has the rest.
- HOST=0.0.0.0 serves other machines, and PORT is 8080 by default. HOSTS lists the names that people call it by, separated by commas, such as notes.example.com or a router's nas.lan or nas.fritz.box. The server refuses any other, apart from an address or a local name such as localhost.
- STET_BEHIND_PROXY=https says that a proxy in front of it handles TLS. With no proxy, as on a local network, set it to `none`. Passwords and cookies then travel unencrypted.
- DATA is the folder that it saves in, which has to be on a disk that lasts. After the first start, set DATA_THERE=1, so that it won't start empty if that disk is missing. Back it up with `out/backup --from FOLDER --to NEW_FOLDER`, and never with cp.
- ADMIN_EMAIL and ADMIN_PASSWORD add an admin. Use an address that's yours, since its mail can reset the password. If no admin can sign in, a new address adds another.
- SMTP is the mail relay's HOST:PORT, and SMTP_LOGIN is user:password@HOST if it needs a login. MAIL_FROM is the sender's address, and SITE_URL is where a mail's links lead.
