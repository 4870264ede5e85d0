# Reviews

## 2027-01-09, at a842ef8
One small bug, in a message. I found no lost data, no panic, and no way to cover unapproved work or to reach someone else's job.

Below, Mia is the mentor and Abe the apprentice. The steps are Bolts, Floor (which covers Bolts), Labels and Mirrors.

### What I tried
- **The built server:** strangers asking for photos, uploading and copying steps. 120 races between an undo and a covering step, two undos and a rework, or an approval and a take-back. Uploads and reports sent at once, past their limits. An undo repeated after a new approval and a kill. Blank, odd and longest text, a photo at the limit and one byte over, and an SVG called a PNG. Jobs saved by the builds at bab7eb1 and a9f2a84, whose approvals this one then undid.
- **The page, in scenes:** lost, late and repeated requests, some at the end of the ten minutes. Panels left open, hidden, offline or reloaded. Unsent text through a sign-out and a change of plan. An upload overtaken by an approval, invitations to addresses that are taken, and random presses by two people.
- **The page, in Chromium:** double presses at a phone's size, and printing a record of nine pages with photos.
- **Size:** each screen that I opened of the largest job took under 2 seconds. With 2,000 unfinished jobs, the first screen's query took 1.6.

### Bugs
**1. An undo can still be announced as rework.** Nothing is saved wrongly, and one more press gets past it.
- **Input:** Abe marks Labels done. At her desk, Mia opens it from the job sheet and sends it back. He marks it done again, and she approves it on her phone. Only then does she open its panel at her desk, with the browser's Forward button. Opening `/jobs/ID?step=3` in a new tab does the same. The panel says Approved, Attempt 2, with no warning. She undoes the approval on her phone.
- **Right answer:** the desk shows Labels waiting for inspection, and doesn't say that it has been reworked since. The undo is all that has happened since the panel opened, and rule 20 in NOTES.md says that an undo is never shown as rework.
- **What it did:** when the undo arrived, the panel said "This step was reworked after you opened it, so you can't approve it from here until you've looked again", and offered "Inspect attempt 2".

### For the owner to decide
I saw each of these, and each could be what's wanted. Most are named in README.md or NOTES.md.
1. **A wrong approval can't be undone once Abe has acted on it.** If he marks Floor done first, Mia's only way back is rework, which puts both Bolts and Floor at attempt 2. That's what the ticket set out to avoid. It's the first open question in NOTES.md.
2. **Abe gets no notice of an undo.** Floor leaves his Go ahead list for the folded "Don't start yet", and Bolts is back under "Leave uncovered". Nothing there says why, though he may be laying the floor.
3. **Photos stay final after an undo, and still count toward the 12.** With 12 on Bolts, Abe can then neither remove one nor add one, until Mia asks for rework. See the second open question in NOTES.md.
4. **A reload forgets that work was taken back and done again.** Mia opens Bolts, with the note "45 Nm". Abe takes it back, and marks it done with "Swapped two bolts". If her panel stayed open, her first Approve is stopped. If it was reloaded, it shows the new note, and approves with no warning. Rework that she asked for, and a change of photos, are both meant to outlast a reload.
5. **The printed record doesn't say that a step was renamed.** Mia sends Bolts back as loose and rewords it to "Labels", and it's done and approved. The record says "changed the plan for “Labels”" and "approved “Labels”". So Bolts seems never to have been put right, and the real Labels, which is still open, seems approved.
6. **A report can lose its photo with no warning.** Abe types "See photo", chooses one, and closes the panel. When he opens it, the words are back and the photo isn't, and nothing points that out. The report is sent without it, and can't be edited.
7. **A mentor can approve her own work, in Abe's name.** Mia joins again, calls that account "abe", puts it on the job and marks Bolts done. The record has a handover to "abe", and then "abe marked “Bolts” done".
8. **The panel for answering a report can still say "can't be removed" above the report.** If the step is open after being sent back, it says "This step has been reopened, so it can't be removed". The ticket moved only the like sentence about reports.
9. **Floor's panel has no Add photos until Bolts is approved,** for Abe or for Mia. NOTES.md says that they can add photos to a step until it's approved, and the server accepts one. Either the page or that line should change.
10. **A mentor can enable an apprentice whom an admin has disabled,** and disable another mentor's apprentice.
11. **Setting the server's clock back reopens the time for an undo.** With it set back an hour, an approval from 30 minutes before was undone.

## 2027-01-09, a second look, at 8ce5638
Two bugs, both on the page. The first lets unapproved work be covered. I found no panic, no loss of saved data, and no way to reach someone else's job. The code is as it was for the review above, whose findings still stand.

### What I tried
- **Planning, in Chromium:** the Covers up field by keyboard, mouse and touch, and with 99 earlier steps. Dragging steps, once while another was removed. Two people changing a job's crew at once, and a drawing with 2,500 lines.
- **The rest of the page, in Chromium:** photos over a slow link, or failing to load. Double clicks at a desk, rows that move under a press, and nine tabs at once. A shared tablet, an apprentice taken off a job while writing a report, and two reports on one step. Report photos that were empty, too large or HEIC, searching and sorting the jobs, and odd addresses.
- **In scenes:** old drafts against a changed plan, uploads that fail after their panel is closed, withdrawn invitations, a full or failing disk, a power cut, and opening photos 13 days later.
- **The built server:** a journal cut short or with a bit changed, photos cut short or missing, and a second server on the same data. Each was refused, with the reason in the log. A call from another site was refused too, and removing copies of a final photo left it whole.
- **Not tried:** backing up and restoring, since this toolchain doesn't make out/backup.

### Bugs
**1. A step is saved as covering nothing, though Covers up says "Bolts".** The apprentice is then told to go ahead, over work that nobody has inspected.
- **Input:** a job has one step, Bolts. Under Edit steps, Mia types "Floor" in Step and "Bolts" in Covers up. She doesn't pick from the list that drops down, and presses Add step, by mouse, by touch, or by Tab and Enter. Once she has left the field it still says "Bolts", above "This step is held back until you've approved those."
- **Right answer:** Floor covers Bolts, or else the form stops and asks her to pick a step. SPEC.md has the mentor say what each step covers, and she has. Every hold depends on this field.
- **What it did:** it added Floor, covering nothing, with no message. Abe could go ahead with it, and marked it done while Bolts was still open. "Bolts" stayed in the field, so the next step's form looks filled in too. The same happens with Save in the Edit step dialog. Enter does pick a step that matches, but it saves with no cover if none does, as with "Bolts, Wiring" or the name of a later step.

**2. On a slow link, Approve and Send report wait for the step's photos to download.** With the largest photos, the approval fails.
- **Input:** the server is reached over plain HTTP, as README.md allows on a local network, through a link that I limited to 8 Mbit/s. Bolts is done, and has 12 photos of 3.5 MB, about a phone's size. Mia opens its panel, and presses Approve two seconds later. I didn't try a proxy with HTTP/2.
- **Right answer:** it's saved at once, as it is on the same link with four photos, in 0.1 seconds. NOTES.md allows 12, of 15 MB each.
- **What it did:** the approval took 41 seconds, and after 30 the page said "The server isn't answering". With five photos it took 16. A report from Abe's panel, with no photo of its own, took 39 seconds, and held nothing until then. With 12 photos of 15 MB, the page said after three minutes "That didn't get through, and wasn't saved", and Bolts wasn't approved.

### For the owner to decide
I saw each of these, and each could be what's wanted.
1. **Mia can approve photos that never appeared.** If one fails to load, the panel shows a broken tile, with no words, and Approve still works. Rule 12 says that an approval makes final only photos that she was shown.
2. **An old draft can drop a repair's hold.** Mia adds a cover to Carpet, and closes the dialog unsaved. She then answers a report on Carpet with Repair first. Her next Save of Carpet says "Covers: This changed while you were editing", but not how. After Keep mine, Carpet no longer waits for the repair.
3. **Mark done in a list leaves out the note that Abe typed.** He writes "One bolt is stripped" in the panel, closes it, and presses the row's Mark done. Mia gets the work with no note. His page then says that the text wasn't saved, but not which step it was for.
4. **An approval can put the covering step under Abe's finger.** He's about to press Mark done on Labels when Mia approves Bolts. Floor takes that row, and his press marks Floor done, even in the instant that it appears. He can take it back, but the record keeps both entries.
5. **Any mentor can take an invited apprentice off someone else's job,** by withdrawing the invitation. The job then names "Someone who has left", its record says nothing, and inviting them again doesn't put them back. Inviting the same address before it's accepted also lets any mentor rename them.
