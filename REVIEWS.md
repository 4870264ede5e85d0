# Reviews

## 2027-01-09, at a842ef8
One small bug, in a message. I found no lost data, no panic, and no way to cover unapproved work or to reach someone else's job.

Below, Mia is the mentor and Abe the apprentice. The steps are Bolts, Floor (which covers Bolts), Labels and Mirrors.

### What I tried
- **The built server:** strangers asking for photos, uploading and copying steps. 120 races between an undo and a covering step, two undos and a rework, or an approval and a take-back. Uploads and reports sent at once, past their limits. An undo repeated after a new approval and a kill. Blank, odd and longest text, a photo at the limit and one byte over, and an SVG called a PNG. Jobs saved by the builds at bab7eb1 and a9f2a84, whose approvals this one then undid.
- **The page, in scenes:** lost, late and repeated requests, some at the end of the ten minutes. Panels left open, hidden, offline or reloaded. Unsent text through a sign-out and a change of plan. An upload overtaken by an approval, invitations to addresses that are taken, and random presses by two people.
- **The page, in Chromium:** double presses at a phone's size, and printing a record of nine pages with photos.
- **Size:** each screen that I opened of the largest job took under 2 seconds. With 2,000 unfinished jobs, the first screen's query took 1.6.

### Bugs
**1. An undo can still be announced as rework.** Nothing is saved wrongly, and one more press gets past it.
- **Input:** Abe marks Labels done. At her desk, Mia opens it from the job sheet and sends it back. He marks it done again, and she approves it on her phone. Only then does she open its panel at her desk, with the browser's Forward button. Opening `/jobs/ID?step=3` in a new tab does the same. The panel says Approved, Attempt 2, with no warning. She undoes the approval on her phone.
- **Right answer:** the desk shows Labels waiting for inspection, and doesn't say that it has been reworked since. The undo is all that has happened since the panel opened, and rule 20 in NOTES.md says that an undo is never shown as rework.
- **What it did:** when the undo arrived, the panel said "This step was reworked after you opened it, so you can't approve it from here until you've looked again", and offered "Inspect attempt 2".

### For the owner to decide
I saw each of these, and each could be what's wanted. Most are named in README.md or NOTES.md.
1. **A wrong approval can't be undone once Abe has acted on it.** If he marks Floor done first, Mia's only way back is rework, which puts both Bolts and Floor at attempt 2. That's what the ticket set out to avoid. It's the first open question in NOTES.md.
2. **Abe gets no notice of an undo.** Floor leaves his Go ahead list for the folded "Don't start yet", and Bolts is back under "Leave uncovered". Nothing there says why, though he may be laying the floor.
3. **Photos stay final after an undo, and still count toward the 12.** With 12 on Bolts, Abe can then neither remove one nor add one, until Mia asks for rework. See the second open question in NOTES.md.
4. **A reload forgets that work was taken back and done again.** Mia opens Bolts, with the note "45 Nm". Abe takes it back, and marks it done with "Swapped two bolts". If her panel stayed open, her first Approve is stopped. If it was reloaded, it shows the new note, and approves with no warning. Rework that she asked for, and a change of photos, are both meant to outlast a reload.
5. **The printed record doesn't say that a step was renamed.** Mia sends Bolts back as loose and rewords it to "Labels", and it's done and approved. The record says "changed the plan for “Labels”" and "approved “Labels”". So Bolts seems never to have been put right, and the real Labels, which is still open, seems approved.
6. **A report can lose its photo with no warning.** Abe types "See photo", chooses one, and closes the panel. When he opens it, the words are back and the photo isn't, and nothing points that out. The report is sent without it, and can't be edited.
7. **A mentor can approve her own work, in Abe's name.** Mia joins again, calls that account "abe", puts it on the job and marks Bolts done. The record has a handover to "abe", and then "abe marked “Bolts” done".
8. **The panel for answering a report can still say "can't be removed" above the report.** If the step is open after being sent back, it says "This step has been reopened, so it can't be removed". The ticket moved only the like sentence about reports.
9. **Floor's panel has no Add photos until Bolts is approved,** for Abe or for Mia. NOTES.md says that they can add photos to a step until it's approved, and the server accepts one. Either the page or that line should change.
10. **A mentor can enable an apprentice whom an admin has disabled,** and disable another mentor's apprentice.
11. **Setting the server's clock back reopens the time for an undo.** With it set back an hour, an approval from 30 minutes before was undone.
