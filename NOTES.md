# Notes

## Open questions
None.

## Rules that must always hold
Who may see and do what:
- An **apprentice** sees only the jobs that they're on. They mark those jobs' steps as done, and report problems with them.
- A **mentor** starts jobs, and sees only those that they're on. On their own jobs they list the steps, approve them, undo their own approvals, ask for rework, answer reports and choose the apprentice.
- An **admin** is a mentor who also gives out roles, sees every job, and can change who is on one.
- Anyone may join, as an apprentice, and sees no job until a mentor puts them on one.

The work:
1. A step can't be marked done until everything beneath it is approved. That goes for every layer, and not just the nearest. So an approval isn't undone while anything over it is done or approved.
2. Only the job's mentor approves, and only work that has been marked done. No other mentor or admin does.
3. Nobody approves a step that they've ever marked done, in any attempt, even after a change of roles.
4. Only the job's apprentice marks a step as done. It goes back to open only if the job's apprentice takes it back, or its mentor reopens it. Only the mentor reopens approved work. An undo brings back the apprentice's own mark, and isn't a new one.
5. Reopening a step also reopens whatever covers it, through every layer, and nothing else.
6. An approval from a screen opened before the rework is refused. So is marking, taking back, reopening, removing or undoing the approval of a step that has changed since it was shown.
7. The apprentice is told to go ahead with exactly the steps that they could mark as done.
8. A mentor's inspections, with the unanswered reports among them, are ordered by how many steps each is holding up.
9. A step covers only steps that come before it, so no job can wait on itself.
10. Only the job's mentor changes its steps, and never one that's done or approved.
11. A job's record of who did what has every decision, report, answer and handover, says only what happened, and is never rewritten. Once it shows any work or any report, it's never deleted.
12. An approval makes final only photos that the mentor was shown or added. A photo is final once its attempt is approved or reopened, and is then never lost, even if that approval is undone.
13. A step that has ever been sent back, or reopened along with the work beneath it, is never removed.
14. A job's van or title never changes without its record saying so.
15. No step is marked done or approved while it, or anything beneath it, has an unanswered report.
16. Only the job's apprentice reports a problem. Only an answer from its present mentor lifts a report, and never from whoever made it.
17. An answer happens whole or not at all, and lifts only its own report. It's refused if that's already answered, or its step has changed since it was shown.
18. No report, photo of one or answer is ever changed or lost. Only the job's readers can open such a photo.
19. Only the job's present mentor undoes an approval, only one that they gave, and only within ten minutes of it, by the server's clock. At exactly ten minutes it's too late.
20. An undo is never shown or recorded as rework of that step.
21. A step is never saved while Covers up shows something that it won't cover.
22. Work is never marked done without the note that the apprentice has typed for it on that device.
23. A step's title never changes without the record giving the old and the new.

## Other rules
- A job has one mentor and at most one apprentice, who are different people.
- If a job's mentor is away, they or an admin hand it over. An admin can hand it to themselves, and its record then shows that.
- A step holds up everything over it, through any number of layers, and each of those counts once. Among equals, the longest wait is inspected first.
- A step's panel that was opened before redone work was marked done offers no approval until the mentor chooses to inspect the new attempt, even if it has kept up or been reloaded since. Nor does a panel for redone work whose address doesn't name the present attempt, as can happen after Forward. A panel says that the step was reworked after it was opened only if it saw that happen, and otherwise just gives the attempt. Her choice also counts as looking again at its photos. Lists have no Approve button, so they can stay open all day.
- The apprentice can take back a "done" until it's approved. If he marks it done again, a panel that stayed open stops the first Approve, and one that has been reloaded doesn't.
- A job has up to 100 steps. It's finished when it has some, all are approved and no report is unanswered. Reopening a step, undoing an approval or reporting a problem makes it unfinished again.
- Asking for rework takes a reason. The step shows it until it's approved or sent back for another, even if it's reopened meanwhile along with the work beneath it.
- The apprentice is told to take off a step over the rework only if that has been sent back or reopened since the step to be reworked was last marked done. They're named from the top down. An undo isn't a marking.
- While a reopened step is open, the mentor is told why it can't be removed, and that it can be reworded if the work is no longer wanted. It's then done and approved like any other. They may still change what any open step covers. A step that was only marked done and taken back can be removed.
- If a step is removed, whatever covered it now covers what it covered, so the work beneath stays protected.
- A job can be deleted, with its record, only if none of its steps has ever been marked done and it has never had a report. Any other is kept for good, even if all of its work has been reopened, so one that's abandoned stays on its mentor's first screen.
- A step that's added goes last, and can be moved anywhere that keeps it after what it covers. Steps can be copied only into a job that has none.
- While Covers up holds text that wasn't picked, other than spaces, Add step and Save keep all that was entered, and say there to pick a step or clear the text. Enter picks a match.
- A note, a reason, a report's words, an answer, or an edit of a step or a job that hasn't been sent is kept on the device, for that account, until it's sent, canceled or discarded. Closing its panel or dialog doesn't lose it. If what a step covers has changed under an unsent edit, Keep mine saves the edit's covers, even if that drops a repair.
- If the device has the apprentice's unsent note for that attempt, other than spaces, Mark done in a list opens the step's panel and marks nothing. Otherwise it takes one press. A panel marks nothing while it lists a note from another tab, until he continues with that note or discards it.
- Saving a step as it already is changes nothing, so it isn't recorded and puts no screen out of date.
- The apprentice's steps are listed with rework first, and then by how many steps are waiting on each.
- The record has what was done, taken back, approved, undone, reopened, reported, answered, replanned, removed and handed over, under the names that people had then. If whoever did it has changed their name since, it gives the new one too. It leaves out adding and moving steps, edits of the job's notes, and steps' photos.
- A job's van and title can be corrected at any time. Each that changes gets its own entry, with who, when, the old words and the new. Those entries aren't work, so they don't stop a job from being deleted.
- An entry for a change of plan names the steps that it no longer covers directly, and those that it newly covers, by their titles at the time. That includes a change that comes of removing a step. If the title changed, the same entry gives the old one and the new. Entries that were saved without those stay as they are.
- Two people may have the same name, and the record can't tell them apart while they do. Apprentices aren't shown email addresses.
- An apprentice who takes over a job can take back what the last one marked done.
- A mentor who once marked a step done can still ask for rework on it, and approve other steps. To have that one approved, the job is handed to another mentor.
- Any mentor can disable or enable any apprentice, and withdraw or repeat any apprentice's invitation. Withdrawing one takes them off their jobs, with no entry in the record.
- A mentor who is made an apprentice loses the jobs that they mentored, which an admin then hands over.
- An approval is refused if anyone else has added or removed one of the step's photos since the mentor opened its panel, even if they then undid that, or the panel has kept up or been reloaded. The panel says so, and keeps the note, and the mentor can choose to look again and then approve. A change of photos affects nothing else: not the attempt, the order of inspections, marking done, taking back or asking for rework.
- A photo counts as shown once the panel lists it, even if it hasn't loaded.
- The mentor and the apprentice can each add photos to a step until it's approved: up to 12 for each attempt, of 15 MB each. Add photos is offered only once the work beneath is approved. Whoever added one can remove it until that attempt is approved or reopened. A removed step's photos go with it.
- Over plain HTTP at 8 Mbit/s, a decision or a report with no upload is saved within three seconds, however many photos are loading. Photos appear in order, two at a time and in one tab at a time, and one that's opened goes first. The record's Print button waits for its photos.
- Photos are kept as they came, with any location in them, for the job's readers.
- Only a job's steps, its unanswered reports and each attempt's photos are limited. There's no quota on what a crew stores.

Undoing an approval:
- The step's panel offers it until the ten minutes are up, and it takes no reason. Each new approval has its own ten minutes. A late one is told that rework can still be asked for.
- It's refused while anything over the step is done or approved, and the panel says why. It works again, within its ten minutes, once that's taken back or reopened.
- The step is then waiting for inspection, in the same attempt, with the name, time and note from when it was last marked done. It has waited since that time. An earlier reason for rework is only in its history. No other step changes, and the apprentice gets no notice.
- The record keeps the approval, and gains an entry with who undid it, when, and the step's title.
- The photos that the step had stay final, and still count toward the 12. Others can be added, and removed until the next approval. If the step is then taken back, it can be removed only if it has no final photo, and Edit steps says so.
- A report doesn't stop an undo, which marks nothing done. The step is then held like any other that's waiting.
- A mentor who hands a job over and gets it back can still undo their own approval, within its ten minutes.

Reports:
- A report can be made on any step, at any stage, even on a finished job. It has words, which aren't blank and have up to 2,000 characters, and may have one picture of up to 15 MB, which isn't one of the step's photos. A step may have several, and a job up to 20 unanswered. They're numbered from 1 on each job.
- Until it's answered, a report holds its step and everything over it, as the plan stands. So a step that's edited to cover the reported one is held, and one that's edited not to is free. An open step that's held isn't offered to go ahead, or counted in "frees N steps". Work that's done and held stays in the mentor's list, and says why she can't approve it.
- A report changes no step. So it's accepted even if its step has changed since it was shown, and it puts no screen out of date for taking back, asking for rework or editing the plan. None of those answers it.
- A report holds up each step that it holds and that isn't approved, counting its own. It has waited since it was made. In the list of jobs, one with an unanswered report is "To inspect".
- Every answer has a reason, which is limited like a report's words. **Go ahead** leaves the steps as they are. **Rework** is for a step that's done or approved, and sends it back with that reason. **Repair first** is for an open step, on a job with fewer than 100. It adds an ordinary step directly before the reported one, which then covers it too. The new step covers nothing, and its instructions may be blank, like any step's.
- An answer's entry in the record comes before those for its rework or its change of plan.
- A step with an unanswered report can't be removed, which is said only under Edit steps. Once it's removed, its reports, their photos and their answers stay in the record.
- Reports outlast a handover, and aren't copied with steps. If the mentor made one, as an apprentice, the job is handed to another mentor to answer it.
