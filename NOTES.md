# Notes

## Open questions
None.

## Rules that must always hold
Who may see and do what:
- An **apprentice** sees only the jobs that they're on. They mark those jobs' steps as done, and report problems with them.
- A **mentor** starts jobs, and sees only those that they're on. On their own jobs they list the steps, approve them, undo their own approvals, ask for rework, answer reports and choose who is on the job.
- An **admin** is a mentor who also gives out roles, sees every job, and can change who is on one.
- Anyone may join, as an apprentice, and sees no job until a mentor puts them on one.
- A job's record and its photos, including those of its reports, are seen only by those who can see the job.

The work:
1. A step can't be marked done until everything beneath it is approved, through every layer. So an approval isn't undone while anything over it is done or approved.
2. Only the job's mentor approves, and only work that has been marked done. Nobody approves a step that they've ever marked done, in any attempt, even after a change of roles.
3. Only the job's apprentice marks a step as done. It goes back to open only if the job's apprentice takes it back before it's approved, or its mentor reopens it.
4. Reopening a step also reopens whatever covers it, through every layer, and nothing else. Each step that's reopened starts a new attempt, and no other does.
5. An approval from a screen opened before the rework is refused. So is marking, taking back, reopening, removing, undoing the approval of, or answering a report on a step that has changed since it was shown.
6. Only the job's present mentor undoes an approval, only one that they gave, and only less than ten minutes after it, by the server's clock. An undo brings back the apprentice's own mark, and is never shown or recorded as rework or as new work.
7. The apprentice is told to go ahead with exactly the steps that they could mark as done.
8. A mentor's inspections, with the unanswered reports among them, are ordered by how many steps each is holding up.
9. Work is never marked done without the note that the apprentice has typed for it on that device.

The plan:

10. Only the job's mentor changes its steps, and never one that's done or approved.
11. A step covers only steps that come before it, so no job can wait on itself. It's never saved while Covers up shows something that it won't cover.
12. A step is never removed if it has ever been sent back or reopened along with the work beneath it, if it has a final photo, or while it has an unanswered report. Any other open step can be.

Photos and reports:

13. A step's photo becomes final when the step is next approved or reopened, and is then never lost, even if that approval is undone. An approval makes final only photos that the mentor was shown or added.
14. No step is marked done or approved while it, or anything beneath it, has an unanswered report.
15. Only the job's apprentice reports a problem. Only an answer from its present mentor lifts a report, and never from whoever made it. An answer happens whole or not at all, lifts only its own report, and is refused if that's already answered.

The record:

16. A job's record of who did what has every decision, report, answer and handover, says only what happened, and is never rewritten. No report, photo of one or answer is ever changed or lost.
17. A job's van or title, or a step's title, never changes without the record giving the old and the new.
18. A job is never deleted once any of its steps has been marked done, or it has had a report. Any other can be, with its record.

## Other rules
People and jobs:
- A job has one mentor and at most one apprentice, who are different people. An admin can hand a job to themselves.
- An apprentice who takes over a job can take back what the last one marked done. A mentor who is made an apprentice loses the jobs that they mentored, which an admin then hands over.
- Any mentor can disable or enable any apprentice, and withdraw or repeat any apprentice's invitation. Withdrawing one takes them off their jobs, with no entry in the record. Admins can demote or disable each other.
- Only mentors and admins set someone else's name. Two people may have the same one, and the record can't tell them apart while they do. Apprentices aren't shown email addresses.
- A job is finished while it has steps, all are approved and no report is unanswered. Until then it stays on its mentor's first screen, even if it's abandoned. In the list of jobs, one with an unanswered report is "To inspect".
- A job's van and title can be corrected at any time.

Planning:
- A job has up to 100 steps. One that's added goes last, and can be moved anywhere that keeps it after what it covers. Steps can be copied only into a job that has none, and their reports aren't copied.
- While Covers up holds text that wasn't picked, other than spaces, Add step and Save keep all that was entered, and say there to pick a step or clear the text. Enter picks a match.
- Saving a step as it already is changes nothing, so it isn't recorded and puts no screen out of date.
- If an open step can't be removed, Edit steps gives the first reason in rule 12 that applies, in the server's words. A step's panel tells the mentor only if it's kept for having been reopened.
- When a step is removed, whatever covered it then covers what it covered. Its photos go with it, and its reports, their photos and their answers stay in the record.

Doing and inspecting:
- The apprentice's steps are listed with rework first, and then by how many steps are waiting on each.
- Work holds up every step over it, through any number of layers, and each of those counts once. A report holds up each step that it holds and that isn't approved, counting its own. Work has waited since it was marked done, even after an undo, and a report since it was made.
- Asking for rework takes a reason. The step shows it until it's approved or sent back for another, even if it's reopened meanwhile along with the work beneath it.
- "First take off" names a step over the rework only if that has been sent back or reopened since the step to be reworked was last marked done. They're named from the top down.
- Work is approved only in its step's panel. A panel that was opened before redone work was marked done offers no approval until the mentor chooses to inspect the new attempt, even if it has kept up or been reloaded since. Nor does one whose address doesn't name the present attempt, as can happen after Forward. A panel says that the step was reworked after it was opened only if it saw that happen, and otherwise gives the attempt.
- An approval is refused if anyone else has added or removed one of the step's photos since the mentor opened its panel, even if they then undid that, or the panel has kept up or been reloaded. The panel says so and keeps the note, until the mentor chooses to look again or to inspect a new attempt. A photo counts as shown once the panel lists it, even if it hasn't loaded.
- If work is taken back and marked done again, a panel that stayed open stops the first Approve, and one that has been reloaded doesn't.

Undoing an approval:
- The step's panel offers it until that approval's ten minutes are up, and it takes no reason. While the work is covered the panel says why it's refused, and a late one is told that rework can still be asked for. A report doesn't stop it.
- The step is then waiting for inspection, in the same attempt, with the name, time and note from when it was last marked done. An earlier reason for rework is only in its history. The apprentice gets no notice.

Photos:
- The mentor and the apprentice can each add photos to a step while it isn't approved: up to 12 for each attempt, counting final ones, of 15 MB each. Add photos is offered only once the work beneath is approved. A photo is never replaced, and only whoever added it can remove it, until it's final.
- Over plain HTTP at 8 Mbit/s, a decision or a report with no upload is saved within three seconds, however many photos are loading. Photos appear in order and in one tab at a time, and one that's opened goes first.

Reports:
- A report can be made on any step, at any stage, even on a finished job. It has words, which aren't blank and have up to 2,000 characters, and may have one picture of up to 15 MB, which isn't one of the step's photos. A step may have several, and a job up to 20 unanswered. They're numbered from 1 on each job, and outlast a handover.
- A report changes no step, so it's accepted even if its step has changed since it was shown, and it puts no screen out of date.
- The hold follows the plan as it stands, so a step that's edited to cover the reported one is held, and one that's edited not to is free. An open step that's held isn't counted in "frees N steps". Work that's done and held stays in the mentor's list, and says why it can't be approved.
- Every answer has a reason, which is limited like a report's words. **Go ahead** leaves the steps as they are. **Rework** is for a step that's done or approved, and sends it back with that reason. **Repair first** is for an open step, on a job with fewer than 100. It adds an ordinary step that covers nothing directly before the reported one, which then covers it too.

The record:
- It has what was done, taken back, approved, undone, reopened, reported, answered, replanned, removed and handed over, under the names and titles of the time. If whoever did it has changed their name since, it gives the new one too. It leaves out adding and moving steps, edits of the job's notes, and steps' photos.
- A change of van and a change of title each get their own entry. An answer's entry comes before those for its rework or its change of plan.
- An entry for a change of plan names the steps that it no longer covers directly, and those that it newly covers, even if that comes of removing a step. A renaming is in the same entry.

Unsent text:
- A note, a reason, a report's words, an answer, or an edit of a step or a job is kept on the device, for that account, until it's sent, canceled or discarded. If what a step covers has changed under an unsent edit, Keep mine saves the edit's covers, even if that drops a repair.
- If the device has the apprentice's unsent note for that attempt, other than spaces, Mark done in a list opens the step's panel and marks nothing. Otherwise it takes one press. A panel marks nothing while it lists a note from another tab, until he continues with that note or discards it.
