# Notes

## Open questions
- **Does a recovery plan also restore the steps before it?** The spec doesn't say. We take the safer reading: it stands in for its own step's undo only, and every earlier step is still reversed. A step that needs no reversing, such as a backup, is given an undo time of 0.
- **Who may approve?** The spec names no roles. Anyone who can write to the folder may, and the name that they type isn't verified.
- **Should any change in the window hold up an approval?** We refuse only for a change on the plan's own services, since no other can move a limit. So the approver may not have seen a last-minute freeze whose service is misspelled.
- **May a window be in the past?** It may. Nothing is compared with today's date.

## Rules that must always hold
1. My plan passes exactly when finishing, and recovering from any one failed step, both fit the window and keep clear of freezes and other approved work.
2. The time to recover counts the failed step and every step before it.
3. If I keep to a deadline on the run sheet, I have time to back out. A minute later, I don't.
4. I can't submit, and nobody can approve, a plan that doesn't pass, or that has an irreversible step with no recovery plan.
5. What was approved is what the approver saw, and it doesn't change while it's approved.
6. Approving someone else's change never takes time away from mine.
7. What I've saved isn't lost to a crash, or overwritten by a colleague who hadn't seen it.

## Other rules
- A failure is assumed to show at the worst time, which is the end of the step's check.
- Ending on the very minute that the window closes, or that a freeze begins, fits.
- A service is in use from the start of the first step that affects it until the whole change has finished or been backed out. Work can't pause for a freeze and carry on after it.
- Service names are compared without regard to case or extra spaces, and are shown in lower case.
- An approval is refused if a freeze or approved work on the plan's services, in its window, was added, changed or lifted after the review page was drawn. The page then shows the new limits, and can be approved afresh. Other services and other nights don't hold it up.
- An approved request reserves each of its services for all the time that its deadlines allow, and not only until its planned finish.
- Only approval reserves time. A draft or a submitted request can lose its time to one that's approved first.
- An approved request's deadlines are never later than they were at approval. If a booking that it was fitted around is lifted, its pages still name that booking until it's withdrawn.
- A calendar entry that lists no services covers them all.
- A calendar entry is never refused for clashing with an approved request. That request keeps its status, and is flagged.
- Only a draft can be deleted, and its number isn't used again.
- Durations are whole minutes, up to a year. A step takes at least a minute.
- A time that the clocks skip is refused. One that they repeat needs its offset, as in `2027-10-31 01:30 +0100`.
- A run sheet says DO NOT RUN unless its request is approved and still passes.
- Colleagues' changes appear within 5 seconds, except on the review page, which stays as it was opened until you approve or export from it.
