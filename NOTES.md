# Notes

## Rules that must always hold
1. My plan passes exactly when finishing, and recovering from any one failed step, both fit the window and keep clear of freezes and other approved work. The time to recover counts the failed step and every step before it.
2. If I keep to a deadline on the run sheet, I have time to back out. A minute later, I don't.
3. I can't submit, and nobody can approve, a plan that doesn't pass, or that has an irreversible step with no recovery plan.
4. What was approved is what the approver saw, and it doesn't change while it's approved.
5. No new approval carries the name of the request's own engineer.
6. Approving someone else's change never takes time away from my approved one.
7. What I've saved isn't lost to a crash. A request, step or calendar entry is lost or altered only by someone who had seen it, and who chose that very one or renamed its service.
8. A register is started only when I've said yes to that, and never replaces one that exists.
9. A service name that the register doesn't know is never saved unless I've confirmed that very name.
10. A rename is saved whole or not at all, and leaves every other service's name, and every duration and window, as it was.
11. I'm never told GO, or allowed to begin a step, unless it could fail its check and still be backed out in time.
12. If I'm told GO, and begin by the time given, each remaining step can begin between its "not before" and its last start, so long as the estimates hold and nothing else holds it up.
13. Unless the register changes, CHECK lasts exactly until the time that it names.
14. No two running requests have begun steps on the same service.
15. What's recorded stays in order, and is never changed or lost.

## Other rules

### Plans and deadlines
- A failure is assumed to show at the worst time, which is the end of the step's check.
- A recovery plan stands in for its own step's undo only, and every earlier step is still reversed. A step that needs no reversing, such as a backup, is given an undo time of 0.
- Ending on the very minute that the window closes, or that a freeze begins, fits.
- A service is in use from the start of the first step that affects it until the whole change has finished or been backed out. That's the step's planned start, or its recorded one if that's earlier. Work can't pause for a freeze and carry on after it.
- Only a draft can be deleted, and its number isn't used again.

### Forms
- A field with nothing visible in it is blank.
- Alt with a key never closes a form or answers a question, and Alt-Backspace deletes a word.
- Durations are whole minutes, up to a year. A step takes at least a minute.
- A time that the clocks skip is refused. One that they repeat needs its offset, as in `2027-10-31 01:30 +0100`.
- A window's 24 hours are elapsed time, and only its form checks them. So if the file has a longer window, that has to be shortened before the title or the engineer can be changed. A calendar entry may be any length.

### Services
- Service names are compared without regard to case, invisible characters or the kind and number of spaces, and are shown in lower case. That goes for names in the file too.
- A calendar entry that lists no services covers them all.
- A service is known if a step or a calendar entry in the file names it at the moment of saving. One that's only kept in an approval, or among an ended request's bookings, isn't. If a colleague removes a name's last use while the question is showing, `y` asks again with that name too.
- The nearest known name takes the fewest characters added, removed or replaced, so swapping two counts as two. A tie goes to the first in alphabetical order, where an accented letter sorts with its plain one.

### Renaming a service
- Each field of the form takes one name, with no comma. The old name has to be known, and the new one has to differ from it. A new name that isn't known is asked about, once nothing else refuses the rename.
- Only whole names are replaced, and only in lists of services. A step or entry that would list the new name twice keeps just the first.
- If requests that aren't drafts refuse a rename, the message names the first that has begun, or else the first to withdraw.
- A rename is refused if a colleague has added, changed or deleted a request or calendar entry with the old name since the form was opened. Close the form, and open it again.
- The bookings that are kept in an approval or by an ended request aren't renamed. An approved request's review page then lists such an entry under both names, as it does after any edit.

### Approval
- There are no roles. The approver's name is compared with the engineer's as service names are, and only as the approval is given.
- An approval is refused if a freeze or approved work on the plan's services, in its window, was added, changed or lifted after the review page was drawn. The page then shows the new limits, and can be approved afresh. Other services and other nights don't hold it up.
- Submitting reserves no time, so a request can lose its time to one that's approved first.
- An approved or running request reserves each of its services for all the time that its deadlines allowed at approval, and not only until its planned finish.
- If a booking that an approved request was fitted around is lifted or ends early, its pages still name and count that booking until it's withdrawn.
- A calendar entry is never refused for clashing with an approved request, even if it's renamed onto that request's services. That request keeps its status, and is flagged as FAILS or CHANGED.

### The run
- If a colleague withdraws the request, its open run screen says so, and gives no instruction.
- A key that can't be recorded is refused at once, without its question.
- An event is timed at its answer, by the clock or by the request's last record if that's later. That time also decides whether a deadline has passed, but only the clock itself ends a WAIT. Another request's record doesn't stand in for the clock, or make my answer out of date.
- A request is still "running" while it's being backed out. It keeps others waiting, on the services of every step that it has begun, until it ends, even after its window has closed.
- A step that waits for no booking has the window's opening as its "not before".
- If several last starts have passed, the instruction names the one that passed first. A tie goes to the earlier step. After that it names the first step whose "not before" is after its last start.
- BEHIND names the step whose "not before" is furthest after its "to finish", if there's one. A tie goes to the earlier step.
- An ended request keeps the bookings that bore on it as it ended, so its pages keep the deadlines of that moment. Its review page no longer lists bookings on other services.

### Pages and screens
- A run sheet says DO NOT RUN unless its request is running, or is approved and still passes, when it's drawn or exported.
- The run sheet's "No start would finish" goes by the estimates, even for a step that has begun. So a run that's ahead can have it on a step that has passed, and GO for the next.
- Backing out doesn't tick "Fail" on the run sheet, since the check may never have been made.
- Only an exported page has the date, time and zone of the export under its title, and a warning that it isn't updated. It's never recalled.
- An export keeps each typed line of a procedure whole, however long. On the screen they use the terminal's whole width, and one that has to be broken ends in "↩", after any space at the break. On any page, a procedure's duration follows its last line, and a tab is two spaces.
- From 12 rows up, a request's screen shows its verdict and the selected step's row. The step's details give way first, to as many as four step rows. Then the other step rows go, then the window and the engineer, and last the end of a long verdict or message.
- From 12 rows up, the run screen shows the time, and the instruction with its deadline. The instruction's details and then the record are under those, and scroll if they don't fit.

### Working with colleagues
- Colleagues' changes appear within 5 seconds, except on the review page, which stays as it was opened until you approve it, or an approval or an export is refused because something changed.
- The selection stays on its request, step or calendar entry when a colleague changes the others.
- Deleting or editing a calendar entry is refused if a colleague has deleted or edited it, or an identical entry, since I opened the question or form. Saving its form counts as editing it, even if nothing was retyped. A copy that's added meanwhile doesn't refuse my answer, whatever then becomes of it.
- A request that a colleague changes, and then puts back exactly as it was, counts as unchanged.

### The register's file
- If the register vanishes, every screen keeps what it had, and says so from within 5 seconds until it's back. Saves and exports are refused, no page or run screen can be opened, and an open form keeps its text. An open run screen still follows the clock. Whichever register is next in the folder counts as its return, even one that a colleague has started.
- A register that's moved away in the very instant that a save replaces it is written back, with all that it held and the change.
- After "Can't save", the change may still have reached the disk. Saving a new request or calendar entry again then makes a second one.
- A register is refused if an approved request doesn't fit the bookings that are kept in its approval, as when an earlier build took two spellings for two services. The message names the request. Set its `"status"` to `"draft"` in register.json.
- A register is refused if a record is out of order, doesn't match its plan or status, or has a step that began sooner than its approval allowed.
