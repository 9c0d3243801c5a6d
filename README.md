# Change Window Request

A change request form for the terminal. Enter a window of up to 24 hours, and each step's duration, services, check and undo procedure. It considers a failure at each step, compares the recovery with the window, freezes and other approved work, and produces a [review page](test/review.txt) and a [run sheet](test/run-sheet.txt) with decision deadlines. On the night, it records each step and says whether to go on or back out.

    #  Step                         Planned   Last start Decide by Spare
    1  Drain the payment queue      Sat 22:00 Sun 03:25  Sun 03:50 5h25m
    2  Snapshot the ledger          Sat 22:25 Sun 01:20  Sun 01:50 2h55m
    3! Migrate the ledger schema    Sat 22:55 Sat 23:50  Sun 00:50 55m
    4  Deploy and reopen            Sat 23:55 Sun 00:10  Sun 00:35 15m

- **Last start** is the last moment at which the step can begin, fail its check, and still be backed out along with every step before it.
- **Decide by** is the last moment to begin backing out.
- **To finish**, on the run sheet, is the latest start that also leaves room for the steps after it. If no start would, allowing for each step's "not before", it says so instead.

## Running it

    stet build
    cp -r demo tmp/demo
    TZ=Europe/London tmp/main tmp/demo

Name any folder in place of the demo. If it has no register, the program asks whether to start one. Each change is saved there as it's made, and several people on one machine can use it at once. Times are in the computer's zone, or the one that TZ names.

**The list of requests is slow when many large approved requests share a window.** With 20 of them, each of 30 steps on 50 services, it took 18 seconds to appear.

| Screen | Keys |
|-|-|
| No register | `y` start one, `n` or Esc quit |
| Requests | `n` new, Enter open, `d` delete, `c` calendar, `r` rename a service |
| Calendar of freezes and outside work | `n` new, Enter edit, `d` delete |
| A request | `a` add a step, Enter revise it, `d` delete it, `[` `]` move it, `w` window and title, `s` submit, `u` withdraw, `v` review page, `r` run sheet, `g` run screen |
| Run screen | `b` begin the next step, `p` its check passed, `o` start backing out, `e` end backing out |
| Review page | `a` approve, `x` export to the folder as text |
| Run sheet | `x` export |
| A form | Enter next field, or save from the last one. Ctrl-S save, Ctrl-J new line in a procedure, Esc cancel |
| A question | `y` yes, `n` or Esc no |

The arrows move, Esc goes back and `q` quits. [NOTES.md](NOTES.md) has the finer rules.

Alt with a key never closes a form or answers a question, and Alt-Backspace deletes a word. **Esc that arrives together with another key may be taken for Alt,** as it can over a slow connection, or if you type ahead while the program is busy.

On an exported page, each typed line of a check, undo or recovery plan stays on one line, however long. On the screen's review page, run sheet and run screen, one that has to be broken ends in "↩".

Before it saves a service that no saved step or calendar entry names, the program asks, and shows the known name that's nearest in spelling. **A misspelling that's confirmed is a different service.** A freeze on "payment" doesn't stop a change to "payments", and nobody is asked about that name again while the register has it.

To mend one, press `r` on the list of requests. It replaces the name in every step and calendar entry that has it, and the new name may already be in use. Only a draft's plan can change, so **nothing is renamed if the old name is in a step of any other request.** A submitted or approved one can be withdrawn first, but one that has begun keeps the name for good. Renaming a calendar entry onto an approved request's services has the same effect as adding it there.

Deleting or editing a calendar entry is refused if a colleague has deleted or edited it, or an identical entry, since you opened the question or form. To tell, the register keeps the row number of each deletion and edit, and older builds of this program refuse it once it has one.

## On the night

Once a request is approved, its run screen shows the time, the record so far, and the first of these that applies. A new freeze brings the deadlines forward at once.

| Instruction | When |
|-|-|
| BACKING OUT | You've pressed `o`. It lists what to reverse, and the limit. |
| CALL OFF | Nothing has begun, and the plan fails or a last start has passed. |
| BACK OUT | The step under way is past its "decide by", or one that hasn't begun is past its last start, or has its "not before" after that. |
| CHECK | A step is under way. It gives the earliest of that step's "decide by" and each later step's last start. |
| WAIT | The clock itself is before the window or the step's "not before", or another running request is on the step's services. |
| BEHIND | The next step can begin, but it's past its "to finish", or a step still to come has its "not before" after its own. It gives the largest of those gaps. |
| GO | The next step can begin. |

A request that's done or backed out frees its services from that minute. It shows ON TIME or OVERRAN in place of its verdict, and its [run sheet](test/run-sheet-backed-out.txt) has the record. Nothing that's recorded can be corrected. Once any request has begun, older builds of this program refuse the register.

There are two limits:
- **It never tells you to wait out a new freeze over a later step's planned start.** That gives BACK OUT or CALL OFF, even if there would be time to go on afterward.
- **An overrun counts from the limit that the pages show.** If a freeze is added during the run, that's the freeze's start, even if the work began later. So the overrun can be longer than the work was.

## What's proved

**The verdict**
- A plan passes exactly when it's complete, and both finishing and recovering from any one failed step fit the window and keep clear of every booking. It's complete if it has steps, and each irreversible one has a recovery plan.
- The bookings that count are the calendar's entries and the time that's kept for other requests, on the plan's services. An approved request also keeps those that it was approved around, even if they're lifted.
- The verdict and the deadlines go by the planned times, except that a step that began early counts from its recorded start. So a request that's running late can still pass, and only its run screen says that it's late.
- Recovery time counts the failed step and every earlier one.
- The time that's kept for an approved or running request is just what its deadlines allowed at approval. An ended one keeps just the part before its end.

**The deadlines**
- Any time up to a "last start", a "decide by" or the time to back out after a missed start leaves room to back out, and no later time does.
- Any time up to a "to finish" leaves that room for each later step too, and no later time does. For a step that hasn't begun, that allows for waiting until each "not before", and there's no such time exactly when no start would finish.
- In a plan that passes, a step can begin early from its "not before", and no sooner.
- If you keep to the deadlines, and the estimates hold, no service is being changed outside the window or while it's booked.
- An approved or running request's deadlines are never later than they were at approval, whatever is added, moved or lifted.

**Approval**
- A request is submitted or approved only if it passes. Its plan can't change until it's a draft again.
- An approval is refused if the request, or a booking that counts for it, differs from the approver's copy. So the deadlines that are approved are the ones that this copy gives. That it's the copy on the review page is only tested.
- A new approval is refused if its name matches the request's own engineer. Matching the two names is only tested. Names aren't verified, so an engineer could still type someone else's.
- An approval never gives a service to two requests for the same minute, unless one had ended by then. Another approved or running request that passed still passes, with the same deadlines.

**The run**
- The instruction is GO or BEHIND, and the next step is allowed to begin, exactly when all of these hold:
  - No step is under way, and backing out hasn't begun.
  - The clock has reached the window's opening and the step's "not before".
  - Neither its last start nor a later step's has passed, by the later of the clock and the last record.
  - No step that hasn't begun has its "not before" after its last start.
  - No other running request has begun a step on this step's services. One that's on a later step's services doesn't stop it.
  - If it's step 1, the plan passes.
- Such a step could fail its check and be backed out, with every step before it, inside the window and clear of every booking, if the estimates hold. That's so whether the clock or the last record has the right time.
- If you're told GO, and begin by the time given, each remaining step can begin between its "not before" and its last start. That's if the estimates hold, the bookings stay as they are and no other run holds it up.
- Unless the register changes, CHECK lasts exactly until the time that it names, and then becomes BACK OUT.
- No change leaves two running requests with begun steps on the same service, unless they had them already.
- A record's times are in order, and no change alters or loses any part of it. An event gets the clock's time, or the last record's if that's later. Reading the clock is only tested.
- An ended request never changes, and nor do the bookings that it's judged by.

**Renaming a service**
- A rename that's accepted leaves the old name in no step or calendar entry. Each that had it lists the new name once.
- Every other service's name, and every title, procedure, duration, window, status and approval, stays as it was. So does an entry that covers every service.
- A calendar entry that covered a step before a rename still covers it.

**Changes to the register**
- A change is accepted exactly when it keeps to the register's rules, such as that only a draft can be revised or deleted. It then does what was asked and nothing else, and a refused one does nothing. Saving it also needs any unknown service to be confirmed (below).
- No request, approval or calendar entry is lost or altered, except by someone who has an up-to-date copy of it.
- Deleting or editing a calendar entry alters the very one that was chosen. It's refused if that entry, or one that was identical to it then, has been deleted or edited since.
- No change gives out a number twice, or leaves a register that would be refused as inconsistent.
- A change counts as saved only once the file's update has succeeded, and nothing is written except by starting a register, saving a change or exporting a page.
- A register is started only by `y` on the screen that asks, with a call that never replaces a file. A change is saved only to a register that was read from the file.

[src/rules.stet](src/rules.stet) says what "fit" means, and [src/register_rules.stet](src/register_rules.stet) has the register's rules. [src/promises.stet](src/promises.stet) has the claims about GO and CHECK, and those that compare the register before and after a change.

The proofs stop at the numbers and the register in memory. They don't cover what's typed, printed or drawn, or the bytes in the file. They're about calls that return, so they don't rule out a panic.

They count whole minutes, and the clock's seconds are dropped. So a step can begin up to 59 seconds after its last start, and backing out could end that much past the limit. An instruction on the screen comes from the register as it was last read, which is up to 5 seconds ago, or longer if the file is missing or damaged. Beginning a step is judged again, against the file.

## What's only tested

- That the pages print the right verdict and times. Drawn run sheets and review pages are held against a [model](src/model.tests) that goes a minute at a time, while freezes and other requests come and go. That a run sheet says when no start would finish is tested by examples.
- Which of the seven instructions is given, beyond what's proved above, and whether an ended request is ON TIME or OVERRAN. Drawn nights are held against the same model. The times and reasons beside them, and the record on the run sheet, are tested by examples.
- That the run screen follows the clock and the register, and that an event is timed at its answer.
- That a request keeps its deadlines when one that it was approved around ends.
- That an exported page says when it was exported, and warns that it isn't updated.
- That a procedure's lines are exported whole, and that each break on the screen is marked.
- That Alt with a key closes no form and answers no question.
- That an approved request is flagged as CHANGED, and that a run sheet says DO NOT RUN, just when they should.
- The screens and forms, including that they hand over the request and the bookings that the user was looking at, even after a failed save or a colleague's deletion.
- That the screens keep what they had while the register is missing, say so, and export nothing.
- That the verdict, the selected step and the instruction are visible from 12 rows up.
- That a booking on another service or another night doesn't hold up an approval.
- That the form refuses a window of more than 24 hours.
- Reading and showing times in the user's zone and when the clocks change.
- That the question about unknown services shows each one beside the nearest known name, that `y` confirms just those, and that known ones aren't asked about.
- That the rename form takes one name in each field, where the new name goes in a step's or entry's list, and the counts that are shown afterward.
- Giving a service or a person one spelling. The proofs take names that then differ to be different services, or people.
- That what's saved reads back, and a rename is in the file whole or not at all, through power cuts, a failing or full disk, and several users at once.

## What's checked as it runs

The file is checked each time that it's read, and a damaged one is refused and left as it is. That check doesn't compare one request with another. If an edit by hand makes two approved requests clash, they're shown as FAILS or CHANGED.

Every save is checked for services that the file didn't name, and is refused unless each one was confirmed. It's proved that no change is written without passing that check.
