# Change Window Request

This is a terminal program for engineers who have to finish a system change within an agreed overnight window. You enter each step's duration, services, check and undo procedure. The program considers a failure at each step, and works out the last moment at which that step can begin and still be backed out, clear of freezes and other approved work.

It produces a [review page](test/review.txt) for the approver, and a [run sheet](test/run-sheet.txt) with the deadlines. On the night, it records each step and says whether to go on or back out.

## Try it

Build the program, and open a copy of the demo:

    stet build
    cp -r demo tmp/demo
    TZ=Europe/London tmp/main tmp/demo

**1. Open the request.** Press Enter on CR-1. Its verdict is "PASSES  Any one failed step can be recovered, with 15m to spare."

**2. Read its deadlines.** The `!` marks a step that can't be reversed, and so has its own recovery plan.

    #  Step                                  Planned   Last start Decide by Spare
    1  Drain the payment queue               Sat 22:00 Sun 03:25  Sun 03:50 5h25m
    2  Snapshot the ledger                   Sat 22:25 Sun 01:20  Sun 01:50 2h55m
    3! Migrate the ledger schema             Sat 22:55 Sat 23:50  Sun 00:50 55m
    4  Deploy and reopen                     Sat 23:55 Sun 00:10  Sun 00:35 15m

Take step 3. The ledger is frozen from 02:00, so that's the **limit** by which backing out has to be over. Backing out of steps 3, 2 and 1 takes 1h10m, so you have to **decide by** 00:50. The step and its check take an hour, so its **last start** is 23:50.

**3. Submit it.** Press `s`.

**4. Approve it.** Press `v` for the review page, and then `a`. Type `Cy`, and press Enter. Any name will do but the engineer's own.

**5. Export the run sheet.** Press Esc to go back, `r` for the run sheet, and `x`. The program says "Saved tmp/demo/CR-1-run-sheet.txt". Press `q` to quit. That file has a section like this for each step:

    Step 1: Drain the payment queue
      Services    payments
      Planned     Sat 22:00 to Sat 22:25, including the check
      To finish   Begin by Sat 22:15, or the later steps won't all fit.
      Last start  Sun 03:25. If it's missed, call the change off.
      Check       Queue depth is 0 (5m)
      Decide by   Sun 03:50. If the check hasn't passed, back out at once.
      Backing out Takes 10m, and the window closes Sun 04:00.
      Record      Began ____:____   Checked ____:____   [ ] Pass   [ ] Fail

**To finish** is the latest start that also leaves room for the later steps. If no start would, the sheet says so. A step that has to wait for a freeze or other work to end has a **not before** time too.

## Your own changes

Name any folder in place of the demo. It holds the *register*, register.json, which has your team's requests and a calendar of freezes and outside work. If there's none, the program asks whether to start one. Each change is saved as it's made, and several people on one machine can use the folder at once. Times are in the computer's zone, or the one that TZ names.

The arrows move, Esc goes back and `q` quits. These are the other keys:

| Screen | Keys |
|-|-|
| No register | `y` start one, `n` or Esc quit |
| Requests | `n` new, Enter open, `d` delete, `c` calendar, `r` rename a service |
| Calendar of freezes and outside work | `n` new, Enter edit, `d` delete |
| A request | `a` add a step, Enter revise it, `d` delete it, `[` `]` move it, `w` window and title, `s` submit, `u` withdraw, `v` review page, `r` run sheet, `g` run screen |
| Run screen | `b` begin the next step, `p` its check passed, `o` start backing out, `e` end backing out |
| Review page | `a` approve, `x` export to the folder as text |
| Run sheet | `x` export |
| A form | Enter next field, or save from the last one. Ctrl-S save, Ctrl-J new line in a procedure, Esc cancel |
| A question | `y` yes, `n` or Esc no |

Before it saves a service that no step or calendar entry names yet, the program asks, and shows the known name that's nearest in spelling. To mend a misspelling, press `r` on the list of requests. That replaces the name in every step and calendar entry, and the new name may already be in use.

[NOTES.md](NOTES.md) has the finer rules.

## On the night

Once a request is approved, its run screen shows the time, the record so far, and the first of these instructions that applies. A new freeze brings the deadlines forward at once.

| Instruction | When |
|-|-|
| BACKING OUT | You've pressed `o`. It lists what to reverse, and the limit. |
| CALL OFF | Nothing has begun, and the plan fails or a last start has passed. |
| BACK OUT | The step under way is past its "decide by", or one that hasn't begun is past its last start, or has its "not before" after that. |
| CHECK | A step is under way. It gives the earliest of that step's "decide by" and each later step's last start. |
| WAIT | The clock itself is before the window or the step's "not before", or another running request is on the step's services. |
| BEHIND | The next step can begin, but it's past its "to finish", or a step still to come has its "not before" after its own. It gives the largest of those gaps. |
| GO | The next step can begin. |

A request that's done or backed out frees its services from that minute. It shows ON TIME or OVERRAN in place of its verdict, and its [run sheet](test/run-sheet-backed-out.txt) has the record.

## Limits

**Planning**
- A window lasts 24 hours at most.
- A past date is accepted without a warning, for a window or a calendar entry.
- People's names aren't verified, so an engineer could approve in someone else's.
- A misspelled service that's confirmed is a different service. A freeze on "payment" doesn't stop a change to "payments".
- Only a draft's plan can change, so nothing is renamed if the old name is in a step of any other request. A submitted or approved one can be withdrawn first, but one that has begun keeps the name for good.
- An export replaces the last one of that page without asking, along with any notes that were typed into it.

**On the night**
- Nothing that's recorded can be corrected. Passing the last step ends the request for good, so it can't then be backed out.
- Nothing warns you that another run has a later step's service. You're told to WAIT only once that step is next.
- You're never told to wait out a new freeze over a later step's planned start. That gives BACK OUT or CALL OFF, even if there would be time to go on afterward.
- The verdict takes no account of the time now. A request that's running late can still pass, and only its run screen says that it's late.
- An overrun counts from the limit that the pages show. For a freeze that's added during the run, that's the freeze's start, even if the work began later.
- Deleting a freeze before the request ends can turn OVERRAN into ON TIME.
- The clock's seconds are dropped. So a step can begin up to 59 seconds after its last start, and backing out could end that much past the limit.
- An instruction comes from the register as it was last read, which is up to 5 seconds ago, or longer if the file is missing or damaged. Beginning a step is judged again, against the file.

**The register and the terminal**
- An older copy of register.json is taken without a word, even if that loses part of a record.
- A register.json that's a link to one in another folder is refused. A link to the whole folder works.
- Older builds of this program refuse a register once a request has begun, or a calendar entry has been edited or deleted.
- The list of requests is slow when many large approved requests share a window. With 20 of them, each of 30 steps on 50 services, it took 18 seconds to appear.
- Esc that arrives together with another key may be taken for Alt, as it can over a slow connection, or if you type ahead while the program is busy.

## What's proved

A *booking* here is a calendar entry, or time that's kept for another request.

- **The verdict.** A plan passes exactly when it has steps, each irreversible one has a recovery plan, and both finishing and recovering from any one failed step fit the window and keep clear of every booking. Recovery counts every earlier step.
- **The deadlines.** Any time up to a "last start" or a "decide by" leaves room to back out, and no later time does. An approved or running request's deadlines are never later than they were at approval.
- **Approval.** Only a plan that passes is submitted or approved, and it can't change until it's a draft again. An approval is refused if it's in the engineer's name, or if the request or a booking that counts differs from the approver's copy. It takes no time from another approved or running request.
- **The run.** A step is allowed to begin, with GO or BEHIND, only if it could fail its check and be backed out in time. After GO, beginning by the time given leaves room to finish, if nothing else holds the work up. CHECK lasts exactly until the time that it names, unless the register changes. No step begins on a service that another running request has begun on. A record stays in order, and loses nothing.
- **The register.** A change is accepted exactly when it keeps to the [register's rules](src/register_rules.stet), and then does just what was asked. No change loses or alters a request or calendar entry unless its author has an up-to-date copy, and the entry that's deleted or edited is the very one that was chosen. A rename replaces the old name in every step and calendar entry, and takes no step out from under a freeze.
- **Saving.** A change counts as saved only once the file's update has succeeded. A register is started only by `y` on the screen that asks, and never replaces a file. Nothing else is written but exports.

The proofs take your estimates as true. They stop at the numbers, the register in memory and the calls that are made, and they don't rule out a panic. [src/rules.stet](src/rules.stet) says what "fit" means, and `stet prove --list-claims` lists every claim.

Two rules are checked as the program runs. A save is refused if it adds a service that wasn't confirmed, and a file that's damaged is refused and left as it is. That second check doesn't compare requests, so two approved ones that an edit by hand has made clash are shown as FAILS or CHANGED.

## What's only tested

- **The pages and instructions.** Randomly drawn histories are held against a [slow model](src/model.tests). That tests the printed verdicts and times, CHANGED, DO NOT RUN, ON TIME and OVERRAN, and which instruction is given beyond what's proved. The wording, the reasons and the exports are tested by examples.
- **The screens and forms.** Tests type into them. Only these show that the screens hand over the request, step, calendar entry, bookings and service names that you were looking at, and that they follow the clock and your colleagues' changes.
- **Times and names.** Reading the clock, and reading and showing times in your zone, are only tested. So is deciding whether two spellings are the same service, or the same person.
- **The file.** Simulations test that what's saved reads back, and that a change is saved whole or not at all, through power cuts, a failing or full disk, and several users at once.
