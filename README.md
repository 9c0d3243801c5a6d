# Change Window Request

A change request form for the terminal. Enter a window and each step's duration, services, check and undo procedure. It considers a failure at each step, compares the recovery with the window, freezes and other approved work, and produces a [review page](test/review.txt) and a [run sheet](test/run-sheet.txt) with decision deadlines.

    #  Step                         Planned   Last start Decide by Spare
    1  Drain the payment queue      Sat 22:00 Sun 03:25  Sun 03:50 5h25m
    2  Snapshot the ledger          Sat 22:25 Sun 01:20  Sun 01:50 2h55m
    3! Migrate the ledger schema    Sat 22:55 Sat 23:50  Sun 00:50 55m
    4  Deploy and reopen            Sat 23:55 Sun 00:10  Sun 00:35 15m

- **Last start** is the last moment at which the step can begin, fail its check, and still be backed out along with every step before it.
- **Decide by** is the last moment to begin backing out.
- **To finish**, on the run sheet, is the latest start that also leaves room for the steps after it.

## Running it

    stet build
    cp -r demo tmp/demo
    TZ=Europe/London tmp/main tmp/demo

Name any folder in place of the demo. Each change is saved there as it's made, and several people on one machine can use it at once. Times are in the computer's zone, or the one that TZ names.

| Screen | Keys |
|-|-|
| Requests | `n` new, Enter open, `d` delete, `c` calendar |
| Calendar of freezes and outside work | `n` new, Enter edit, `d` delete |
| A request | `a` add a step, Enter revise it, `d` delete it, `[` `]` move it, `w` window and title, `s` submit, `u` withdraw, `v` review page, `r` run sheet |
| Review page | `a` approve, `x` export to the folder as text |
| Run sheet | `x` export |
| A form | Enter next field, or save from the last one. Ctrl-S save, Ctrl-J new line in a procedure, Esc cancel |

The arrows move, Esc goes back and `q` quits. [NOTES.md](NOTES.md) has the open questions and the finer rules.

## What's proved

For any plan, and the freezes and approved work that were found for it:
- It passes exactly when it has steps, each irreversible one has a recovery plan, and both finishing and recovering from any one failed step fit.
- Recovery time counts the failed step and every earlier one.
- Any time up to a "last start" or a "decide by" leaves room to back out, and no later time does.
- If you keep to those and to "not before", and the estimates hold, no service is being changed outside the window or while it's booked.
- A request is submitted or approved only if it passes, with every calendar entry counted, and only if it's the same as the copy that the screen handed over. Its plan can't change until it's a draft again.

src/rules.stet says what "fit" means.

## What's only tested

- Finding the time that other approved requests have reserved, and so that one approval never takes time from another.
- That the register accepts a fair change, and makes the one that was asked for.
- The screens and forms, the wording of the pages, and the "to finish" times.
- Reading and showing times, including when the clocks change, and matching service names.
- Saving, through power cuts, a full disk and several users at once. The file is checked each time that it's read, and a damaged one is refused and left as it is.
