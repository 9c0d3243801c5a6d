# Reviews

## 8 January 2027, at 3ca4d1a

I read the code, and typed into the built program on a terminal. I found one bug.

### Bug: two people who each delete the same duplicate lift the freeze altogether

**Input.** Start from a fresh copy of the demo, with `TZ=Europe/London`.
1. Ann adds a second copy of the settlement freeze: `c`, `n`, "Overnight settlement", 2027-02-07 02:00 to 2027-02-07 05:00, on "ledger". It's the calendar's third row.
2. Bo opens the same folder. Both select the third row, and press `d`.
3. Ann answers `y`. Then Bo answers `y`, at once or after his screen has refreshed.

**The right answer.** Bo is refused with "Someone else has just changed this", as he is when both delete an entry that has no duplicate. One freeze remains, and CR-1 has 15m to spare. Both chose the third row, and nobody asked to delete the first (NOTES.md, rule 7).

**What it did.** Both copies were deleted, with no warning. CR-1 PASSES with 2h15m to spare, and step 3's last start moves from 23:50 to 01:50, so its recovery could run two hours into the settlement. It can be submitted and approved like that.

An edit does the same. If Ann has the third row's form open while Bo deletes that row, and she saves it on "cards", the first row is overwritten and ledger has no freeze.

Duplicates come about in ordinary use. Add that freeze on "ledgr" and rename it to "ledger", and there are two. NOTES.md says that a retry after "Can't save" can make one too.

### For the owner to decide

I saw each of these. They may be deliberate, but could hurt a user.
- **GO for an irreversible step, while another run has a later step's service.** CR-1 is still running on "y", 100 minutes after its window closed. CR-2 has an irreversible step on "x", and then a step on "y". It says GO with no word of CR-1, and WAIT only once step 1 has passed. If CR-1 doesn't end in time, that step has to be recovered. Should it warn before step 1?
- **That overdue CR-1 is listed as "running" and PASSES.** The verdict takes no account of the time now, so only its run screen shows the trouble.
- **BACK OUT for a freeze that's over, and that touched no work.** A run is 40 minutes late, and step 2 hasn't begun. A new freeze on step 2's service began 5 minutes after its planned start, and ended half an hour ago. That follows from NOTES.md, but README.md's limit names only a freeze over the planned start.
- **Deleting a freeze before the last `p` turns OVERRAN into ON TIME for good.** A step ran right through a freeze that was added during the run. With the freeze deleted first, it ends ON TIME.
- **An older copy of register.json is taken without a word.** Put one back while step 1 is under way. The open run screen goes from CHECK to GO for step 1, and "Nothing has begun". Should it say that a record has gone?
- **Alt with a key throws away an open form.** Alt-Backspace, which deletes a word in a shell, is read as Esc, and all that was typed is lost without a question.
- **`y` confirms unknown services that are scrolled out of sight.** With 30 new names on 24 rows, the question shows 21 and a scrollbar. Neither its last line nor its keys are visible.
- **A misspelling that an ended request used can never be mended,** even on a freeze that's still to come. That's the second open question in NOTES.md.
- **A register.json that's a link to another folder is refused,** with advice about package.stet that a user can't follow. A link to the whole folder works.

### What I tried without finding a bug

- Renames with odd spaces, invisible characters, "ß", "İ" and a full-width comma, each followed by a restart.
- Pasted tabs, control characters, wide characters and several lines, through saving, revising and exporting.
- Both nights when the clocks change, a window in 1970, a freeze until 9999, year-long steps and an unknown zone.
- A register that's empty, cut short or doubled, and one that's damaged and then mended under an open run screen. A pipe in place of the terminal.
- Two people adding 40 entries each at once, one through a link to the folder. All 80 were kept.
- 17,500 random keys and short key sequences from two users, with clicks and resizes down to 1 by 1. There was no panic, and no damaged register.
- 10,000 ended requests, 300 approved ones on one night, and a check of 5,000 lines. No session of 25 keys or more took over 3 seconds.

## 8 January 2027, second review, at 72b1536

I read the code, and looked where the review above didn't. I found three bugs, given worst first. The code hasn't changed since that review, so its bug is still open too.

### Bug: "GO, to finish" for an irreversible step, when the change can no longer be finished

**Input.** Start from a fresh copy of the demo, with `TZ=Europe/London`. Times are on the night of Saturday 6 February 2027.
1. Edit "Card switch patching" to end at 23:50. CR-1 still PASSES. Submit it, and approve it as Cy.
2. Begin step 1 at 22:00. Pass it and begin step 2 at 22:10, and pass that at 22:30.
3. Add a freeze on ledger from 01:30 to 02:00. Step 4's "not before" is 23:50, and its last start is now 23:40, so it can never begin.

**The right answer.** The run screen and the run sheet shouldn't give step 3 a time that's said to finish, since there's none. README.md defines "to finish" as "the latest start that also leaves room for the steps after it", and lists that as proved. The engineer should be told before the irreversible step, when backing out takes 10m.

**What it did.** At 22:30 it says "GO by Sat 22:40, to finish" for step 3, the schema migration, with no warning. The run sheet gives 22:40 too. Once step 3 has passed, it says "WAIT until Sat 23:50", and at 23:41 that turns into BACK OUT, which now takes 1h10m and a restore of the ledger. The request's own screen says FAILS, but so it does for a run that's ahead and can finish.

I saw this in a `Session` with a fake clock. The built program gave the same GO and WAIT for a like plan, by the real clock.

### Bug: Alt-Backspace in a form, and the next word, delete a saved step

**Input.** Open the demo's CR-1, and press `a`. Type "Stop teh", press Alt-Backspace to take back the word, and type "deploy".

**The right answer.** The saved steps stay as they were. The user was typing a title, and never meant to leave the form.

**What it did.** Step 1, "Drain the payment queue", was deleted from register.json. The form closed, the `d` asked to delete the step, and the `y` agreed. No message is left on the screen, and the step can't be brought back. CR-1 PASSES without it, with 50m to spare. The review above saw only that the form's text is lost.

### Bug: on a large patching night, the list of requests takes minutes

**Input.** A generated register has approved requests that all share one window. Each has its own hosts as its services, and names them all in every step, so no two clash. There's no calendar.

**The right answer.** A second or so. No limit is given on requests, steps or services, and the largest file here is under 2 MB.

**What it did.** The screen is frozen for these times, which I measured with up to three runs at once on four cores. Few teams would reach the last row.

| Requests | Steps in each | Services in each | To start | Enter, to open a request |
|-|-|-|-|-|
| 20 | 20 | 10 | under 1 s | 0.2 s |
| 20 | 20 | 30 | 3 s | 1.4 s |
| 10 | 20 | 100 | 6 s | 7 s |
| 20 | 30 | 50 | 18 s | 26 s |
| 20 | 50 | 100 | 144 s | 229 s |

### For the owner to decide

I saw each of these. Most are gaps that README.md or NOTES.md names.
- **Long commands are broken across lines, with no mark.** In an exported page, the undo `rm -rf /srv/ledger/releases/current/snapshots/before-migration-of-schema/tmp-7` has a line that ends at `before-`, and a `DELETE FROM` has its `WHERE` on the next line. These breaks look just like the engineer's own, so a line that's copied is a different command.
- **A freeze with last year's date is saved without a word.** One on every service, typed as 2026-02-06, isn't on CR-1's review page, and CR-1 is approved. A window that closed a year ago can be approved too.
- **A record made while the clock was fast lets a step begin inside a freeze.** With the last record an hour ahead, it says GO and accepts `b`, though by the clock the step's service is frozen for 50 more minutes. It does show both times.
- **While the register is moved away, a colleague can start an empty one, and open screens take it for the old one.** A request whose form was already open was saved there, and submitted inside the settlement freeze. The only hint was a question about "ledger".
- **A mistaken `p` and `y` on the last step can't be followed by backing out.** The request is done and ON TIME for good, and the question doesn't say that it will end it.
- **The run screen doesn't give the window's date.** A week early, at Friday 06:39, it says "WAIT until Fri 06:34".
- **Any key clears the warning that the register is damaged,** until the next read. The old GO then stands alone. The warning for a missing register stays.
- **An export replaces the last one without asking.** Notes typed into an exported run sheet are lost when a colleague presses `x`.

### What I tried without finding a bug

- In the built program: a full disk and failed syncs and renames (injected by strace), a limit on file size, a kill during a save, and a colleague stuck in a save for 14 seconds. Each failure was reported, and the register stayed whole. A retry after a failed last sync made a duplicate, as NOTES.md says.
- Exporting onto a folder, and onto a symbolic or hard link to register.json. A FOLDER that's empty, `-` or the register itself.
- 26 odd times and durations, such as "24:00", "10:00 pm", "1.5h" and "1:30". Those that were accepted had the right value.
- Each character up to U+1FFFF, in six forms of a service's name. Every name that's accepted reads back the same.
- A form's errors on 12 and 14 rows, and the lists and the review page at 40 and 60 columns.
- Two approved requests made to clash by hand. Both are shown as FAILS.
- 3,650 calendar entries beside 20 approved requests, and 300 unknown services beside 3,000 known. No key took over 3 seconds.

I didn't try separate user accounts or a real power cut.
