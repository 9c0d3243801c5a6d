# Reviews

## 8 January 2027, at 3ca4d1a

I read the code, and typed into the built program on a terminal. I found one bug.

### Bug: two people who each delete the same duplicate lift the freeze altogether

**Input.** Start from a fresh copy of the demo, with `TZ=Europe/London`.
1. Ann adds a second copy of the settlement freeze: `c`, `n`, "Overnight settlement", 2027-02-07 02:00 to 2027-02-07 05:00, on "ledger". It's the calendar's third row.
2. Bo opens the same folder. Both select the third row, and press `d`.
3. Ann answers `y`. Then Bo answers `y`, at once or after his screen has refreshed.

**The right answer.** Bo is refused with "Someone else has just changed this", as he is when both delete an entry that has no duplicate. One freeze remains, and CR-1 has 15m to spare. Both chose the third row, and nobody asked to delete the first (NOTES.md, rule 7).

**What it did.** Both copies were deleted, with no warning. CR-1 PASSES with 2h15m to spare, and step 3's last start moves from 23:50 to 01:50, so its recovery could run two hours into the settlement. It can be submitted and approved like that.

An edit does the same. If Ann has the third row's form open while Bo deletes that row, and she saves it on "cards", the first row is overwritten and ledger has no freeze.

Duplicates come about in ordinary use. Add that freeze on "ledgr" and rename it to "ledger", and there are two. NOTES.md says that a retry after "Can't save" can make one too.

### For the owner to decide

I saw each of these. They may be deliberate, but could hurt a user.
- **GO for an irreversible step, while another run has a later step's service.** CR-1 is still running on "y", 100 minutes after its window closed. CR-2 has an irreversible step on "x", and then a step on "y". It says GO with no word of CR-1, and WAIT only once step 1 has passed. If CR-1 doesn't end in time, that step has to be recovered. Should it warn before step 1?
- **That overdue CR-1 is listed as "running" and PASSES.** The verdict takes no account of the time now, so only its run screen shows the trouble.
- **BACK OUT for a freeze that's over, and that touched no work.** A run is 40 minutes late, and step 2 hasn't begun. A new freeze on step 2's service began 5 minutes after its planned start, and ended half an hour ago. That follows from NOTES.md, but README.md's limit names only a freeze over the planned start.
- **Deleting a freeze before the last `p` turns OVERRAN into ON TIME for good.** A step ran right through a freeze that was added during the run. With the freeze deleted first, it ends ON TIME.
- **An older copy of register.json is taken without a word.** Put one back while step 1 is under way. The open run screen goes from CHECK to GO for step 1, and "Nothing has begun". Should it say that a record has gone?
- **Alt with a key throws away an open form.** Alt-Backspace, which deletes a word in a shell, is read as Esc, and all that was typed is lost without a question.
- **`y` confirms unknown services that are scrolled out of sight.** With 30 new names on 24 rows, the question shows 21 and a scrollbar. Neither its last line nor its keys are visible.
- **A misspelling that an ended request used can never be mended,** even on a freeze that's still to come. That's the second open question in NOTES.md.
- **A register.json that's a link to another folder is refused,** with advice about package.stet that a user can't follow. A link to the whole folder works.

### What I tried without finding a bug

- Renames with odd spaces, invisible characters, "ß", "İ" and a full-width comma, each followed by a restart.
- Pasted tabs, control characters, wide characters and several lines, through saving, revising and exporting.
- Both nights when the clocks change, a window in 1970, a freeze until 9999, year-long steps and an unknown zone.
- A register that's empty, cut short or doubled, and one that's damaged and then mended under an open run screen. A pipe in place of the terminal.
- Two people adding 40 entries each at once, one through a link to the folder. All 80 were kept.
- 17,500 random keys and short key sequences from two users, with clicks and resizes down to 1 by 1. There was no panic, and no damaged register.
- 10,000 ended requests, 300 approved ones on one night, and a check of 5,000 lines. No session of 25 keys or more took over 3 seconds.
