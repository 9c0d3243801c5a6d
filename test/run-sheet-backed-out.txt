RUN SHEET: CR-1 Release 7
  Engineer    Ann
  Window      Sat 9 Jan 2027 22:00 UTC to Sun 10 Jan 2027 02:00 UTC
  Status      backed out, approved by Bo
  OVERRAN     by 5m. It ended Sun 01:35, and its limit was Sun 01:30.
  DO NOT RUN  This request has ended.
  Backing out Began Sun 00:40   Ended Sun 01:35
  Reason      Balance is out

Step 1: Upgrade gateway
  Services    gateway
  Planned     Sat 22:00 to Sat 22:30, including the check
  To finish   Begin by Sat 22:25, or the later steps won't all fit.
  Last start  Sun 01:20. If it's missed, call the change off.
  Check       Probe gateway (5m)
  Decide by   Sun 01:50. If the check hasn't passed, back out at once.
  Backing out Takes 10m, and the window closes Sun 02:00.
  Record      Began Sat 22:00   Checked Sat 22:30   [x] Pass   [ ] Fail

Step 2: Upgrade ledger (IRREVERSIBLE)
  Services    ledger
  Planned     Sat 22:30 to Sat 23:30, including the check
  To finish   Begin by Sat 22:55, or the later steps won't all fit.
  Last start  Sat 23:35. If it's missed, back out, starting by Sun 01:50.
  Check       Probe ledger (5m)
  Decide by   Sun 00:35. If the check hasn't passed, back out at once.
  Backing out Takes 55m, and the freeze "Settlement" runs from Sun 01:30 to
              Sun 05:00.
  Record      Began Sat 22:30   Checked ____:____   [ ] Pass   [ ] Fail

Step 3: Upgrade cards
  Services    cards
  Planned     Sat 23:30 to Sat 23:50, including the check
  Not before  Sat 23:00, when the freeze "Settlement" ends.
  Last start  Sat 23:55. If it's missed, back out, starting by Sun 00:35.
  Check       Probe cards (5m)
  Decide by   Sun 00:15. If the check hasn't passed, back out at once.
  Backing out Takes 1h15m, and the freeze "Settlement" runs from Sun 01:30
              to Sun 05:00.
  Record      Began ____:____   Checked ____:____   [ ] Pass   [ ] Fail

Backing out: start at the last step that was begun, and work down
  Step 3      Undo: Downgrade cards (20m)
  Step 2      Recover: Restore ledger (45m)
  Step 1      Undo: Downgrade gateway (10m)
