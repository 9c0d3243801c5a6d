REVIEW: CR-1 Release 7
  Engineer    Ann
  Window      Sat 9 Jan 2027 22:00 UTC to Sun 10 Jan 2027 02:00 UTC
  Status      draft
  PASSES      Any one failed step can be recovered, with 25m to spare.

If a step fails at the end of its check
  Step  Fails at   Recovery  Recovered  Limit      Spare
  1     Sat 22:30  10m       Sat 22:40  Sun 02:00  3h20m
  2     Sat 23:30  55m       Sun 00:25  Sun 01:30  1h05m
  3     Sat 23:50  1h15m     Sun 01:05  Sun 01:30  25m

Freezes and approved work on these services, in this window
  Freeze      Settlement: Sat 20:00 to Sat 23:00, on the service "cards"
  Freeze      Settlement: Sun 01:30 to Sun 05:00, on the service "ledger"

On other services, and so not counted
  Freeze      Settlement: Sat 22:00 to Sun 05:00, on the service "atm"

Step 1: Upgrade gateway
  Services    gateway
  Duration    25m
  Check       Probe gateway (5m)
  Undo        Downgrade gateway (10m)

Step 2: Upgrade ledger (IRREVERSIBLE)
  Services    ledger
  Duration    55m
  Check       Probe ledger (5m)
  Recover     Restore ledger (45m)

Step 3: Upgrade cards
  Services    cards
  Duration    15m
  Check       Probe cards (5m)
  Undo        Downgrade cards (20m)
