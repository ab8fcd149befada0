# Notes

## Open questions
- **When on its date is a cutover?** Taken as 00:00 UTC, the earliest reading. Start dates and "a
  day" are in UTC too.
- **How long does a router repeat one answer?** Until its script next runs, which is taken to be
  any time on the next day. Lifetimes count from the end of that day, so the old prefix's valid
  lifetime reaches 0 two days before the cutover date. A router that misses a whole day can still
  overrun the cutover.
- **What about lifetimes advertised before a router's first fetch?** The service can't know them.
  Enter a cutover that is far enough off for those to run out.
- **What do the statuses mean?** Engineers set them. Staged is planned, live is working on the new
  prefix, and retired is done with the old one, which is then advertised with lifetimes of 0.

## Rules that must always hold
1. A subnet keeps its ID. Only the bits above the ID change.
2. A subnet ID that doesn't fit under both prefixes is refused.
3. No host is told that the old prefix is valid past its site's cutover, even if the cutover moves.
4. A preferred lifetime is never longer than the valid one.
5. A subnet's lifetimes never go up from one answer to the next, whatever is edited or restarted.
6. The new prefix is advertised from its start date and not before, and the old one stays
   preferred until then.
7. Only engineers can see or change the plan. A script can only fetch.
