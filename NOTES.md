# Notes

## Open questions
None.

## Rules that must always hold
1. A subnet keeps its ID, and only the bits above the ID change. An ID that doesn't fit under both
   prefixes is refused.
2. No host is told that the old prefix is valid past its site's cutover. That holds if the cutover
   moves, and if the host was told by an earlier campaign, at whatever stage that was deleted.
3. A preferred lifetime is never longer than the valid one.
4. A subnet's lifetimes never go up from one answer to the next, whatever is edited or restarted.
   That covers both prefixes, so a campaign's own lifetimes never go up either.
5. The new prefix is advertised from its start date and not before, and the old one stays preferred
   until then. From that date, the new prefix, its lifetimes and the date can't change.
6. No correction puts a campaign's start date in the past, and a refused one changes nothing.
7. No two prefixes overlap, in one campaign or across campaigns, so no /64 is advertised twice.
8. Only engineers can see or change the plan. A token that's given to scripts can only fetch.
9. A name that has never fetched a subnet is never given an empty answer, even if it has replaced
   one that had.
10. A router is never shown as current on the strength of another router's fetch, even one that it
    replaced, or of an engineer's fetch or an expired one.
11. A subnet becomes live or retired only from the start date, and only if every router that it
    lists is current, and so has an unexpired last answer with its new prefix.
12. A router is replaced on all of its subnets or on none, even if the service crashes, and a
    refused replacement changes nothing. No replacement changes a subnet's site, status, prefixes
    or lifetimes, or a site's cutover or `promised_until`.
13. Every ID that the service shows, in a reply or the sheet, is accepted back as the same subnet.

## Other rules
Sites and subnets:
- A cutover can't be set in the past.
- A site can be deleted only when it has no subnets.
- A live subnet can go back to staged. A change of status is checked against the old status, then
  the start date, and then the routers.
- A subnet that has been fetched can't be deleted. It can move to another site only if everything
  fetched for its present site runs out by the other's cutover.

Fetches and routers:
- Any fetch counts as advertised, even an engineer's. Lists and sheets don't.
- After its cutover, the old prefix stays in each answer with lifetimes of 0.
- A fetch ignores idempotency keys, so it's never given an earlier day's answer.
- A last answer can be an empty one, and outlasts its campaigns. Forgetting it changes nothing else.
- A dropped router stays dropped, even past its answer's `use_until`, until it fetches again, is
  listed again, or is forgotten or replaced.
- A replaced router's name can be listed again.

Deleted campaigns:
- If a started campaign was ever fetched, its whole new prefix counts as advertised on the day that
  it's deleted.
- What a deleted campaign advertised holds back every site of a later campaign whose old prefix
  overlaps it, whichever subnets the two have.
- A later campaign is another campaign, even under a deleted one's name. No router has fetched from
  it yet, and earlier last answers give no state on its subnets.

Data from earlier releases:
- A fetch from before the service kept last answers isn't one, and a fetch from before it gave empty
  answers doesn't earn one.
- A saved campaign keeps lifetimes or prefixes that a new one would be refused, and its start date
  can still be corrected.

Requests:
- A filter that's sent empty, as in `?ready=`, filters nothing.
- Names have 1 to 64 lower-case letters, digits, dots, dashes or underscores, and begin with a letter
  or a digit.
- There can be 100 campaigns, each with 10,000 sites and 65,536 subnets, and a subnet can have 8
  routers.
