# Notes

## Open questions
None.

## Rules that must always hold
1. A subnet keeps its ID. Only the bits above the ID change.
2. A subnet ID that doesn't fit under both prefixes is refused.
3. No host is told that the old prefix is valid past its site's cutover, even if the cutover moves,
   or it was told while the prefix was an earlier campaign's new one.
4. A preferred lifetime is never longer than the valid one.
5. A subnet's lifetimes never go up from one answer to the next, whatever is edited or restarted.
   That covers both prefixes, so a campaign's own lifetimes never go up either.
6. The new prefix is advertised from its start date and not before, and the old one stays
   preferred until then. From that date, the new prefix, its lifetimes and the date can't change.
7. Only engineers can see or change the plan. A token that's given to scripts can only fetch.
8. No two prefixes overlap, in one campaign or across campaigns, so no /64 is advertised twice.
9. Deleting a campaign, at any stage, never lets a later one cut a prefix over while hosts may still
   hold it from our answers.
10. A name that has never fetched a subnet is never given an empty answer.
11. No subnet becomes live or retired unless each router that it lists has an unexpired last answer
    with its new prefix.
12. A router is never shown as current on the strength of another router's fetch, an engineer's, or
    an expired one.
13. A router is replaced on all of its subnets or on none, even if the service crashes. A refused
    replacement changes nothing.
14. A replacement changes no subnet's site, status, prefixes or lifetimes, and no site's cutover or
    `promised_until`.
15. No correction puts a campaign's start date in the past, and a refused one changes nothing.
16. Every ID that the service shows, in a reply or the sheet, is accepted back as the same subnet.

## Other rules
- A cutover can't be set in the past, or less than 3 days after the start date.
- A subnet can go live only from the start date. It can go back to staged, is retired only from
  live, and then stays retired.
- A subnet becomes live or retired only if every router that it lists is current, which is checked
  after the rules above. Dropped routers don't count, and a status stays whatever routers do later.
- Any fetch counts as advertised, even an engineer's. Lists and sheets don't.
- A router's last answer is the latest 200 that its fetch got with a script's token, even an empty
  one. Fetches from before the service kept last answers don't count.
- A last answer outlasts its campaigns, but gives no state on a later campaign's subnets. It can be
  forgotten only while no subnet lists the router, and that changes nothing else.
- A dropped router stays dropped, even past its answer's `use_until`, until it fetches again, is
  listed again or is forgotten.
- Replacing a router forgets it, even on subnets that had dropped it earlier. Its name can still be
  listed again.
- A replacement hands over none of the old router's fetches (rules 10 and 12). The new router's
  states go by its own last answer.
- A subnet that has been fetched can't be deleted. It can move to another site only if everything
  fetched for its present site runs out by the other's cutover.
- A site can be deleted only when it has no subnets.
- From its start date, a campaign can be deleted only once every fetched subnet is retired and the
  old prefix's fetched lifetimes have run out. If it was ever fetched, its whole new prefix then
  counts as advertised on the day of the deletion.
- What a deleted campaign advertised holds back every site of a later campaign whose old prefix
  overlaps it, whichever subnets the two have.
- After its cutover, the old prefix stays in each answer with lifetimes of 0.
- Any script's token can fetch for any router.
- A campaign that's entered under a deleted one's name is another campaign, which no router has
  fetched yet. Fetches from before the service gave empty answers don't count either.
- Deleting one campaign can cause an empty answer, if the router also fetched from another that
  still exists.
- A fetch ignores idempotency keys, so it's never given an earlier day's answer.
- A saved campaign keeps lifetimes or prefixes that a new one would be refused, and its start date
  can still be corrected.
- A filter that's sent empty, as in `?ready=`, filters nothing.
- A list refuses the first query name that it doesn't take, ahead of a bad value or a missing
  campaign.
- Names have 1 to 64 lower-case letters, digits, dots, dashes or underscores, and begin with a letter
  or a digit.
- There can be 100 campaigns, each with 10,000 sites and 65,536 subnets. A subnet can have 8 routers,
  and a router 4,096 subnets.
