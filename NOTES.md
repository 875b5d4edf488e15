# Notes

## Open questions
None.

## Rules that must always hold
1. Upstream failures are blamed only while every path from the core is lost. If one path survives,
   a device's downtime is its own.
2. No minute is counted twice, and none is lost: a customer's stretches hold just the minutes in
   which they were offline, and never overlap. The devices' shares add up to the customer's downtime,
   and a device is only charged for minutes that it caused.
3. Maintenance excuses only time after it was declared, and editing a window never changes what it
   excused in the past.
4. No customer has more time excused in a month than the cap.
5. The same reports give the same live figures, however late, out of order or often they arrive.
6. Only probes report, only operators declare maintenance, and only administrators change the
   network, the cap and the accounts, or close and correct a month. A probe's token can read no one
   else's reports, and no figures.
7. A write that's repeated under its idempotency key changes nothing more.
8. A device goes down or comes up only when a report on it begins to count.
9. If one probe says both "up" and "down" of a device at one instant, every answer is as if it had
   said neither.
10. Devices that are blamed together share those minutes to within one a month, and every device
    that's blamed in a stretch is in `devices`.
11. A link's time is either used or refused. It's never taken to be now because it was misplaced.
12. Every write refuses a query parameter that it doesn't read, with 400 and no change. One that takes
    no body likewise refuses any but an empty one or `{}`.
13. A customer's statement in an issued version never changes, whatever arrives later. That includes
    the names in it. A closed month never reopens.
14. For each customer, and each of their devices, the changes of versions 1 to N add up to version N.
    The latest version plus the changes not yet issued gives the live figures.
15. A version is issued whole or not at all. The statements that it issues are whole, and all as of one
    instant, so every version keeps rules 2 and 4.
16. Simultaneous requests never issue the same change twice, and a version never puts older figures in
    place of newer ones.
17. A rename moves no minute: all totals, shares and stretches have the numbers that they had.
18. No two devices ever have the same name at once, nor two customers, even when requests arrive
    together.
19. A close or correction that's within README.md's limit is issued, whatever ordinary writes arrive
    meanwhile on any server, and probes don't wait for it.
20. The live figures depend on which devices are in the core now, and never on when that was set.

## Other rules
- A late report, or a link that's added or ended with a past date, changes a past month's live figures,
  even if it's closed. No report can be withdrawn, though its own probe can still cancel it by sending
  the opposite.
- A month is over at midnight UTC, by the database's clock. Months close in any order.
- A correction's `customer_ids` may be left out or null, which names everyone. An empty list gets 400,
  and so does one of over 1,000 entries, even if some are repeats.
- Closes and corrections take turns on each server, whatever their months. A request that's waiting
  for another server to finish with its month holds up the rest on its own server.
- A negative `version` is one that hasn't been issued, and an empty one is the default.
- Times are kept to the microsecond, so reports that differ only by less are of the same instant.
- A report may be up to five minutes ahead of the database's clock. One that's further ahead, or that
  names no device, refuses its whole batch.
- Revoking a probe's token leaves its reports. If they left a device down, it stays down until some
  probe reports on it again.
- A customer whose paths are all lost is down, whatever is said of their own device.
- A customer with no link has no downtime. One with no recorded path from the core isn't flagged, and
  if they're down, their own devices get the blame.
- A link's end can be moved earlier but not later. Ending it before it began means that it never
  counted. The same pair can't be linked again while their link has no end.
- Links have a direction, so a ring that works both ways needs a link each way.
- Any operator may edit or cancel any window, or give a canceled one new times. A window keeps its
  device, and what it has already excused.
- A window may have times in the past. It's accepted, and its `excuses` shows what it's worth.
- A window may be of any length, and one that's declared during an outage excuses it from then on.
- A month that's over keeps its cap. Changing the current month's cap applies to all of that month.
- Accounts, devices and customers have unique names of 1 to 200 characters, which are compared exactly.
  A device or a customer can be renamed, which frees the old name at once. Apart from a device's
  `is_core`, nothing else about them can be changed, nor anything about an account. None can be deleted.
- A rename isn't a change to a closed month, so it's no ground for a correction. But a correction gives
  every customer that it covers the names of that instant, even one who hasn't changed.
- A version's changes have that version's names, and those not yet issued have today's.
- In the versions from before they were added, a customer has the name that they were added with. A
  version can show two customers under one name, if it passed from one to the other.
- Account 1 is the administrator whose token is `ADMIN_TOKEN`. No route can replace or revoke that.
- Times are in the years 1970 to 9999. A month that hasn't begun has no downtime.
