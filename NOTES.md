# Notes

## Rules that must always hold
1. Upstream failures are blamed only while every path from the core is lost. If one path survives,
   a device's downtime is its own.
2. No minute is counted twice, and none is lost. A customer's stretches hold just the minutes in which
   they were offline, and never overlap, and the devices' shares add up to that downtime. A device is
   only charged for minutes that it caused. Devices that are blamed together share those minutes to
   within one a month, and every one of them is listed.
3. Maintenance excuses only time after it was declared, and never more of a customer's month than the
   cap. Editing a window never changes what it excused in the past.
4. The same reports give the same live figures, however late, out of order or often they arrive. A
   device goes down or comes up only when a report on it begins to count. If one probe says both "up"
   and "down" of a device at one instant, every answer is as if it had said neither.
5. The live figures depend on which devices are in the core now, and never on when that was set.
6. Only probes report, only operators declare maintenance, and only administrators change the
   network, the cap and the accounts, or close and correct a month. A probe's token can read no one
   else's reports, and no figures.
7. A write that's repeated under its idempotency key changes nothing more.
8. A write refuses a query parameter or a body that it doesn't read, with 400 and no change. So a
   link's time is either used or refused, and is never taken to be now because it was misplaced.
9. A version is issued whole or not at all, with whole statements that are all as of one instant, so it
   keeps rules 2 and 3. Its statements and their names then never change, and its month never reopens.
   Even simultaneous requests never issue a change twice, or put older figures in place of newer ones.
10. For each customer, and each of their devices, the changes of versions 1 to N add up to version N.
    The latest version plus the changes not yet issued gives the live figures.
11. A close or correction that's within README.md's limit is issued, whatever ordinary writes arrive
    meanwhile on any server, and probes don't wait for it.
12. No two devices ever have the same name at once, nor two customers, even when requests arrive
    together. A rename moves no minute.

## Other rules
### Accounts and names
- Account 1 is the administrator whose token is `ADMIN_TOKEN`. No route can replace or revoke that.
- Accounts, devices and customers have unique names of 1 to 200 characters, which are compared exactly.
  A rename frees the old name at once.

### Times and reports
- Times are in the years 1970 to 9999, and are kept to the microsecond, so reports that differ only by
  less are of the same instant.
- A report may be up to five minutes ahead of the database's clock. One that's further ahead, or that
  names no device, refuses its whole batch.
- A probe's reports still count after its token is revoked. If they left a device down, it stays down
  until some probe reports on it again.

### Links
- Links have a direction, so a ring that works both ways needs a link each way.
- A link's end can be moved earlier but not later. Ending it before it began means that it never
  counted. The same pair can't be linked again while their link has no end.
- A customer with no link has no downtime. If one with no recorded path from the core is down, their
  own devices get the blame.

### Maintenance
- Any operator may edit or cancel any window, or give a canceled one new times. It keeps its device.
- A window may have any length, and times in the past. Its `excuses` shows what it's worth.
- A month that's over keeps its cap. Changing the current month's cap applies to all of that month.

### Closed months
- A month is over at midnight UTC, by the database's clock. Months close in any order.
- A request that's waiting for another server to finish with its month holds up the closes and
  corrections of every month on its own server.
- A correction whose `customer_ids` is null covers everyone. Repeated ids count toward the 1,000.
- A negative `version` is one that hasn't been issued, and an empty one is the default.
- A correction gives every customer that it covers the names of that instant, even one who hasn't
  changed. A version's changes have that version's names, and those not yet issued have today's.
- In the versions from before they were added, a customer has the name that they were added with. A
  version can show two customers under one name, if it passed from one to the other.
