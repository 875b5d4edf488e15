# Notes

## Open questions
- **What is the cap a cap on?** It's taken to be the exempt minutes of one customer in one calendar
  month, since a cap on each window could be dodged by declaring more windows.
- **Is a customer down if every path is lost, but a probe says that their device is up?** They're
  taken to be down, since the probe may be on the far side of the break. So a path that nobody
  recorded can't save them.
- **Is a minute exempt if planned work and a real failure cause it together?** It's taken not to be.
  Every device that's blamed for the minute has to be under maintenance.
- **May a window be declared during an outage, or be of any length?** It may, and it excuses the
  outage from then on. The spec asks for no period of notice. So one window that runs to the year 9999
  excuses its device's failures, up to the cap, in every month.
- **Should one probe's word outlast the majority's?** It does, if it's the newest and all then fall
  silent. Two probes say "up" at 10:00 and a third says "down" at 10:00:20: the device is down from
  10:10 until the next report, even if that's weeks away. The other way round, a six-hour outage
  counts as ten minutes. Instead, the last verdict could stand, or each probe's last vote.
- **What if a probe says "down" and "up" of the same instant?** "Down" wins. So if a probe that
  reports only changes stamps a blip's two ends with the same second, the device stays down until its
  next change. Instead, "up" could win, or the second report could be refused.
- **Should there be a way to withdraw a report?** There's none, and a report of any age is accepted.
  So a probe with a wrong clock or a stolen token can change any past month, and revoking it undoes
  nothing.
- **Should a month be closed once it's billed?** None is. Ending a link with a past date can take a
  month's downtime to nothing, and the link doesn't show who did that, or when.
- **May raising the cap excuse the past?** It does within the current month, where minutes that were
  `over_cap` become `exempt`. Instead, a new cap could begin with the next month.
- **Should simultaneous failures' shares even out over a month?** They needn't. Whose turn it is goes
  by the clock, so if two devices fail together for a minute at 02:00 each night, one is charged all
  31 minutes and the other isn't listed in `devices`. Instead, each odd minute could go to the one
  that's been charged least, or minutes could be split.
- **Should a customer with no recorded path be flagged?** They aren't, and upstream failures cost them
  nothing. A link counts from now by default, so a network that's entered without `since` shows no
  downtime for earlier months.

## Rules that must always hold
1. Upstream failures are blamed only while every path from the core is lost. If one path survives,
   a device's downtime is its own.
2. No minute is counted twice, and none is lost: a customer's stretches hold just the minutes in
   which they were offline, and never overlap. The devices' shares add up to the customer's downtime,
   and a device is only charged for minutes that it caused.
3. Maintenance excuses only time after it was declared, and editing a window never changes what it
   excused in the past.
4. No customer has more time excused in a month than the cap.
5. The same reports give the same answer, however late, out of order or often they arrive.
6. Only probes report, only operators declare maintenance, and only administrators change the
   network, the cap and the accounts. A probe's token can read no one else's reports.
7. A write that's repeated under its idempotency key changes nothing more.

## Other rules
- A late report, or a link that's added or ended with a past date, changes a past month's statements.
- A report may be up to five minutes ahead of the database's clock. One that's further ahead, or that
  names no device, refuses its whole batch.
- Revoking a probe's token leaves its reports. If its last word was "down", the device stays down
  until some probe reports on it again.
- A customer with no link has no downtime. If one with no recorded path from the core is down, their
  own devices get the blame.
- A link's end can be moved earlier but not later. Ending it before it began means that it never
  counted. The same pair can't be linked again while their link has no end.
- `DELETE /links/:id` reads only `?at=`. With the time under another name, or in a body, the link
  ends now.
- Links have a direction, so a ring that works both ways needs a link each way.
- Any operator may edit or cancel any window, or give a canceled one new times. A window keeps its
  device, and what it has already excused.
- A window may have times in the past. It's accepted, and its `excuses` shows what it's worth.
- A month that's over keeps its cap. Changing the current month's cap applies to all of that month.
- Accounts, devices and customers have unique names of up to 200 characters, and can't be changed or
  deleted. That includes an account's role, and whether a device is in the core.
- Account 1 is the administrator whose token is `ADMIN_TOKEN`. No route can replace or revoke that.
- Times are in the years 1970 to 9999. A month that hasn't begun has no downtime.
