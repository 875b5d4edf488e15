# Notes

## Open questions
- **What is the cap a cap on?** It's taken to be the exempt minutes of one customer in one calendar
  month, since a cap on each window could be dodged by declaring more windows.
- **Is a customer down if every path is lost, but a probe says that their device is up?** They're
  taken to be down, since the probe may be on the far side of the break. So a path that nobody
  recorded can't save them.
- **Is a minute exempt if planned work and a real failure cause it together?** It's taken not to be.
  Every device that's blamed for the minute has to be under maintenance.
- **May a window be declared during an outage?** It may, and it excuses the outage from then on. The
  spec asks for no period of notice.

## Rules that must always hold
1. Upstream failures are blamed only while every path from the core is lost. If one path survives,
   a device's downtime is its own.
2. No minute is counted twice, and none is lost: a customer's stretches never overlap, and the
   devices' shares add up to the customer's downtime.
3. Maintenance excuses only time after it was declared, and editing a window never changes what it
   excused in the past.
4. No customer has more time excused in a month than the cap.
5. The same reports give the same answer, however late, out of order or often they arrive.
6. Only probes report, only operators declare maintenance, and only administrators change the
   network, the cap and the accounts.
