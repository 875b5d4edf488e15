# Reviews

## 2027-01-06, at ca16cfe
I found two bugs, both of speed, and no wrong figure or lost data. Times are from four cores, with the
database on the same machine.

### What I tried
- 150 random histories against a separate minute-by-minute model, through two servers. They had rings,
  dated links, disagreeing probes, blips, edited windows and small caps, and then a close, late reports,
  renames and corrections. The live figures, every version and each correction's changes agreed, names too.
- Odd names, ids, times, months and queries, paging, a stranger and the wrong roles.
- Repeated and reused keys, and races on two servers for a name, a key and a correction.
- Killing the server during a correction, and then repeating its key from a client that gave up every
  five seconds. It was issued once.
- Closing and correcting 27 million stretches with up to eight causes each, and 100 customers with a
  stretch in every minute. Each took under a minute.

### Bugs
**1. A month that's within README.md's limit can't be closed, if links run both ways and the core fails often.**
- *Input.* Add devices 1 to 1,000, with only 1 in the core, and 3,000 customers. Link 1 to each of 2 to
  50. Link both `2 + e % 49` and `2 + (e + 1) % 49` to each device `e` from 51 on. Add the reverse of
  each of those links. Link device `51 + c % 950` to each customer `c`. Date all links before December
  2026. One probe reports device 1 every five minutes of that December, down and up in turn, and
  nothing else. Then `POST /months/2026-12/close`.
- *Right answer.* 201, with 3,000 changed customers. That's 13.4 million stretches, and README.md says
  that ten minutes is enough for 27 million on a network of this size.
- *What it did.* 503 after 600 s, and the month stayed open. Without the reverse links, the same reports
  in another month closed in 20 s. With them, one day of those reports took 26 s, and a week took 184 s.
- *One long outage is slow too.* A like network had two core devices, with every device polled at its
  own second and down in 2% of polls. It closed in 163 s. With both cores then down for two days, a
  correction took 476 s.

**2. Renaming many customers during a close or a correction holds up probes and readers.** This is minor.
- *Input.* Close the month above without its reverse links. Report device 1 down at 00:06 on some day,
  and correct everyone. Meanwhile 14 clients each keep renaming a different customer, five times a
  second, and a probe sends single reports.
- *Right answer.* Only the renames wait. README.md says that probes don't wait for a close or a correction.
- *What it did.* A report waited 6.4 s, as long as the renames did, and a read of another month waited
  6.2 s. With 27 million stretches and 24 clients, both waited 18 s. With 8 clients, neither took 0.1 s.
  No request failed.

### For the owner to decide
README.md or NOTES.md names each of these, and I saw each.
1. **A mistyped name in a closed month can't be put right** unless some minutes have changed too. After
   a rename alone, a correction gets 409 `no_change`.
2. **A correction can rename a customer's statement without listing them.** `Acme` was renamed
   `Acme Ltd`, and a correction for everyone was issued for an outage of `Birch`. Version 2 has
   `Acme Ltd`, but its changes list only `Birch`.
3. **A version can show two customers under one name.** Close December, rename `Acme`, and add a new
   `Acme`. December then lists `Acme` with 60 minutes and `Acme` with 0, so crediting by name could pay
   the wrong one.
4. **A build from before renames still starts on the database, and shows issued statements differently.**
   e9a964f showed `Acme Ltd` in a version that was issued to `Acme`.
5. **A revoked probe's last "down" stands.** One of 20 December gave 16,680 minutes of downtime in that
   month. Only another report on the device ends it.

A tie that's followed by silence does the same, as an earlier ticket settled.

## 2027-01-07, at 71d1cdf
I found two bugs. In each, a close or a correction that's within README.md's limit fails because of
other ordinary requests. I found no wrong figure or lost data. The code hasn't changed since the review
above, so its two bugs still stand.

### What I tried
- Closing and correcting beside other writes, with and without keys, on one server and on two.
- Cutting the database connection while a correction read, and while it saved, and then repeating its
  key. It was issued once. After `pg_dump` and `pg_restore`, the versions that I compared read the same.
- The present month by the real clock: declaring a window during an outage, canceling it, reviving it
  with past times, and lowering the cap. No earlier minute was excused.
- 32 clients on two servers adding windows, devices and links, editing one window, and sending the same
  reports. Two customers swapping names, and 3,000 renames of devices while six probes polled them all.
- A window with 100,000 revisions, paging through reports a microsecond apart, odd reasons, repeated
  JSON fields, and 13 wrong ways to give a link's end.
- 3,000 customers on 1,000 devices in 20 two-way rings, with no core failure. With 18,000 outages it
  closed in 115 s. With each device down in 2% of polls it took 530 s, which is near the limit. That may
  be bug 1 above again.

### Bugs
Both use the month of bug 1 above, **without** its reverse links. That's 13.4 million stretches, half of
README.md's limit, and by itself it's closed or corrected in about 30 s.

**1. A large close or correction fails if it has an `Idempotency-Key`, and other writes have keys too.**
- *Input.* Begin with a database in which no key has been used. An operator sends `POST /windows` once a
  second, each under a new key, for a time in the present month. Meanwhile, send
  `POST /months/2026-12/close` under a key, to the same server.
- *Right answer.* 201. README.md tells clients to use a key here, and those windows have no bearing on
  December.
- *What it did.* 503 "it can't be done now" after 35 s, and the month stayed open. Repeating the key, as
  README.md advises, got 503 after 10 s, 503 after 29 s, and then 201. The log says "A transaction
  conflicted with others on every try".
- *Corrections fail too,* and adding customers under keys has the same effect as windows. With 34 keys
  in the database and `vacuum analyze acted_once` before each, three corrections in a row got 503, after
  58, 149 and 145 s.
- *When it worked.* It got 201 if either side had no key, if the windows came two seconds apart, or if
  the database already held 5,000 keys. So did a month of just 18,000 outages, at any rate of windows.

**2. Small corrections on one server keep a large one on another from ever being issued.**
- *Input.* Run two servers on one database. Close the month, and report device 1 down at 09:26 on 2
  December, which changes every customer. Ask the first server to correct everyone. Every 20 s, ask the
  second to correct one customer, a different one each time. No request has a key.
- *Right answer.* 201 in about a minute. README.md says that any number of copies can share a database,
  and that ten minutes is enough for twice this month. On one server, corrections take turns.
- *What it did.* 503 after 600 s, with nothing issued for the other 2,971 customers. The 29 small ones
  each got 201 within 0.1 s. Once they stopped, the same request got 201 in 29 s.

### For the owner to decide
README.md or NOTES.md names each of these, and I saw each.
1. **Three changes at one instant count as none.** A probe that reports only changes, stamped to the
   second, said "down" at 10:00 on 11 December, and then "up", "down" and "up", all of 11:00:05. The
   customer got 29,640 minutes for an hour's outage. The other way round, a six-hour outage got none.
   The ticket on blips settled a pair, and this follows from its rule that repeats make no difference.
2. **A device that's put in the core by mistake stays there, and hides every failure above it.** Its
   customer had 0 minutes for an hour in which the real core was down. `is_core` can't be changed, and a
   replacement device wouldn't have the old one's reports.
3. **A month that's over can't be given a cap, even if it's still open.** So history that's loaded into
   a new installation always has 240 minutes. `PUT /caps/2026-12` got 409 `month_is_over`.
4. **Readers can hold up probes.** With 8.6 million reports in the month, 30 simultaneous reads of a
   live page made a report wait 3.8 s. With 8 reads it waited 0.1 s. No request failed.
