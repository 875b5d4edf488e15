# Reviews

## 2027-01-06, at ca16cfe
I found two bugs, both of speed, and no wrong figure or lost data. Times are from four cores, with the
database on the same machine.

### What I tried
- 150 random histories against a separate minute-by-minute model, through two servers. They had rings,
  dated links, disagreeing probes, blips, edited windows and small caps, and then a close, late reports,
  renames and corrections. The live figures, every version and each correction's changes agreed, names too.
- Odd names, ids, times, months and queries, paging, a stranger and the wrong roles.
- Repeated and reused keys, and races on two servers for a name, a key and a correction.
- Killing the server during a correction, and then repeating its key from a client that gave up every
  five seconds. It was issued once.
- Closing and correcting 27 million stretches with up to eight causes each, and 100 customers with a
  stretch in every minute. Each took under a minute.

### Bugs
**1. A month that's within README.md's limit can't be closed, if links run both ways and the core fails often.**
- *Input.* Add devices 1 to 1,000, with only 1 in the core, and 3,000 customers. Link 1 to each of 2 to
  50. Link both `2 + e % 49` and `2 + (e + 1) % 49` to each device `e` from 51 on. Add the reverse of
  each of those links. Link device `51 + c % 950` to each customer `c`. Date all links before December
  2026. One probe reports device 1 every five minutes of that December, down and up in turn, and
  nothing else. Then `POST /months/2026-12/close`.
- *Right answer.* 201, with 3,000 changed customers. That's 13.4 million stretches, and README.md says
  that ten minutes is enough for 27 million on a network of this size.
- *What it did.* 503 after 600 s, and the month stayed open. Without the reverse links, the same reports
  in another month closed in 20 s. With them, one day of those reports took 26 s, and a week took 184 s.
- *One long outage is slow too.* A like network had two core devices, with every device polled at its
  own second and down in 2% of polls. It closed in 163 s. With both cores then down for two days, a
  correction took 476 s.

**2. Renaming many customers during a close or a correction holds up probes and readers.** This is minor.
- *Input.* Close the month above without its reverse links. Report device 1 down at 00:06 on some day,
  and correct everyone. Meanwhile 14 clients each keep renaming a different customer, five times a
  second, and a probe sends single reports.
- *Right answer.* Only the renames wait. README.md says that probes don't wait for a close or a correction.
- *What it did.* A report waited 6.4 s, as long as the renames did, and a read of another month waited
  6.2 s. With 27 million stretches and 24 clients, both waited 18 s. With 8 clients, neither took 0.1 s.
  No request failed.

### For the owner to decide
README.md or NOTES.md names each of these, and I saw each.
1. **A mistyped name in a closed month can't be put right** unless some minutes have changed too. After
   a rename alone, a correction gets 409 `no_change`.
2. **A correction can rename a customer's statement without listing them.** `Acme` was renamed
   `Acme Ltd`, and a correction for everyone was issued for an outage of `Birch`. Version 2 has
   `Acme Ltd`, but its changes list only `Birch`.
3. **A version can show two customers under one name.** Close December, rename `Acme`, and add a new
   `Acme`. December then lists `Acme` with 60 minutes and `Acme` with 0, so crediting by name could pay
   the wrong one.
4. **A build from before renames still starts on the database, and shows issued statements differently.**
   e9a964f showed `Acme Ltd` in a version that was issued to `Acme`.
5. **A revoked probe's last "down" stands.** One of 20 December gave 16,680 minutes of downtime in that
   month. Only another report on the device ends it.

A tie that's followed by silence does the same, as an earlier ticket settled.
