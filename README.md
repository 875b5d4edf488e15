# Outage attribution

This is an HTTP service that tells a network company which failure caused each stretch of a customer's
downtime. Administrators record which devices feed which others, probes report devices as up or down,
and operators declare maintenance windows. From those, the service works out how much downtime each
customer had in a month, which devices caused it, and how much of it was exempt as maintenance.

When a month is over, an administrator closes it, which fixes every customer's statement. If reports
arrive after that, a correction issues a new version, and the earlier ones stay on the record.

## An example
This script starts the server, records a network and an outage, closes the month, and then corrects
it. Run it from the top of the project. It needs Stet, Postgres, curl and openssl to be installed.

```sh
# Start the server on a new, temporary database, and wait until it answers.
stet build
export ADMIN_TOKEN=$(openssl rand -hex 16)
DATABASE_URL= DATA=$(mktemp -d) kit/bin/with-database tmp/main > tmp/server.log 2>&1 &
SERVER=$!
curl -s --retry 60 --retry-delay 1 --retry-connrefused -o /dev/null 127.0.0.1:8080/healthz

# `call` takes a token and a path. If it's also given a body, it sends a POST.
call() { curl -s "127.0.0.1:8080$2" -H "Authorization: Bearer $1" ${3:+--json} ${3:+"$3"}; echo; }

# The core (1) feeds north (2) and south (3). They both feed the edge (4), which serves Acme.
call $ADMIN_TOKEN /devices '{"name":"core","is_core":true}'
for name in north south edge; do call $ADMIN_TOKEN /devices '{"name":"'$name'"}'; done
call $ADMIN_TOKEN /customers '{"name":"Acme"}'
link() { call $ADMIN_TOKEN /links '{"upstream_id":'$1',"'$2'":'$3',"since":"2026-01-01T00:00:00Z"}'; }
link 1 device_id 2; link 1 device_id 3; link 2 device_id 4; link 3 device_id 4; link 4 customer_id 1

# A probe reports that the edge was down for an hour. For the last 20 minutes, so were both paths to it.
call $ADMIN_TOKEN /accounts '{"name":"pip","role":"probe"}'
PROBE=$(call $ADMIN_TOKEN /accounts/2/token '{}' | cut -d'"' -f4)
outage() {
  call $PROBE /reports '{"reports":[{"device_id":'$1',"status":"down","at":"2026-12-10T'$2':00Z"},
                                    {"device_id":'$1',"status":"up","at":"2026-12-10T'$3':00Z"}]}'
}
outage 4 10:00 11:00; outage 2 09:00 11:00; outage 3 10:40 11:00

# Close the month, and read Acme's statement.
call $ADMIN_TOKEN /months/2026-12/close '{}'
call $ADMIN_TOKEN /customers/1/downtime/2026-12

# Another outage is reported late. See what it changes, and issue that as a correction.
outage 4 14:00 14:30
call $ADMIN_TOKEN /months/2026-12/changes
call $ADMIN_TOKEN /months/2026-12/corrections '{"reason":"The probe reported late."}'

kill $SERVER
```

Acme's statement blames the edge while a path to it survived. North and south share the rest.

```json
{"customer_id":1,"name":"Acme","month":"2026-12","version":1,
 "downtime_minutes":60,"exempt_minutes":0,"unexcused_minutes":60,"cap_minutes":240,
 "devices":[{"device_id":4,"name":"edge","minutes":40,"exempt_minutes":0},
            {"device_id":2,"name":"north","minutes":10,"exempt_minutes":0},
            {"device_id":3,"name":"south","minutes":10,"exempt_minutes":0}],
 "stretches":[{"start":"2026-12-10T10:00:00.000Z","end":"2026-12-10T10:40:00.000Z",
               "minutes":40,"device_ids":[4],"treatment":"unplanned"},
              {"start":"2026-12-10T10:40:00.000Z","end":"2026-12-10T11:00:00.000Z",
               "minutes":20,"device_ids":[2,3],"treatment":"unplanned"}]}
```

The late report leaves that statement as it is. It shows up as a change of 30 minutes, which the
correction then issues as version 2.

```json
{"items":[{"customer_id":1,"name":"Acme","downtime_minutes":30,"exempt_minutes":0,"unexcused_minutes":30,
           "devices":[{"device_id":4,"name":"edge","minutes":30,"exempt_minutes":0}]}]}
```

## Running it
`stet build` writes the server to tmp/main. It reads these settings from its environment:
- `DATABASE_URL` names a Postgres database (14 or later), as in `postgres://user:password@localhost/outages`.
  The server sets up its own tables, and any number of copies can share them.
- `ADMIN_TOKEN` is the first administrator's token, and has to have at least 16 bytes.
- `HOST` and `PORT` say where it listens, which is otherwise 127.0.0.1:8080.

**When you upgrade, upgrade every copy.** An older build still starts on the database, but can do harm:
- A build from before renames would put a customer's new name in their old statements. So upgrade
  before the first rename, and don't go back after it.
- A build from before servers took turns at closing and correcting goes ahead without waiting for one.

## Routes
Send a token as `Authorization: Bearer …` on every route but `GET /healthz`. Times are RFC 3339, and
months are like `2026-12`. A list has up to 100 `items`, and a `next` to pass as `?after=`.

A write gets 400 for a query parameter that isn't listed here, and one that takes no body gets 400 for
any but `{}` or an empty one. A write that's repeated with the same `Idempotency-Key` header within a
day is done once. A token is only shown once, so a repeat of that request gets 409 `already_done`. If
you lost the reply, ask again under a new key.

| Who | Route | Input, where `?` marks what's optional |
|-|-|-|
| admin | `POST /accounts`, `GET /accounts` | `name`, and a `role` of `probe`, `operator` or `admin` |
| admin | `POST`, `DELETE /accounts/:id/token` | Replaces or revokes the account's token |
| admin | `POST /devices` | `name`, `is_core?` |
| admin | `POST /customers` | `name` |
| admin | `PATCH /devices/:id` | A new `name`, `is_core` or both. What's left out or null is kept |
| admin | `PATCH /customers/:id` | A new `name` |
| admin | `POST /links` | `upstream_id`, the `device_id` or `customer_id` that it feeds, and `since?`, **which is now by default** |
| admin | `DELETE /links/:id` | Ends the link now, or at `?at=` |
| admin | `PUT /caps/:month` | `minutes`, from that month until the next that has its own cap |
| admin | `POST /months/:month/close` | |
| admin | `POST /months/:month/corrections` | A `reason` of 1 to 500 characters, and `customer_ids?`, of which there may be 1 to 1,000 |
| probe | `POST /reports` | Up to 1,000 `reports`, each with `device_id`, `at`, and a `status` of `up` or `down` |
| operator | `POST /windows` | `device_id`, `start`, `end` |
| operator | `PUT`, `DELETE /windows/:id` | A new `start` and `end`, or cancels the window |
| operator, admin | `GET /customers/:id/downtime/:month` | `version?` |
| operator, admin | `GET /downtime/:month` | `version?`. It has every customer, without the stretches |
| operator, admin | `GET /months/:month/changes` | `version?` |
| operator, admin | `GET /months/:month/versions` | |
| operator, admin | `GET /devices`, `/customers`, `/caps`, `/windows/:id` | |
| operator, admin | `GET /links`, `/windows`, `/devices/:id/reports` | Filters: `upstream_id`, `device_id` or `customer_id`; `device_id`; `since` |

## How downtime is worked out
These are the main rules. [NOTES.md](NOTES.md) has those that must always hold, and some smaller ones.
- **Minutes.** Time is counted in whole minutes of UTC, up to the last that's over. Each minute is as
  things stood at its first instant, with the links that were in use then.
- **Probes.** A report begins to count in the first minute that starts at or after its time. A
  device's votes are counted only in such a minute, and that verdict stands until the next one, in
  later months too. In a count, each probe's latest report votes if it's under ten minutes old. The
  majority decides, and a tie is down, so **a tie that's followed by silence stays down until the
  next report**. A device's only probe may report just changes, but probes that share a device each
  have to report at least every ten minutes to have a vote in every count. A device that was never
  reported is up.
- **Blips.** If one probe says both "up" and "down" of a device at exactly the same instant, the two
  cancel out, whenever they arrive. Both are still listed. Different probes' reports never cancel.
- **Downtime.** A customer is down while no path of working devices leads to them from a core device.
  If no such path is recorded at all, they're down only while all of their own devices are.
- **The core** is the devices whose `is_core` is true now, for all time. So changing it changes the live
  figures of every month at once, and a closed month needs a correction. Even the last core device may
  be taken out.
- **Blame.** A device that's down while a path to it survives is a failure of its own. On each lost
  path, the one of those that's nearest the customer is blamed.
- **Shares.** The minutes of a customer's month that have exactly the same blamed devices go to those
  devices in turn, from the lowest id, whatever their treatment. Each set of devices has its own round,
  which starts afresh for each customer and month. An exempt minute is exempt for the device that it
  went to. Every device that's blamed in some stretch is in `devices`, even with 0 minutes.
- **Maintenance.** A minute is `exempt` if every device blamed for it had a window that covered it,
  as that window stood when the minute began. A customer's first 240 such minutes in a month are
  exempt, unless another cap is set, and the rest are `over_cap`. Other downtime is `unplanned`.

## Closing and correcting a month
- **Closing** issues version 1, which has every customer's statement as of one instant. It gets 409
  `month_not_over` or `already_closed` if it can't. A month never reopens.
- **Reading.** Version 0 is the live figures, in which late reports and backdated links still count.
  The downtime routes read the latest version by default, or 0 if the month is open, and say which in
  `version`. One that hasn't been issued gets 404. A customer has no downtime in the versions from
  before they were added.
- **Changes.** A customer has changed if their stretches differ at all, even with equal totals. The
  list compares the live figures with the latest version. With `?version=N` it compares version N with
  the one before, and version 1 with no downtime. An item has `customer_id`, `name`,
  `downtime_minutes`, `exempt_minutes`, `unexcused_minutes`, and the `devices` whose minutes differ.
  Each number of minutes is new less old. **A page may be short or empty and still have a `next`.**
- **Correcting** issues the next version. The customers who are named, or else all, get their live
  statements as of one instant, and the rest keep theirs. It gets 409 `no_change` if none of them has
  changed, and 400 for an unknown id. In an open month, changes and corrections get 409 `not_closed`.
- **The record.** Both writes answer 201 with `month`, `version`, `issued_at`, `account_id`,
  `changed_customers` and, for a correction, `reason`. The list of versions has those, oldest first.

## Renaming
To rename a device or a customer, `PATCH` it with a body like `{"name":"Acme Ltd"}`. That answers 200
with the device or customer, or 409 `name_taken` if another has that name. It moves no minute. The
lists and the live figures have the new name at once.

**An issued version keeps its names,** so a closed month shows the old ones unless you ask for
`?version=0`. A customer's statement gets the new ones with the next correction that covers them. A
rename alone isn't a change, so it can't be issued by itself.

## What's proved, and what's tested
`stet prove --thorough` checks the proofs, and `stet test --thorough --scripts` runs the tests.

These rules are proved of the code that works out the figures, for every input. Reading the database
and saving to it are only tested, and so is reading back a closed month. No proof says that an
answer comes within a request's time and memory.
- **Probes.** A device is found down in exactly the minutes that the rules above say, and never
  before some probe has said so. It only goes down or comes up when a report begins to count, and a
  blip changes nothing. That depends only on which reports there are, and not on their order or on
  repeats. The old reports that are skipped couldn't change a month, given the last uncanceled report
  before it. Finding that report is only tested.
- **Blame.** Given the links and which devices are down, exactly the devices that the rule above
  names are blamed. A customer with a working path has no downtime. If a path survives to each of
  their devices, no other device is blamed. No working device is blamed, nor one upstream that has no
  surviving path itself. When a customer is offline, every path to them has a blamed device on it.
- **A statement,** which is one customer's figures for a month. Given the dated links and each device's
  outages, it holds every minute in which they were offline, with that minute's causes, and no other
  minute. Its stretches never overlap, and they add up to its totals.
- **Shares.** Each device's share is the minutes that were its turn, and the shares add up to the
  totals. The minutes that have the same blamed devices are shared equally to within one, both in a
  stretch and over the month. Exactly the devices that were blamed are listed, and none has more
  minutes exempt than it was charged.
- **The cap.** Given what each device's windows excuse, a minute is `unplanned` exactly when one of
  its causes wasn't under maintenance. Of the other minutes, the earliest are exempt, up to the cap and
  never beyond it, and the rest are `over_cap`.
- **A window.** Given its revisions (its declaration and each edit), it excuses a minute only if it
  already covered that minute when the minute began. An edit changes nothing about earlier minutes.
- **Live replies.** A customer's totals, shares and stretches are those of their own statement. A page
  has one item for each customer that was read, in order.
- **Who has changed.** Given what was last issued to a customer, they're found changed exactly when
  their live stretches differ from it. Their new figures are then their whole live statement. The same
  stretches always have the same totals and shares. It's only tested that touching stretches are joined,
  which keeps the same minutes from looking like a change.
- **A change.** Given the old figures and the new, each number is new less old, in all and for each
  device. Just the devices that differ are listed, in order of id. So a run of changes adds up from its
  first figures to its last. Fetching the right figures to compare is only tested.
- **New names.** Putting new device names on a statement's totals changes none of their numbers. That
  a device has the right name in a reply, live or issued, is only tested.

These are checked as the program runs:
- A device's reports are read in order of time. If they weren't, the request would fail.
- The database refuses a revision of a window that's backdated, altered or deleted.
- It refuses to alter or delete a version or its statements, or to hold more or fewer of those than the
  version's `changed_customers`. It guards a version's names in the same way, and the name that a
  customer was added with.
- It refuses a name that another device has, or for a customer one that another customer has.

The rest is only tested:
- **Reading the database.** Tests check that no report, link, window or customer is missed, that the
  month has the right bounds and cap, and that counting stops at the present. The whole server is
  compared with a minute-by-minute model, on random histories of three customers and two core devices
  across the end of a month. Other tests walk 103 customers through pages, end a read among the reports
  of one instant, and scatter blips around the start of a month.
- **Versions.** Tests check which customers a correction covers, and that each one's figures are saved
  and read back in each version. Random late reports, links and corrections are compared with the model.
  Other tests race corrections on one server and on two, repeat keys, and crash one partway.
- **Closing beside other requests.** Tests check that servers take turns, even if one is killed or
  frozen, and that no other request waits while a version is saved, or makes that start again.
- **Changing the core.** Tests check that the live figures follow it, and that issued versions don't.
  Random changes are part of both comparisons with the model.
- **Renames.** Tests check that renaming moves no minute, and that each version and its changes keep
  their names. Random renames are compared with the model. Other tests race for a name on one server and
  on two, rename while a version is saved, and rename in a database from before there were renames.
- **Replies.** Tests check their JSON, their month and version, and the order of a statement's devices.
- **Access.** Tests check who may use each route, and that a probe can't tell what another has reported.
- **Writing.** Tests cover refusals, stray queries and bodies, retries and simultaneous writes, and check
  that a slow request can't backdate a window.
- **Speed.** Tests check that failures and maintenance off a customer's path don't slow the search for
  causes, and that customers who are cut off together share one search.

The scripts in test/ run the built server on large inputs:
- most_stretches.py reads, closes and corrects statements that have a stretch in every minute.
- large_network.py reads a month of 10,000 devices in two-way rings.
- racing_closes.py has two servers race to close, correct and rename, while a probe reports.
- closing_under_stress.py closes and corrects beside other requests, on hard networks, and while a
  server is killed or frozen.

The last two normally run on a day or two of reports, and the last leaves out six of its nine cases,
including the frozen server. The scripts of the same names in slow/ run them in full.

## Limits, and how long it takes
Each live answer is worked out afresh, from the month's reports of every device that's upstream of its
customers. Where links run both ways, that's the whole network. A request gets 504 after two minutes.
These times are from four cores, with the database on the same machine.

| The month | One customer | A page of 100 |
|-|-|-|
| 121 devices, 5.4 million reports | 0.3 s | 2 s |
| 10,000 devices in two-way rings, 30,000 outages | 4 s | 7 s |
| The same, with links added in 500 different minutes | 7 s | 16 s |
| The same, in about 5,000 | 19 s | 75 s |

Many large requests at once use up the database's connections, and then probes wait too.

An issued version is read in milliseconds. A page of changes that aren't yet issued takes as long as a
page of live figures.

**The limit on closing and correcting** is ten minutes and 1 GiB of memory for a request. That's enough
for 3,000 customers on 1,000 devices that are polled every five minutes, with up to 27 million stretches
among the customers who have changed, or about 9,000 each. A request that passes either limit fails, and
issues nothing. **Two kinds of month of that size can still run out of time:**
- Dozens of devices are down together, and each of them is to blame for most of the network, thousands
  of times or for many days. With 49 that failed every ten minutes, above a two-way mesh of the other
  950, the work took about ten minutes. If they were down for two days while others failed, it took six.
- There are tens of thousands of links, and some device fails in nearly every minute. With 19,000 links
  the work took four minutes, and it grows with their number.

A server works on one close or correction at a time, so probes don't wait for them. Those for the same
month also take turns across servers, and one that dies holds up the others for ten seconds. Time in
those queues counts toward the ten minutes. Have your client wait that long, or repeat its
`Idempotency-Key`. Other writes can't make one fail, and a rename waits only for the moment of its commit.

| 3,000 customers on 1,000 devices | Closing, or correcting everyone |
|-|-|
| 8.9 million reports, with 18,000 outages | 20 s |
| The same, with links that run both ways | 28 s |
| The same as the first, with every link added in a different minute | 44 s |
| Everyone is down at every poll, for alternating causes: 27 million stretches | 72 s, and 700 MB |
| The core fails every ten minutes: 13 million stretches | 22 s |
| The same, with links that run both ways | 50 s |
| Two-way links or rings, and each device down in 2% of polls, even with the core down for two days | 150 s |
