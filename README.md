# Service health models

This HTTP service tells a bank's overnight staff whether a failed machine matters.

Architects describe what each business service needs, such as two of its three databases. Monitors report
whether each machine is up or down. Operators then see which services are healthy, which failures are to
blame, and what's one failure away from an outage. They can also ask what maintenance would do, and book
maintenance windows that are checked against each other.

A report expires unless it's renewed, and its machine is then unknown. A service is only called healthy if
it would work however the unknown machines turned out.

## A first run

Build the server, give each role a token, and start it:

```sh
stet build
export ARCHITECT_TOKENS=ada:[REDACTED]
export MONITOR_TOKENS=probe:[REDACTED]
export OPERATOR_TOKENS=olga:[REDACTED]
tmp/main
```

Each of those variables is a list of `name:token` pairs, separated by commas. The server listens on `HOST`
and `PORT` (127.0.0.1 and 8080), and keeps its data in the folder that `DATA` names (data).

In another terminal, save a model as the architect. Here, payments needs two of three databases, and each
database needs its own host and the switch that they all share.

```sh
curl -X PATCH 127.0.0.1:8080/model -H 'Authorization: Bearer [REDACTED]' --json '{
  "types": {
    "host": {"kind": "machine"},
    "database": {"kind": "group", "relations": {"host": "host", "switch": "host"},
                 "health": "all of host and any of switch"},
    "app": {"kind": "service", "relations": {"databases": "database"},
            "health": "2 of databases.host"}},
  "components": {
    "db-1": {"type": "host"}, "db-2": {"type": "host"}, "db-3": {"type": "host"},
    "switch": {"type": "host"},
    "ledger-a": {"type": "database", "links": {"host": ["db-1"], "switch": ["switch"]}},
    "ledger-b": {"type": "database", "links": {"host": ["db-2"], "switch": ["switch"]}},
    "ledger-c": {"type": "database", "links": {"host": ["db-3"], "switch": ["switch"]}},
    "payments": {"type": "app", "links": {"databases": ["ledger-a", "ledger-b", "ledger-c"]}}}}'
```

As the monitor, report that three of the four machines are up for the next five minutes:

```sh
curl 127.0.0.1:8080/reports -H 'Authorization: Bearer [REDACTED]' --json '{"reports": [
  {"machine": "switch", "state": "up", "ttl_seconds": 300},
  {"machine": "db-1", "state": "up", "ttl_seconds": 300},
  {"machine": "db-2", "state": "up", "ttl_seconds": 300}]}'
```

The reply is `{"accepted":3,"ignored":[]}`. Now ask about payments, as the operator:

```sh
curl 127.0.0.1:8080/components/payments -H 'Authorization: Bearer [REDACTED]'
```

With line breaks added, the answer is:

```json
{"name":"payments","kind":"service","health":"healthy",
 "conditions":[{"condition":"2 of databases.host","needed":2,"working":2,"unknown":1}],
 "causes":[],
 "other_failures":[{"machine":"db-3","state":"unknown","in_maintenance":false}],
 "single_points_of_failure":["switch"],
 "possible_single_points":["db-1","db-2"]}
```

Nobody has reported on db-3, but payments is healthy without it. Losing the switch would take payments down.
Losing db-1 or db-2 might, since payments would then depend on db-3.

## What's proved, and what's only tested

`stet prove --thorough` checks the proofs, and `stet test --thorough --scripts` runs the tests.

These things are **proved,** for any model, reports and windows:
- **Health is exact.** It comes from the saved model and reports at the time of the request, and an expired
  report counts as unknown. A component is called healthy exactly when it would work however the unknowns
  turned out, and down exactly when it would fail however they turned out.
- **No machine counts twice** toward a count or a capacity, however many routes reach it. A model that
  would count it through two groups is never saved, and nor is one that can't be evaluated.
- **Single points are exact.** Each listed machine would cause an outage if it alone failed now, and none is
  left out. The possible single points and `already_down` are exact too.
- **Maintenance that's called safe is safe.** It lists every service that the component's loss would change,
  with its health once the open windows' components are out too. It's safe exactly when all of those would
  be healthy, and windows never make a service look healthier.
- **Windows add no outage that nobody accepts.** That holds for a booking or a later end, with every other
  machine up and the model as it is then. Neither changes another window that hasn't ended, and each
  window's `conflicts` and `at_risk` are exact.
- **A valid report is taken exactly when the rules under Reports allow it.** It's timed by the server's clock
  as it is then, and lasts a week at most. Setting that clock back doesn't lengthen its life while the server
  runs.
- **No unknown query parameter is ignored,** on any route but `/healthz`.

These things are **only tested:**
- **Which failures are blamed is only tested.** That's `causes`, `other_failures`, `is_cause` and `matters`.
- Requests and formulas are read rightly, `conditions` and the order of each list are right, and each reply
  is written as it should be.
- A route that writes gives the proved code all that was sent, and the right time for a window or an edit.
- A valid query, edit, booking or new end is taken, and not refused.
- An invalid entry costs only itself, cancelling removes a window, and an edit can't remove what one names.
- What was saved is kept through crashes, races and restarts, and reports still expire after a restart.

Who may change the model, a report or a window isn't proved, but it's **checked on every write.** The last
section says where else the proofs stop.

## Routes

| Route | Who | What it does |
|-|-|-|
| `PATCH /model` | architect | Adds or replaces the `types` and `components` that it names, and removes those that are `null`. If the result isn't valid, a 422 says why |
| `GET /model` | architect, operator | Every definition, in the same form |
| `POST /reports` | monitor | Takes `up` or `down` for each machine, with `ttl_seconds` and optionally `observed_at` (RFC 3339). The reply lists any that were `ignored`, and why |
| `GET /services` | architect, operator | Every service as `down`, `unknown` or `healthy`, in that order, with its first 20 `causes` |
| `GET /components/NAME` | architect, operator | Any component's health, what each of its conditions needs and has, its `causes`, its `other_failures` and its single points of failure |
| `GET /machines/NAME` | architect, operator | A machine's last report, whether it's `in_maintenance`, whether its failure `matters`, and the services that depend on it |
| `GET /single-points` | architect, operator | Each machine that would take a service down, or may |
| `GET /components/NAME/maintenance` | architect, operator | The health of each service that depends on it, now and without both it and the components of the open `windows`, and whether that `is_safe` |
| `POST /windows` | operator | Books a maintenance window, unless it would have conflicts |
| `GET /windows` | architect, operator | Every window, by start and then name, with who it was `booked_by`, its `conflicts` and what's `at_risk` |
| `PATCH /windows/NAME` | operator | Gives anyone's window another `ends_at`, even if it's open, unless a later one would add an outage |
| `DELETE /windows/NAME` | operator | Cancels anyone's window, even if it's open |
| `GET /healthz` | anyone | Whether the server is ready |

Only `/single-points` takes query parameters. Every route but `/healthz` answers 400 to one that it doesn't
take or that's sent twice, and the error's `field` names it. A caller with no token or the wrong role gets
401 or 403 first.

## Formulas

A type's `kind` is `machine`, whose health is reported, or `group` or `service`, which have
`relations` to other types and a `health` formula. A type may list `measures`, such as `["tps"]`, and
each of its components then gives whole numbers for them, as in `"measures": {"tps": 500}`.

| Condition | It's met if |
|-|-|
| `all of disks` | there's at least one, and all work |
| `any of gateways` | at least one works |
| `2 of databases.host` | two different hosts work, each reached through a working database |
| `1000 tps of pools.servers + spares` | the different working servers on either route add up to 1,000 tps |

Join conditions with `and`, `or` and parentheses. A model that counts groups or adds them up, as in
`2 of sites`, is refused if they share a machine. Say which machines to count instead, as in
`2 of databases.host`. The members of `all of`, `any of` and `1 of` may share one.

**`all of databases.host` goes by the hosts, so it overlooks a database that has none.** That database may be
down while the condition is met. To need every database, write `all of databases`.

## Reports

**Monitors should date their reports, and send no `idempotency-key`.** A retry without `observed_at`
counts as a new observation. One name may use only 100,000 keys in a day, and its reports with a new key
then get 429.

**A fault in an entry costs only that entry.** The reply is still 200, so monitors should read `ignored`. It
lists the entries that weren't taken, in the order sent, each with the first `reason` that applies:

| Reason | Why |
|-|-|
| `invalid` | The entry has a fault, which its `message` describes. Its `machine` is null if it gave none as a string |
| `no_such_machine` | The model has no machine of that name |
| `from_the_future` | It's dated over a minute ahead of the server's clock |
| `superseded` | It's dated before the saved report. A `down` has to be dated before that report arrived, too |

The whole body gets 400 if it isn't well-formed JSON, has no list of `reports`, has another field beside it,
or has over 10,000 entries.

Dates can't always settle which report is newer, which is why the server errs toward down. A `down` that's
taken despite its earlier date keeps the saved `observed_at`, but expires by its own date or its arrival,
whichever is earlier.

**That doesn't make up for every wrong clock.** A `down` from a slow clock still looks late, and a
delayed `up` from a fast clock still looks new. Either can leave a dead machine shown as up.

**Keep the server's clock right too.** If it's over a minute slow, correctly dated reports are ignored as
`from_the_future`, even a `down`.

A report's `received_at` is what the server's clock read when it arrived. It expires once its time has
really passed, or sooner if that clock says so. If the clock is set back:
- The machine is unknown while the clock is over a minute before its report's arrival.
- While the clock is before both the saved report's date and its arrival, an older report replaces it. But an
  `up` that's dated before a saved `down` is still superseded, unless the clock is over a minute before both.

## Causes

An outage is blamed on machines that are down, and doubt on those that are down or unknown. Some of
those failures are *enough* if the component would be down with just them down, and every other
machine up. In an incident of any size, `causes` lists:

1. Every failure that's enough alone, in order of name. If all the remaining failures together aren't
   enough, there are no other causes. If none is enough alone, it begins instead with failures that
   are enough together, and none of which could be left out, in order of name. The same model and
   states always give the same ones.
2. Any other failures that are responsible, in order of name.

**The second part is only exact in a small incident,** of up to about ten failures under one
component, or fewer if they take many groups down in different ways. In a large one it leaves out none
that's responsible, but may include a failure that another hides. For example, if both of a pair of
switches are down, they come first, but 20 dead hosts behind them are listed too. `cause_count`,
`other_failures`, `is_cause` and `matters` go by the whole list, so those hosts are then said to matter.

## Single points and maintenance

A machine is a *single point of failure* if the component would be down with that one more failure, however
the unknowns turned out. It's a *possible* one if its failure would leave a healthy component in doubt.

**A component that's already down has no single points,** so an empty list isn't an all-clear. Every page of
`/single-points` therefore names the services that are down in `already_down`, in order of name. One that's
only unknown isn't named. The route takes these parameters, and answers 400 to an invalid or empty value:
- `limit` is the most machines on a page, from 1 to 200. It's 100 if it's left out.
- `after` is the last page's `next`, or any other valid name. It alone may be empty, for the first page.
- `without` names a component, and asks for the answer while that's down for maintenance.

`/components/NAME/maintenance` says that it `is_safe` if every service that depends on the component would
be healthy without it and the components of the open windows, whatever outages those accept. **It doesn't
look at a window that hasn't started.**

## Maintenance windows

This books the switch for an hour, and accepts that payments will be down:

```sh
curl 127.0.0.1:8080/windows -H 'Authorization: Bearer [REDACTED]' --json '{
  "name": "net", "components": ["switch"], "accepts_outage": ["payments"],
  "starts_at": "2030-03-01T22:00:00Z", "ends_at": "2030-03-01T23:00:00Z"}'
```

A window has 1 to 200 components of any kind. It starts now unless it says, and `accepts_outage` is
optional too. It's *open* from its start until just before its end, by the server's clock, and then counts
as cancelled.

At any moment, the components of all open windows are out, and a service is *excused* if any of those
windows accepts its outage. A window's two lists cover its moments from now on, and the services that
depend on one of its components and would work with everything up:
- `conflicts` has those that would be down and not excused, with every other machine up.
- `at_risk` has those that would be down or unknown and not excused, with every other machine as it's
  known now. It's only a warning.

A booking is refused for the first of these that applies:

| Reply | Why |
|-|-|
| 400 | A malformed body, an invalid name, or too few or too many components |
| 422 `invalid_window` | An unknown component, an accepted outage of something that isn't a service, or an end that isn't after both the start and now. `field` says which |
| 409 `name_taken` | Another window has that name |
| 409 `too_many_windows` | There are 500 already |
| 409 `conflict` | It would have conflicts. `at` is the earliest such moment, `services` is its conflicts then, and `windows` is the others then open that name something on which one of those depends |

A cancellation or an edit of the model may create conflicts, and is still taken. But an edit gets 422 if
it would leave a window with an unknown component, or accepting the outage of something that isn't a
service.

**To change when a window ends,** earlier or later, send `ends_at` and no other field:

```sh
curl -X PATCH 127.0.0.1:8080/windows/net -H 'Authorization: Bearer [REDACTED]' \
  --json '{"ends_at": "2030-03-01T23:30:00Z"}'
```

The reply is 200, with the window as the list would show it. Nothing else changes, not even `booked_by`,
and sending the end that it already has changes nothing at all. A change is refused for the first of these
that applies:

| Reply | Why |
|-|-|
| 400 | A malformed body, a missing `ends_at`, any other field, or any query parameter |
| 404 | The window doesn't exist, or has ended |
| 422 `invalid_window` | The end isn't after both the start and now, and `field` is `ends_at`. To end a window at once, cancel it |
| 409 `conflict` | The end is later, and would add an outage: with every other machine up, a service would be down and not excused at a moment when it otherwise wouldn't be. `at` is the earliest such moment, `services` is those services then, and `windows` is as for a booking |

Unlike a booking, a change isn't refused for a conflict that would be there anyway, so its reply may have
`conflicts`. An earlier end is like a cancellation: it's taken even if another window relied on an outage
that this one accepted, and the list then shows that window's conflict.

**A booking is only a plan.** Health, causes and single points go by the reports alone, even with
`without`. A machine, and each entry of `causes` and `other_failures`, is `in_maintenance` if an open window
names that machine itself.

## Size

A model can have 1,000 types, 20,000 components, 2,000 services and 200,000 links. An edit can be up to
32 MiB, so the heaviest models are sent in parts, and a request may take up to 768 MiB of memory.

Health is worked out afresh for each request. test/largest.py runs models of that size, where a request
typically takes under a second, and a page of 200 machines that would each take down every service
takes 5 to 7 s. Two kinds of request can take longer, and a few of those at once delay the others. After
30 s they get 504, and never a part of the answer:
- **Causes** are worked out once for all the services that fail in the same way, and take time for each
  failed group and link beneath them. If each service also has a failure of its own, as when no monitor
  is reporting, nothing is shared. `/services` and `/machines/NAME` then take 6 s for 1,900 services on
  7,000 nodes that have 3 conditions each, and 30 s if they have 17.
- **Single points** take time for each machine and each link that its failure spreads along. If any of
  1,000 switches would take down those 7,000 nodes, `/components/NAME` takes 10 s, or over 30.
  `/single-points` is as slow if such failures stop short of the services, since no page then fills.

These are the times with 500 windows of 200 components each, which start and end at about 1,000 different
moments. test/windows.py runs the first two columns, and slow/worst_windows.py the others. On that
machine, the page of 200 single points above takes 3 s.

| | 20,000 components, 199,000 links | The heaviest model, 2,000 conflicts a window | The same, 2,000 accepted outages a window | Nearly 500,000 steps along routes |
|-|-|-|-|-|
| Booking the 500th, or refusing it | 0.3 s | 0.8 s | 1 s | 1 s |
| Changing an end, at worst past all the other windows | 0.5 s | 1 s | 1.6 s | 1.3 s |
| `GET /windows` | 0.4 s | 1.9 s, for 275 MB | 1.4 s | 1 s |

Cancelling takes under 0.01 s. The windows add up to 0.1 s to a health route, and 0.4 s to an edit. Reports
and other writes wait while a booking or a new end is checked, as they do for an edit. A booking can be up
to 1 MiB.

## Where the proofs stop

The proofs go by what src/meaning.stet says that a formula means, and what src/conflicts.stet says that a
conflict is. They trust Stet's libraries, and its store to save changes one at a time and to keep them.
Beside the gaps near the top of this page, these things are only tested:
- No saved component is left out when the model is made ready to evaluate.
- `/components/NAME`, which evaluates only a part of the model, gives the whole model's answer.
- A list of the services that depend on a component has no others, and `/machines/NAME` has them all.
- A booking is refused exactly when its check finds a conflict. That check is proved exact, and so is the
  one for a later end.
- A repeated parameter, an empty `without` or a bad `after` is refused.
- `in_maintenance` is right in `causes` and `other_failures`.

The tests compare the program with plain versions, which try every outcome of small random models
(src/plain.tests) and every minute of random windows (src/plain_windows.tests). Causes are also tested on
incidents of up to 40 machines, where only a sample of the responsible failures is looked for. The tests in
src/scenes/ run the whole server on a simulated network, disk and clock.
