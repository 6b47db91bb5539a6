# Service health models

An HTTP service that tells overnight staff whether a failed machine matters. Architects define types
of component and formulas for their health, and monitors report on machines. Operators see each
business service's health, the failures responsible, what's one failure from an outage, and what
maintenance would do. They book maintenance windows, which are checked against each other.

## Running it

Build it with `stet build`. Each role has a list of `name:token` pairs, separated by commas.

```sh
export ARCHITECT_TOKENS=ada:[REDACTED]
export MONITOR_TOKENS=probe:[REDACTED]
export OPERATOR_TOKENS=olga:[REDACTED]
tmp/main
```

It listens on `HOST` and `PORT` (127.0.0.1:8080), and keeps its data in the folder `DATA` (data).

```sh
curl -X PATCH 127.0.0.1:8080/model -H 'Authorization: Bearer [REDACTED]' --json '{
  "types": {
    "host": {"kind": "machine"},
    "database": {"kind": "group", "relations": {"host": "host", "switch": "host"},
                 "health": "all of host and any of switch"},
    "app": {"kind": "service", "relations": {"databases": "database"},
            "health": "2 of databases.host"}},
  "components": {
    "db-1": {"type": "host"}, "db-2": {"type": "host"}, "db-3": {"type": "host"},
    "switch": {"type": "host"},
    "ledger-a": {"type": "database", "links": {"host": ["db-1"], "switch": ["switch"]}},
    "ledger-b": {"type": "database", "links": {"host": ["db-2"], "switch": ["switch"]}},
    "ledger-c": {"type": "database", "links": {"host": ["db-3"], "switch": ["switch"]}},
    "payments": {"type": "app", "links": {"databases": ["ledger-a", "ledger-b", "ledger-c"]}}}}'

curl 127.0.0.1:8080/reports -H 'Authorization: Bearer [REDACTED]' --json '{"reports": [
  {"machine": "switch", "state": "up", "ttl_seconds": 300},
  {"machine": "db-1", "state": "up", "ttl_seconds": 300},
  {"machine": "db-2", "state": "up", "ttl_seconds": 300}]}'

curl 127.0.0.1:8080/components/payments -H 'Authorization: Bearer [REDACTED]'
```

Payments is `healthy`, though db-3 is unknown. The switch is its single point of failure. db-1 and
db-2 are possible ones, since losing either would leave it depending on db-3.

## Routes

| Route | Who | What it does |
|-|-|-|
| `PATCH /model` | architect | Adds or replaces the `types` and `components` that it names, and removes those that are `null`. If the result isn't valid, nothing is saved, and a 422 says why |
| `GET /model` | architect, operator | Every definition, in the same form |
| `POST /reports` | monitor | Takes `up` or `down` for each machine, with `ttl_seconds` and optionally `observed_at` (RFC 3339). The reply lists any that were `ignored`, and why |
| `GET /services` | architect, operator | Every service as `down`, `unknown` or `healthy`, in that order, with its first 20 `causes` |
| `GET /components/NAME` | architect, operator | Any component's health, what each of its conditions needs and has, its `causes`, its `other_failures` and its single points of failure |
| `GET /machines/NAME` | architect, operator | A machine's last report, whether it's `in_maintenance`, whether its failure `matters`, and the services that depend on it |
| `GET /single-points` | architect, operator | Each machine that would take a service down, or may. It's paged by `limit` and `after`, which takes the last page's `next`. `without=NAME` answers for when that component is in maintenance. A service that's down has no single points, so every page also names those in `already_down`, in order of name. One that's only unknown isn't named |
| `GET /components/NAME/maintenance` | architect, operator | The health of each service that depends on it, now and without both it and the components of the open `windows`, and whether that `is_safe` |
| `POST /windows` | operator | Books a maintenance window, unless it would have conflicts |
| `GET /windows` | architect, operator | Every window, by start and then name, with who it was `booked_by`, its `conflicts` and what's `at_risk` |
| `PATCH /windows/NAME` | operator | Gives anyone's window another `ends_at`, even if it's open, unless a later one would add an outage |
| `DELETE /windows/NAME` | operator | Cancels anyone's window, even if it's open |
| `GET /healthz` | anyone | Whether the server is ready |

Every route but `/healthz` answers 400, saving nothing, to a query parameter that it doesn't take or
that's sent twice, to an empty `without`, and to an `after` that's neither empty nor a valid name. The
error's `field` names it. Only `/single-points` takes any, and an empty `after` asks for its first page.
A caller with no token or the wrong role gets 401 or 403 first.

## Reports

**Monitors should date their reports, and send no `idempotency-key`.** A retry without `observed_at`
counts as a new observation. One name may use only 100,000 keys in a day, and its reports with a new key
then get 429.

**A fault in an entry costs only that entry.** It changes nothing, and is listed in `ignored`, in the order
sent. Its `reason` is `invalid`, which comes before the other reasons, a `message` says what's wrong, and its
`machine` is null if it gives none as a string. The reply is still 200, so monitors should read `ignored`.
The whole body gets 400 if it isn't well-formed JSON, has no list of `reports`, has another field beside it,
or has over 10,000 entries.

A report is ignored as `superseded` if its `observed_at` is before the saved one's. Dates can't always
settle which is newer, so the server errs toward down: a `down` is only superseded if it's also dated
before the saved report arrived. One that's taken for that reason alone keeps the saved `observed_at`,
but expires by its own date or its arrival, whichever is earlier.

**That doesn't make up for every wrong clock.** A `down` from a slow clock still looks late, and a
delayed `up` from a fast clock still looks new. Either can leave a dead machine shown as up.

A report's `received_at` is what the server's clock read when it arrived. While that clock is set back to
before both the saved report's date and its arrival, a report with any date replaces it. But an `up` that's
dated before a saved `down` is still superseded, unless the clock is over a minute before both.

**Keep the server's clock right too.** If it's over a minute slow, correctly dated reports are ignored as
`from_the_future`, even a `down`.

## Maintenance windows

```sh
curl 127.0.0.1:8080/windows -H 'Authorization: Bearer [REDACTED]' --json '{
  "name": "net", "components": ["switch"], "accepts_outage": ["payments"],
  "starts_at": "2030-03-01T22:00:00Z", "ends_at": "2030-03-01T23:00:00Z"}'
```

A window has 1 to 200 components of any kind. It starts now unless it says, and `accepts_outage` is
optional too. It's *open* from its start until just before its end, by the server's clock, and then counts
as cancelled.

At any moment, the components of all open windows are out, and a service is *excused* if any of those
windows accepts its outage. A window's two lists cover its moments from now on, and the services that
depend on one of its components and would work with everything up:
- `conflicts` has those that would be down and not excused, with every other machine up.
- `at_risk` has those that would be down or unknown and not excused, with every other machine as it's
  known now. It's only a warning.

A booking is refused for the first of these that applies:

| Reply | Why |
|-|-|
| 400 | A malformed body, an invalid name, or too few or too many components |
| 422 `invalid_window` | An unknown component, an accepted outage of something that isn't a service, or an end that isn't after both the start and now. `field` says which |
| 409 `name_taken` | Another window has that name |
| 409 `too_many_windows` | There are 500 already |
| 409 `conflict` | It would have conflicts. `at` is the earliest such moment, `services` is its conflicts then, and `windows` is the others then open that name something on which one of those depends |

A cancellation or an edit of the model may create conflicts, and is still taken. But an edit gets 422 if
it would leave a window with an unknown component, or accepting the outage of something that isn't a
service.

**To change when a window ends,** earlier or later, send `ends_at` and no other field:

```sh
curl -X PATCH 127.0.0.1:8080/windows/net -H 'Authorization: Bearer [REDACTED]' \
  --json '{"ends_at": "2030-03-01T23:30:00Z"}'
```

The reply is 200, with the window as the list would show it. Nothing else changes, not even `booked_by`,
and sending the end that it already has changes nothing at all. A NAME that isn't a valid name gets 404.
Otherwise a change is refused, saving nothing, for the first of these that applies:

| Reply | Why |
|-|-|
| 400 | A malformed body, a missing `ends_at`, any other field, or any query parameter |
| 404 | The window doesn't exist, or has ended |
| 422 `invalid_window` | The end isn't after both the start and now, and `field` is `ends_at`. To end a window at once, cancel it |
| 409 `conflict` | The end is later, and would add an outage: with every other machine up, a service would be down and not excused at a moment when it otherwise wouldn't be. `at` is the earliest such moment, `services` is those services then, and `windows` is as for a booking |

Unlike a booking, a change isn't refused for a conflict that would be there anyway, so its reply may have
`conflicts`. An earlier end is like a cancellation: it's taken even if another window relied on an outage
that this one accepted, and the list then shows that window's conflict.

**A booking is only a plan.** Health, causes and single points go by the reports alone, even with
`without`. Only the maintenance route takes the open windows' components out, whatever outages they accept.
A machine, and each entry of `causes` and `other_failures`, is `in_maintenance` if an open window names that
machine itself.

## Formulas

A type's `kind` is `machine`, whose health is reported, or `group` or `service`, which have
`relations` to other types and a `health` formula. A type may list `measures`, such as `["tps"]`, and
each of its components then gives whole numbers for them, as in `"measures": {"tps": 500}`.

| Condition | It's met if |
|-|-|
| `all of disks` | there's at least one, and all work |
| `any of gateways` | at least one works |
| `2 of databases.host` | two different hosts work, each reached through a working database |
| `1000 tps of pools.servers + spares` | the different working servers on either route add up to 1,000 tps |

Join conditions with `and`, `or` and parentheses. Groups can be counted or added up, as in
`2 of sites`, only if they share no machine.

**`all of databases.host` goes by the hosts, so it overlooks a database that has none.** That database may be
down while the condition is met. To need every database, write `all of databases`.

## Causes

An outage is blamed on machines that are down, and doubt on those that are down or unknown. Some of
those failures are *enough* if the component would be down with just them down, and every other
machine up. In an incident of any size, `causes` lists:

1. Every failure that's enough alone, in order of name. If all the remaining failures together aren't
   enough, there are no other causes. If none is enough alone, it begins instead with failures that
   are enough together, and none of which could be left out, in order of name. The same model and
   states always give the same ones.
2. Any other failures that are responsible, in order of name.

**The second part is only exact in a small incident,** of up to about ten failures under one
component, or fewer if they take many groups down in different ways. In a large one it leaves out none
that's responsible, but may include a failure that another hides. For example, if both of a pair of
switches are down, they come first, but 20 dead hosts behind them are listed too. `cause_count`,
`other_failures`, `is_cause` and `matters` go by the whole list, so those hosts are then said to matter.

## What's proved, and what isn't

Health, single points and the effect of maintenance are proved. **Which failures are blamed is only tested:**
that's `causes`, `other_failures`, `is_cause` and `matters`.

**Proved** of every route but `/healthz`: a query with a parameter that the route doesn't take is never
answered, and never gets as far as the write by which a route saves.

**Proved** of the five health routes, for any model and reports, by the model's own links and formulas
(src/meaning.stet, and `could_be` in src/estate.stet):
- Health comes from the saved model and reports, at the time of the request.
- A machine has the state of its saved report, and is unknown if it has none or that has expired. A report
  expires as soon as either of two clocks says so: the server's clock, or a steady one that can't be set
  back. The machine is also unknown while the server's clock is over a minute before the report's arrival.
- A component is called healthy exactly when it would work however the unknowns turned out, and down
  exactly when it would fail however they turned out.
- A machine counts once toward a count or a capacity, however many routes reach it, and only
  if everything on one of those routes works.
- A machine is listed as a single point of failure exactly when the component isn't known to be down,
  and would be down with that one more failure, however the unknowns turned out. Possible single points
  are exact too. A page of `/single-points` leaves none out, with `without` or not, and the next page
  starts further on.
- Every page's `already_down` names exactly the services that are down, in order of name. With `without`, it's
  those that would be down with that component out. Windows make no difference.
- Maintenance lists every service whose health would change without that one component. It shows the health
  that each would have with the open windows' components out too, which is never better than with no windows.
- Maintenance is called safe exactly when every listed service would be healthy. Then every service that
  the open windows leave healthy stays healthy.
- Maintenance names exactly the open windows, and `/machines/NAME` is `in_maintenance` exactly when one of
  them names it.

**Proved** of windows, at every moment from now on (src/conflicts.stet):
- With every other machine up, neither a booking nor a later end adds an outage that no open window
  accepts. That goes by the model and the windows as they are when it's saved.
- Among the windows that haven't ended, a booking only adds its own, and a new end only changes that
  window's end. Nothing changes if either is refused, or if the end is the one that the window has.
- A new end is refused as a conflict only if it's later and does add such an outage. The `at`, `services`
  and `windows` that are found for it are right.
- The check of a booking finds a conflict exactly when there is one, with the right `at`, `services` and
  `windows`. That the booking is refused exactly then is only tested.
- The list has exactly the saved windows that haven't ended. There, and in the reply to a booking or a new
  end, `conflicts` and `at_risk` name exactly the services described above.

**Proved** of edits and reports:
- An edit of the model is taken only if the result can be evaluated, and no count or capacity has two
  members whose health depends on one machine. The members of `all of`, `any of` and `1 of` may share one.
- A report's arrival is timed by the server's clock during the change that saves it, to the millisecond, and
  never later than that clock then reads.
- A valid report is taken exactly when it's about a machine, isn't dated over a minute ahead, and isn't
  superseded by the rule under Reports.
- It's saved with the state that was sent. Its time to live runs from its own date or its arrival, whichever
  is earlier, and setting the server's clock back doesn't lengthen it. After a restart, only the server's
  clock says how long is left, and that's only tested.
- A `down` that's dated at or after the saved report's `received_at` is never superseded.
- While a machine is shown as down, an `up` that's dated before its `observed_at` is never taken, wherever
  the clock is set.
- Taking a report never lets in an `up` that would have been ignored without it, and never moves the
  machine's `observed_at` back.
- No route can save a report about anything but a machine, or one that lasts over a week.

There's one exception. If the server's clock is set back to before a report arrived, an older report may
replace it as described under Reports, and `observed_at` may go back.

**Where the proofs stop.**
- They don't cover reading a request or a formula, or writing the reply as JSON.
- For a write, they don't cover the route that calls the proved code. It's only tested that the route passes
  on what was sent and, for a window or an edit, the right time, deals with every report of a batch, and
  puts the details in a 409.
- They don't say that a valid query, edit, booking or new end is taken and not refused.
- Where a reply lists the services that depend on a component, it's only tested that it has no others, and
  that `/machines/NAME` has them all.
- It's only tested that no saved component is left out when the model is made ready to evaluate.
- `/components/NAME` uses only a part of the model. That's proved to have the saved definitions and all that
  they link to, and tested to give the whole model's answer.
- They trust Stet's libraries, and its store to save changes one at a time and to keep them.

**Only tested,** and how:
- Against a plain version that tries every outcome on small random models, which have nested formulas
  and a service that needs another (src/plain.tests): the parser, `conditions`, `causes`,
  `other_failures`, `matters`, which services are listed, the order of each list, and that a model isn't
  refused for sharing a machine when it doesn't.
- The rules for causes, also on random incidents of up to 40 machines, where only a sample of the
  responsible failures is looked for.
- Every health route's reply and the list of windows on the simulated server, through random reports,
  bookings, changes of ends, cancellations, edits, restarts and expiry. That covers `in_maintenance` in
  causes and other failures, and the order of the windows and of their lists.
- Against a plain version that tries every minute (src/plain_windows.tests): that a valid booking with no
  conflict is taken, and that a new end is taken unless it's too early, or is later and adds an outage.
- By examples: a new end's 400s and 404s and the order of its refusals, and that it leaves ended windows
  alone and survives a restart.
- By examples: a booking's other refusals and their order, that it saves what was sent, cancelling, that an
  edit can't take away what a window names, and that a bad `after` is refused.
- By examples: that a query on a route for the model, reports or windows gets a 400 which names the
  parameter, after any 401 or 403.
- On random queries: that a repeated parameter or an empty `without` is refused, that a refusal is a 400
  which names the parameter, and that a valid query is answered.
- That a report expires on time, and that a `down` dated now is shown, through random steps of the server's
  clock. Expiry after a restart is tested by examples.
- That an invalid entry is listed, changes nothing and makes no difference to the others, on random batches
  that are also sent without those entries. Its `message`, the limit of 10,000 and the refusal of a whole
  body are tested by examples.
- By examples: the refusal of invalid models and formulas, and that an edit saves what was sent and a refused
  one saves nothing.
- By simulations: crashes, races and roles.

**Checked on every write,** and not proved: who may change the model, a window, a report or when a report
expires.

## Size

A model can have 1,000 types, 20,000 components, 2,000 services and 200,000 links. An edit can be up to
32 MiB, so the heaviest models are sent in parts, and a request may take up to 768 MiB of memory.

Health is worked out afresh for each request. test/largest.py runs models of that size, where a request
typically takes under a second, and a page of 200 machines that would each take down every service
takes 5 to 7 s. Two kinds of request can take longer, and a few of those at once delay the others. After
30 s they get 504, and never a part of the answer:
- **Causes** are worked out once for all the services that fail in the same way, and take time for each
  failed group and link beneath them. If each service also has a failure of its own, as when no monitor
  is reporting, nothing is shared. `/services` and `/machines/NAME` then take 6 s for 1,900 services on
  7,000 nodes that have 3 conditions each, and 30 s if they have 17.
- **Single points** take time for each machine and each link that its failure spreads along. If any of
  1,000 switches would take down those 7,000 nodes, `/components/NAME` takes 10 s, or over 30.
  `/single-points` is as slow if such failures stop short of the services, since no page then fills.

These are the times with 500 windows of 200 components each, which start and end at about 1,000 different
moments. test/windows.py runs the first two columns, and slow/worst_windows.py the others. On that
machine, the page of 200 single points above takes 3 s.

| | 20,000 components, 199,000 links | The heaviest model, 2,000 conflicts a window | The same, 2,000 accepted outages a window | Nearly 500,000 steps along routes |
|-|-|-|-|-|
| Booking the 500th, or refusing it | 0.3 s | 0.8 s | 1 s | 1 s |
| Changing an end, at worst past all the other windows | 0.5 s | 1 s | 1.6 s | 1.3 s |
| `GET /windows` | 0.4 s | 1.9 s, for 275 MB | 1.4 s | 1 s |

Cancelling takes under 0.01 s. The windows add up to 0.1 s to a health route, and 0.4 s to an edit. Reports
and other writes wait while a booking or a new end is checked, as they do for an edit. A booking can be up
to 1 MiB.
