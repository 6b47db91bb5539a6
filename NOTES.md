# Notes

## Open questions about the spec
1. **Just after a fast server clock is put right, should a correctly dated `up` replace an undated `down`
   that arrived while it was fast?** The ticket only asks that a `down` be taken. Such an `up` looks just
   like a late one, so rule 1 stands, and it's `superseded` until the clock catches up. The price is that a
   repaired machine can be shown as down for up to a minute longer.

## Rules that must always hold
1. A report that has expired counts as unknown, and one that's dated earlier never hides a newer one,
   unless it's a `down` that's dated at or after that one's arrival. While the server's clock is set back
   to before that arrival, this only holds for an `up` against a `down` that's still shown.
2. A service is called healthy only if it would be so however the unknowns turned out, and down only
   if it would be down however they turned out.
3. A machine that's reached by two routes counts once toward redundancy or capacity.
4. Every listed single point of failure really causes an outage alone, and none is left out.
5. The failures that are blamed are real. They begin with failures that are responsible and that explain
   the outage or doubt, and no responsible failure is left out of the whole list.
6. If maintenance is said to leave a service healthy, it does. Asking changes nothing.
7. Only architects change the model, only monitors report, and the saved model can always be evaluated.
8. A failure that would take a component down alone is never listed behind one that wouldn't.
9. A `down` that's dated at or after the saved report's arrival is never ignored as superseded.
10. Unless the server's clock is set back, taking such a `down` never makes room for an `up` that would
    have been superseded without it.
11. No route but `/healthz` ignores part of its query, and a request that's refused saves nothing.
12. With every other machine up, no booking adds an outage that no open window accepts, at any moment
    from now on, even when bookings arrive together. Giving a window a later end counts as a booking here,
    so one that would add such an outage gets 409.
13. A window's `conflicts` and `at_risk` name exactly the services that README.md describes.
14. A window never hides a failure, or makes a service look healthier.
15. Only operators book, change and cancel windows. One that hasn't ended names only components of the
    model, and accepts only the outage of services.
16. Changing a window's end changes nothing else, of that window or of any other.
17. A change of an end that gets 200 survives a restart, and one that's refused saves nothing.
18. A report's arrival is timed by the server's clock as it is then, whatever it read earlier. Setting that
    clock back never lengthens a report's life while the server runs.
19. An invalid entry changes nothing, and makes no difference to what happens to the others in its batch.
20. Every page of single points names exactly the services that are down, or would be with `without`.

## Other rules that a user would notice
- **Causes.** A failure is responsible if it can tip the balance: the component would survive some set
  of the other failures, but not with this one added. An outage is blamed only on machines that are
  reported down, and doubt on unknown ones too. README.md gives the order of the causes.
- If no failure is enough alone, the set that begins the causes is found by going through the failures
  from the last name to the first, and leaving out each one that the rest are enough without.
- **Counting groups.** Two databases on one host would count that host twice. So a formula may count
  groups, as in `2 of databases`, only if they share no machine, and any other such model is refused.
  The architect then says which machines to count, as in `2 of databases.host`.
- **Single points** are judged from the state of things now: one more failure, of that machine and no
  other, and the service is down however the unknowns turn out. A machine whose failure would only
  leave it in doubt is listed apart.
- Any monitor may report on any machine.
- An entry that repeats a field is invalid, and is listed under its last `machine`. A body that repeats
  `reports` gets 400.
- Two monitors may watch one machine, which has one saved report. Who sent it makes no difference, so a
  late `down` from a fast clock may replace that monitor's own newer report. If that `down` has already
  expired, the machine is then unknown.
- A component whose formula can't be met even with every machine up is accepted, and is down. It
  has no causes, however many machines have failed, and its conditions show the shortfall.
- A query that's refused gets its 400 even if the component doesn't exist. But a path whose NAME isn't a
  valid name gets 404 first. On `PATCH /model` and `POST /reports`, it's refused before the body is looked at.
- A component that's already down has no single points of failure. `already_down` is in order of name.
- Maintenance is safe only if every service that depends on the component would be healthy without
  it and the open windows' components, so it isn't while one of them is already down or unknown. Taking
  a group down leaves its members up, in a window too. A window that hasn't started makes no difference.
- **Windows.** The limit of 200 components counts them as they're sent, before repeats are dropped. An
  invalid name in either list gets 400, and a valid one that isn't in the model gets 422. A booking with
  several faults that get 422 is told of the first of `components`, `accepts_outage` and `ends_at`.
- A window's times are kept to the microsecond and shown in UTC. One that's then outside the years 0 to
  9999 gets 400.
- A window may accept the outage of any service, even one that doesn't depend on its components.
  Accepting one service's outage doesn't excuse another that needs it.
- A booking is refused for a conflict even if the other windows would cause that outage without it. A
  later end isn't.
- Work that overruns into an outage can't be recorded until the other window is cancelled or the outage is
  accepted.
- An earlier end is taken as a cancellation is, even if another window relies on an outage that this one
  accepts. The other window then shows the conflict.
- Windows go by the server's clock alone, so an ended one may come back if that clock is set back to
  before its end. A booking or an edit of the model removes those that have ended for good, but a
  cancellation or a change of an end doesn't.
- An edit that would break both a window and the model is told of the window, the first by name.
- A report lasts from 1 second to 7 days, counted from its own date, or from its arrival if that's
  earlier or there's none. One without `observed_at` always replaces the saved one, and so does one with
  the same time. One that's dated over a minute ahead is ignored. A batch has at most 10,000.
- A report without `observed_at` is given the time of its arrival, or the saved one's if that's later,
  unless the clock has been set back to before that one's date and arrival.
- A report expires once its time has really passed, or sooner if the server's clock says so. Setting that
  clock back doesn't lengthen its life, but it's unknown while the clock is over a minute before its
  arrival.
- A restart keeps the reports, and the clock alone says how long each has left. So if it has been set back
  into an expired report's life, that report counts again. If it's before a report's arrival, the machine
  is unknown until its next report.
- One name may use 100,000 idempotency keys in a day, and its reports with a new key then get 429.
- An answer is whole or is refused. Health isn't shown with lists cut short for lack of time: the whole
  request gets 504, on the models that README.md gives under Size.
- Removing a machine, or making it a group, removes its report. Other edits keep it.
- Names are 1 to 128 of a-z, 0-9, `-`, `_` and `.`, and begin with a letter or a digit. Relations and
  measures are 1 to 64 of a-z, 0-9 and `_`, and begin with a letter. Links can't form a cycle.
- A type has at most 32 relations, 16 measures and a formula of 2,000 bytes, and an amount is at most
  10^12. A model is also refused if its formulas take over 500,000 steps along routes, or if checking
  that its counted groups share nothing takes over 5,000,000.
- If two architects replace the same definition, the later one stands.
- A name or a token can have only one role. Tokens are read at the start.
