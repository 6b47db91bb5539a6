# Notes

## Open questions about the spec
There are none.

## Rules that must always hold
1. A report that has expired counts as unknown. Its arrival is timed by the server's clock as it is then,
   and setting that clock back never lengthens its life while the server runs.
2. A report that's dated earlier never hides a newer one, except that a `down` is never superseded if it's
   dated at or after the saved report's arrival. Taking such a `down` never makes room for an `up` that
   would have been superseded without it. Both of those limits on late reports lapse while the server's
   clock is set back to before that arrival, but an earlier `up` never replaces a `down` that's still shown.
3. An invalid entry changes nothing, and makes no difference to what happens to the others in its batch.
4. A service is called healthy only if it would be so however the unknowns turned out, and down only
   if it would be down however they turned out.
5. A machine that's reached by two routes counts once toward redundancy or capacity.
6. Every listed single point of failure really causes an outage alone, and none is left out. Every page of
   them names exactly the services that are down, or would be with `without`.
7. The failures that are blamed are real, and no responsible one is left out. The list begins with
   responsible failures that explain the outage or doubt, and one that would take the component down alone
   is never behind one that wouldn't.
8. If maintenance is said to leave a service healthy, it does. Asking changes nothing.
9. With every other machine up, neither a booking nor a later end adds an outage that no open window
   accepts, at any moment from now on, even when they arrive together.
10. A window's `conflicts` and `at_risk` name exactly the services that README.md describes.
11. A window never hides a failure, or makes a service look healthier.
12. Changing a window's end changes nothing else, of that window or of any other.
13. Only architects change the model, only monitors report, and only operators book, change and cancel
    windows.
14. The saved model can always be evaluated. A window that hasn't ended names only its components, and
    accepts only the outage of its services.
15. No route but `/healthz` ignores part of its query. A request that's refused saves nothing, and a change
    that's acknowledged survives a restart.

## Other rules that a user would notice

### Reports
- A report lasts from 1 second to 7 days, counted from its own date, or from its arrival if that's
  earlier or there's none.
- A report without `observed_at` always replaces the saved one, and so does one with the same date. It's
  dated at its arrival, or given the saved one's date if that's later, unless the clock has been set back
  to before that one's date and arrival.
- After a fast server clock is put right, a correctly dated `up` can't replace an undated `down` that
  arrived while it was fast. The `up` is `superseded` until the clock catches up, so a repaired machine can
  be shown as down for up to a minute longer.
- Any monitor may report on any machine, which has one saved report, whoever sent it. So a late `down`
  from a fast clock may replace that monitor's own newer report. If that `down` has already expired, the
  machine is then unknown.
- After a restart, the clock alone says how long each report has left. So if it has been set back into an
  expired report's life, that report counts again. If it's before a report's arrival, the machine is
  unknown until its next report.
- An entry that repeats a field is invalid, and is listed under its last `machine`. A body that repeats
  `reports` gets 400.

### The model
- Names are 1 to 128 of a-z, 0-9, `-`, `_` and `.`, and begin with a letter or a digit. Relations and
  measures are 1 to 64 of a-z, 0-9 and `_`, and begin with a letter. Links can't form a cycle.
- A type has at most 32 relations, 16 measures and a formula of 2,000 bytes, and an amount is at most
  10^12. A model is also refused if its formulas take over 500,000 steps along routes, or if checking
  that its counted groups share nothing takes over 5,000,000.
- A component whose formula can't be met even with every machine up is accepted, and is down. It
  has no causes, however many machines have failed, and its conditions show the shortfall.
- A machine's report is removed only when an edit removes the machine, or makes it a group or a service.
- If two architects replace the same definition, the later one stands.
- An edit that would break both a window and the model is told of the window, the first by name.

### Health
- A failure is responsible if it can tip the balance: the component would survive some set of the other
  failures, but not with this one added.
- If no failure is enough alone, the set that begins the causes is found by going through the failures
  from the last name to the first, and leaving out each one that the rest are enough without.
- Maintenance isn't safe while a service that depends on the component is already down or unknown.
- Taking a group down leaves its members up, in a window too.

### Windows
- The limit of 200 components counts them as they're sent, before repeats are dropped.
- A booking with several faults that get 422 is told of the first of `components`, `accepts_outage` and
  `ends_at`.
- A window's times are kept to the microsecond and shown in UTC. One that's then outside the years 0 to
  9999 gets 400.
- A window may accept the outage of any service, even one that doesn't depend on its components.
  Accepting one service's outage doesn't excuse another that needs it.
- Work that overruns into an outage can't be recorded until the other window is cancelled or the outage is
  accepted.
- An ended window may come back if the server's clock is set back to before its end. Only a booking or an
  edit of the model removes those that have ended for good.

### Requests
- A query that's refused gets its 400 even if the component doesn't exist. But a path whose NAME isn't a
  valid name gets 404 first. On `PATCH /model` and `POST /reports`, it's refused before the body is looked at.
- A name or a token can have only one role. Tokens are read at the start.
