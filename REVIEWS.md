# Reviews

## 2027-01-07, of ebc5325: no bug found

Tried on the built server:
- Odd bodies, times, queries and paths, a reused idempotency key, each role, and no token.
- About 12,000 random models of up to 8 machines, with 137,000 bookings and changes of ends, and restarts.
  Health, causes, single points, maintenance, conflicts and risks all matched a version written apart.
- A later end racing two bookings, and racing a cancellation, 200 times each. 25 kills while changing an end.
  Expiry across a restart, and a change with 500 windows.
- A second server on the same data, data behind a link, each file cut short, and the folder replaced in use.
  Each time the data was whole, or the server refused with an error.
- Models of 20,000 components, a chain 20,000 deep, a batch of 10,000 reports, and an edit of 32 MiB.

Not tried: setting the server's clock back.

### For the owner to decide

Each of these was seen, and could hurt a user. All but the last follow from a rule in README.md or NOTES.md.
They use README.md's example model with every machine up, unless they say otherwise. The worst come first.

1. **A dead machine can be shown as up.** Payments is `healthy` after each of these reports on the switch:
   - `up` dated now, then `down` from a clock that's 5 s slow. The `down` is ignored as `superseded`.
   - `down` from a clock that's 90 s fast. It's ignored as `from_the_future`, and the earlier `up` stands.
   - `down`, then an older `up` that was delayed, from a clock that's 30 s fast.
   - `up`, `down`, and then a retry of the `up`, all undated or all dated to the same second.
2. **Single points can look like an all-clear.** While db-1's window is open and it's still reported up,
   `/single-points` lists only the switch, though db-2 or db-3 will take payments down once db-1 is off. And
   `?without=switch` gives an empty list, with nothing to say that payments would then be down already.
3. **`is_safe` ignores a window that's about to open.** With db-1 booked from 30 s from now,
   `/components/db-2/maintenance` has `is_safe` true and no `windows`. The two together take payments down.
4. **An earlier end can leave another window with an outage that nobody accepts** (NOTES.md, question 2).
   Book `a` for db-1 from 10:00 to 12:00, accepting payments, and `b` for db-2 and db-3 from 11:00 to 12:00.
   Ending `a` at 11:00 gets 200 with no `conflicts`. Only the list shows that `b` now has one.
5. **An overrun can't always be recorded** (NOTES.md, question 1). Book db-1 from 10:00 to 11:00, and db-2
   from 11:00 to 12:00. Changing the first one's end to 11:30 gets 409, which the ticket doesn't list. If the
   work goes on anyway, the second window shows no conflict.
6. **A large incident blames machines that don't matter.** A service needs any of 21 hosts, all behind one
   pair of switches. With both switches and 20 hosts down, the 20 are `causes` after the switches, and a
   host's failure `matters`. Repairing either switch alone would bring the service back.
7. **A service whose formula can't be met is down with no causes, and no window warns of it.** Changing the
   formula to `4 of databases.host` gets 204. The switch can then be booked with no `conflicts` or `at_risk`.
8. **A model within the limits can get no answer.** A service is on 7,000 nodes, and each needs 16 groups that
   need all of 1,000 switches. Of four requests at once for its `/components/NAME`, three got 504 after 30 s.
   Reports and `/services` were still answered at once.
9. **`PATCH /model` ignores its query,** unlike the health and window routes. An edit that removes payments,
   sent with `?dry_run=true`, gets 204 and is saved.
