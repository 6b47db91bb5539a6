# Reviews

## 2027-01-07, of ebc5325: no bug found

Tried on the built server:
- Odd bodies, times, queries and paths, a reused idempotency key, each role, and no token.
- About 12,000 random models of up to 8 machines, with 137,000 bookings and changes of ends, and restarts.
  Health, causes, single points, maintenance, conflicts and risks all matched a version written apart.
- A later end racing two bookings, and racing a cancellation, 200 times each. 25 kills while changing an end.
  Expiry across a restart, and a change with 500 windows.
- A second server on the same data, data behind a link, each file cut short, and the folder replaced in use.
  Each time the data was whole, or the server refused with an error.
- Models of 20,000 components, a chain 20,000 deep, a batch of 10,000 reports, and an edit of 32 MiB.

Not tried: setting the server's clock back.

### For the owner to decide

Each of these was seen, and could hurt a user. All but the last follow from a rule in README.md or NOTES.md.
They use README.md's example model with every machine up, unless they say otherwise. The worst come first.

1. **A dead machine can be shown as up.** Payments is `healthy` after each of these reports on the switch:
   - `up` dated now, then `down` from a clock that's 5 s slow. The `down` is ignored as `superseded`.
   - `down` from a clock that's 90 s fast. It's ignored as `from_the_future`, and the earlier `up` stands.
   - `down`, then an older `up` that was delayed, from a clock that's 30 s fast.
   - `up`, `down`, and then a retry of the `up`, all undated or all dated to the same second.
2. **Single points can look like an all-clear.** While db-1's window is open and it's still reported up,
   `/single-points` lists only the switch, though db-2 or db-3 will take payments down once db-1 is off. And
   `?without=switch` gives an empty list, with nothing to say that payments would then be down already.
3. **`is_safe` ignores a window that's about to open.** With db-1 booked from 30 s from now,
   `/components/db-2/maintenance` has `is_safe` true and no `windows`. The two together take payments down.
4. **An earlier end can leave another window with an outage that nobody accepts** (NOTES.md, question 2).
   Book `a` for db-1 from 10:00 to 12:00, accepting payments, and `b` for db-2 and db-3 from 11:00 to 12:00.
   Ending `a` at 11:00 gets 200 with no `conflicts`. Only the list shows that `b` now has one.
5. **An overrun can't always be recorded** (NOTES.md, question 1). Book db-1 from 10:00 to 11:00, and db-2
   from 11:00 to 12:00. Changing the first one's end to 11:30 gets 409, which the ticket doesn't list. If the
   work goes on anyway, the second window shows no conflict.
6. **A large incident blames machines that don't matter.** A service needs any of 21 hosts, all behind one
   pair of switches. With both switches and 20 hosts down, the 20 are `causes` after the switches, and a
   host's failure `matters`. Repairing either switch alone would bring the service back.
7. **A service whose formula can't be met is down with no causes, and no window warns of it.** Changing the
   formula to `4 of databases.host` gets 204. The switch can then be booked with no `conflicts` or `at_risk`.
8. **A model within the limits can get no answer.** A service is on 7,000 nodes, and each needs 16 groups that
   need all of 1,000 switches. Of four requests at once for its `/components/NAME`, three got 504 after 30 s.
   Reports and `/services` were still answered at once.
9. **`PATCH /model` ignores its query,** unlike the health and window routes. An edit that removes payments,
   sent with `?dry_run=true`, gets 204 and is saved.

## 2027-01-08, of 499a718: two bugs, both after the server's clock is set back a little

Tried on the built server, where the last review didn't look:
- Its clock set back by 3 s to an hour, on by a year, and back to 1970, with reports, windows and restarts.
- About 22,000 random models of 12 to 60 machines, up to five layers deep. Health matched a version that
  tries every set of up to 19 failures. So did the rules for causes, in 134,000 outages and doubts.
- Data saved by three earlier commits, and going back to each. The data was kept, or the start was refused.
- Odd formulas, amounts and token settings, repeated JSON keys, and reports dated in the years 0 and 9999.
- A disk that refuses writes and then recovers, and 4,000 full batches with idempotency keys in 1 GiB.
- On 18,600 components, 200 reads, 40 edits or 40 bookings at once. Reports still took under 0.2 s.

### Bugs

Both use README.md's example model. The server's clock is 50 s fast, and all four machines are reported up.
It's then put right, so from 09:00:00 on, **the server's clock and the monitors' are all correct.** Both also
show on the simulated server, with `move_clock(50s)` before those reports and `move_clock(-50s)` after.

1. **A newer `down` is ignored, and the service stays healthy.**
   - Input: at 09:00:01, the switch is reported `up`, undated, for 300 s. At 09:00:06 it's reported `down`,
     dated 09:00:06.
   - Right answer: the `down` is taken, and payments is `down`. It's dated 5 s after the saved report
     arrived, by every clock. NOTES.md's rule 9 and README.md say that such a `down` is never superseded.
     README.md's exception doesn't apply, since the clock was set back before that `up` arrived.
   - What it did: the `down` was ignored as `superseded`, and payments was still `healthy` 70 s later. The
     `up` has a `received_at` of 09:00:50, though it arrived at 09:00:01. A step of 3 s does the same to
     reports that are 1 s apart.
2. **A fresh report is accepted, but counts as expired.**
   - Input: the first reports are dated by a correct clock, and last 300 s. At 09:00:01, the switch is
     reported `down`, dated 09:00:01, for 30 s.
   - Right answer: the switch and payments are `down` until 09:00:31. NOTES.md has a report expire once its
     time has really passed, or the server's clock says so, and neither has happened.
   - What it did: it answered `accepted` 1, and at once showed both as `unknown`, beside an `expires_at`
     that was 30 s ahead. Renewals every 5 s did the same, until about 09:00:20.

### For the owner to decide

These were seen too, and follow from rules in README.md or NOTES.md. Each begins with every machine up.

1. **A wrong clock on the server can leave a dead machine shown as up,** as a monitor's can.
   - Set it back 90 s, so that it's slow. Every correctly dated `down` is ignored as `from_the_future`.
     Payments is `unknown` for 30 s, and then `healthy` again, on the strength of the old `up`.
   - Send an undated `up` while it's 50 s fast, and then put it right. A `down` that's dated a second later
     is `superseded`. Unlike in bug 1, the clock was wrong when that `up` arrived.
2. **Operators aren't told when reports are being refused.** Payments stays `healthy` in both of these,
   until the old reports expire, and only the monitor gets an error:
   - One bad entry, such as the state `degraded` or a `ttl_seconds` of 0, gets the whole batch a 400, with
     the switch's `down` in it. A bad machine name only costs its own entry.
   - While the disk refuses writes, the switch's `down` gets 507, and `/healthz` still says `ok`.
3. **`all of` along a route overlooks a group that has no members.** Change payments' formula to
   `all of databases.host`, and leave out ledger-c's `host` link. The edit gets 204, and ledger-c is `down`,
   but payments is `healthy`, with no `other_failures`.
