# Notes

## Open questions about the spec
- **What "counts once" means for things that aren't machines.** Two databases on one host would
  count that host twice. So a formula may count groups, as in `2 of databases`, only if they share
  no machine, and any other such model is refused. The architect then says which machines to count,
  as in `2 of databases.host`. The other reading, that counts the databases anyway, is less safe.
- **What "alone" means when something has already failed.** A single point of failure is judged from
  the state of things now: one more failure, of that machine and no other, and the service is down
  however the unknowns turn out. A machine whose failure would only leave it in doubt is listed apart.
- **Whether two monitors may watch one machine.** They may, and the latest observation stands.

## Rules that must always hold
1. A report that has expired counts as unknown, and a late report never hides a newer one.
2. A service is called healthy only if it would be so however the unknowns turned out, and down only
   if it would be down however they turned out.
3. A machine that's reached by two routes counts once toward redundancy or capacity.
4. Every listed single point of failure really causes an outage alone, and none is left out.
5. The failures that are blamed for an outage are real, and are enough to explain it.
6. If maintenance is said to leave a service healthy, it does. Asking changes nothing.
7. Only architects change the model, only monitors report, and the saved model can always be evaluated.
