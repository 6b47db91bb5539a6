#!/usr/bin/env python3
# Runs the built server with 500 windows of 200 components, on the largest models. Each window starts
# and ends at a moment of its own.
import datetime
import random

from largest import bank, call, get, heaviest, longest, report, start, stop

BEGAN = datetime.datetime.now(datetime.timezone.utc)
SERVICES = sorted(longest(f"service-{i}") for i in range(2000))


def book(name, components, first_hour, last_hour, accepts=(), status=201):
    starts_at, ends_at = [(BEGAN + datetime.timedelta(hours=it)).isoformat() for it in [first_hour, last_hour]]
    window = {"name": longest(name), "components": components, "starts_at": starts_at, "ends_at": ends_at}
    return call("operator", "POST", "/windows", window | {"accepts_outage": accepts}, status)


def change_end(name, last_hour, status=200):
    ends_at = (BEGAN + datetime.timedelta(hours=last_hour)).isoformat()
    return call("operator", "PATCH", f"/windows/{longest(name)}", {"ends_at": ends_at}, status)


def check_longest_extension():
    """Shortens the window "last", which is open, and extends it again past all the others."""
    for hour in [0.75, 2000]:
        assert change_end("last", hour)["conflicts"] == []


def book_499(model, choices, accepts=(), hours=50):
    """Books each window for 200 of the choices, and then saves the model. The first is open now. To
    save time, they're booked on a stand-in for the model, with the same names and no links."""
    types = {
        "stand-in": {"kind": "machine"},
        "stand-in-service": {"kind": "service", "relations": {"hosts": "stand-in"}, "health": "any of hosts"},
    }
    components = {name: {"type": "stand-in"} for name in choices}
    components |= {name: {"type": "stand-in-service"} for name in accepts}
    call("architect", "PATCH", "/model", {"types": types, "components": components}, status=204)
    rng = random.Random(0)
    for i in range(499):
        book(f"window-{i:03}", rng.sample(choices, 200), i, i + hours + 0.5, accepts)

    entries = list(model["components"].items())
    for at in range(0, len(entries), 6000):
        call("architect", "PATCH", "/model", model | {"components": dict(entries[at:at + 6000])}, status=204)


def check_bank():
    """The last window overlaps all the others."""
    model, servers, switches = bank()
    server = start("bank")
    try:
        book_499(model, servers[::8])
        report(servers + switches, "up")
        refusal = book("last", switches[:200], 300, 2000, status=409)
        assert (len(refusal["services"]), len(refusal["windows"])) == (2000, 51)
        assert book("last", servers[1::80], 0, 2000)["at_risk"] == []
        check_longest_extension()
        assert book("extra", servers[:1], 0, 1, status=409)["error"] == "too_many_windows"

        stop(server)
        server = start("bank")
        assert [it["conflicts"] + it["at_risk"] for it in get("/windows")["windows"]] == [[]] * 500
        assert len(get(f"/components/{servers[2]}/maintenance")["windows"]) == 2
        assert get(f"/machines/{servers[1]}")["in_maintenance"]

        report(switches[:100], "down")
        assert all(it["at_risk"] and not it["conflicts"] for it in get("/windows")["windows"])
        call("operator", "DELETE", f"/windows/{longest('last')}", status=204)
    finally:
        stop(server)


def check_heaviest(is_accepted):
    """The longest list: every window takes down all 2,000 services, and all the windows overlap."""
    types, components, hosts = heaviest()
    accepts, conflicts = (SERVICES, []) if is_accepted else ([], SERVICES)
    names = hosts + [longest(f"group-{i}") for i in range(190)]
    server = start("heaviest")
    try:
        book_499({"types": types, "components": components}, names, accepts, hours=500)
        assert book("last", names, 499, 2000, status=409)["services"] == SERVICES
        book("last", names, 0 if is_accepted else 1000, 2000, SERVICES)
        if is_accepted:
            check_longest_extension()
        else:
            assert change_end("window-000", 3000, status=409)["services"] == SERVICES
        assert change_end("window-000", 998.5)["conflicts"] == conflicts
        windows = get("/windows")["windows"]
        assert [(it["conflicts"], it["at_risk"]) for it in windows[:499]] == [(conflicts, conflicts)] * 499
        assert get("/services")["services"][0]["causes"][0]["in_maintenance"]
        assert get(f"/components/{SERVICES[0]}")["causes"][0]["in_maintenance"]
        assert not get(f"/components/{hosts[0]}/maintenance")["is_safe"]
        call("architect", "PATCH", "/model", {"components": dict(list(components.items())[:6000])}, status=204)
    finally:
        stop(server)


if __name__ == "__main__":
    check_bank()
    check_heaviest(is_accepted=False)
