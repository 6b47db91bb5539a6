# Books 500 windows of 200 components, for test/windows.py and slow/worst_windows.py.
import datetime
import random

from .models import heaviest, longest
from .server import call, get, start, stop

BEGAN = datetime.datetime.now(datetime.timezone.utc)
SERVICES = sorted(longest(f"service-{i}") for i in range(2000))


def book(name, components, first_hour, last_hour, accepts=(), status=201):
    starts_at, ends_at = [(BEGAN + datetime.timedelta(hours=it)).isoformat() for it in [first_hour, last_hour]]
    window = {"name": longest(name), "components": components, "starts_at": starts_at, "ends_at": ends_at}
    return call("operator", "POST", "/windows", window | {"accepts_outage": accepts}, status)


def change_end(name, last_hour, status=200):
    ends_at = (BEGAN + datetime.timedelta(hours=last_hour)).isoformat()
    return call("operator", "PATCH", f"/windows/{longest(name)}", {"ends_at": ends_at}, status)


def check_longest_extension():
    """Shortens the window "last", which is open, and extends it again past all the others."""
    for hour in [0.75, 2000]:
        assert change_end("last", hour)["conflicts"] == []


def book_499(model, choices, accepts=(), hours=50):
    """Books each window for 200 of the choices, and then saves the model. The first is open now. To
    save time, they're booked on a stand-in for the model, with the same names and no links."""
    types = {
        "stand-in": {"kind": "machine"},
        "stand-in-service": {"kind": "service", "relations": {"hosts": "stand-in"}, "health": "any of hosts"},
    }
    components = {name: {"type": "stand-in"} for name in choices}
    components |= {name: {"type": "stand-in-service"} for name in accepts}
    call("architect", "PATCH", "/model", {"types": types, "components": components}, status=204)
    rng = random.Random(0)
    for i in range(499):
        book(f"window-{i:03}", rng.sample(choices, 200), i, i + hours + 0.5, accepts)

    entries = list(model["components"].items())
    for at in range(0, len(entries), 6000):
        call("architect", "PATCH", "/model", model | {"components": dict(entries[at:at + 6000])}, status=204)


def check_heaviest(is_accepted):
    """The longest list: every window takes down all 2,000 services, and all the windows overlap."""
    types, components, hosts = heaviest()
    accepts, conflicts = (SERVICES, []) if is_accepted else ([], SERVICES)
    names = hosts + [longest(f"group-{i}") for i in range(190)]
    server = start("heaviest")
    try:
        book_499({"types": types, "components": components}, names, accepts, hours=500)
        assert book("last", names, 499, 2000, status=409)["services"] == SERVICES
        book("last", names, 0 if is_accepted else 1000, 2000, SERVICES)
        if is_accepted:
            check_longest_extension()
        else:
            assert change_end("window-000", 3000, status=409)["services"] == SERVICES
        assert change_end("window-000", 998.5)["conflicts"] == conflicts
        windows = get("/windows")["windows"]
        assert [(it["conflicts"], it["at_risk"]) for it in windows[:499]] == [(conflicts, conflicts)] * 499
        assert get("/services")["services"][0]["causes"][0]["in_maintenance"]
        assert get(f"/components/{SERVICES[0]}")["causes"][0]["in_maintenance"]
        assert not get(f"/components/{hosts[0]}/maintenance")["is_safe"]
        call("architect", "PATCH", "/model", {"components": dict(list(components.items())[:6000])}, status=204)
    finally:
        stop(server)
