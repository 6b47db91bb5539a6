#!/usr/bin/env python3
# The cases of test/windows.py that take too long to set up for the gate. Run it in an empty folder,
# with the program's path in PROGRAM and a free port in PORT.
import pathlib
import random
import sys

sys.path.insert(0, str(pathlib.Path(__file__).resolve().parent.parent / "test"))
from support.bookings import SERVICES, book, book_499, check_heaviest, check_longest_extension
from support.models import longest
from support.server import get, report, start, stop


def check_largest_circuit():
    """Nearly 500,000 steps along routes, with a gate for most of them. The windows take out so many
    hosts that each service's have to be counted again for every moment."""
    rng = random.Random(1)
    hosts = [longest(f"host-{i}") for i in range(16_000)]
    pools = [f"pool-{i}" for i in range(2000)]
    components = {name: {"type": "host"} for name in hosts}
    components |= {name: {"type": "pool", "links": {"hosts": rng.sample(hosts, 30)}} for name in pools}
    components |= {name: {"type": "app", "links": {"pools": rng.sample(pools, 7)}} for name in SERVICES}
    types = {
        "host": {"kind": "machine"},
        "pool": {"kind": "group", "relations": {"hosts": "host"}, "health": "any of hosts"},
        "app": {"kind": "service", "relations": {"pools": "pool"}, "health": "30 of pools.hosts"},
    }

    server = start("circuit")
    try:
        book_499({"types": types, "components": components}, hosts, hours=100)
        report(hosts, "up")
        assert book("last", SERVICES[:200], 400, 2000, status=409)["services"] == SERVICES[:200]
        book("last", hosts[:200], 0, 2000, SERVICES)
        check_longest_extension()
        assert len(get("/windows")["windows"]) == 500
    finally:
        stop(server)


check_heaviest(is_accepted=True)
check_largest_circuit()
