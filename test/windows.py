#!/usr/bin/env python3
# Runs the built server with 500 windows of 200 components, on the largest models. Each window starts
# and ends at a moment of its own.
from support.bookings import book, book_499, check_heaviest, check_longest_extension
from support.models import bank, longest
from support.server import call, get, report, start, stop


def check_bank():
    """The last window overlaps all the others."""
    model, servers, switches = bank()
    server = start("bank")
    try:
        book_499(model, servers[::8])
        report(servers + switches, "up")
        refusal = book("last", switches[:200], 300, 2000, status=409)
        assert (len(refusal["services"]), len(refusal["windows"])) == (2000, 51)
        assert book("last", servers[1::80], 0, 2000)["at_risk"] == []
        check_longest_extension()
        assert book("extra", servers[:1], 0, 1, status=409)["error"] == "too_many_windows"

        stop(server)
        server = start("bank")
        assert [it["conflicts"] + it["at_risk"] for it in get("/windows")["windows"]] == [[]] * 500
        assert len(get(f"/components/{servers[2]}/maintenance")["windows"]) == 2
        assert get(f"/machines/{servers[1]}")["in_maintenance"]

        report(switches[:100], "down")
        assert all(it["at_risk"] and not it["conflicts"] for it in get("/windows")["windows"])
        call("operator", "DELETE", f"/windows/{longest('last')}", status=204)
    finally:
        stop(server)


check_bank()
check_heaviest(is_accepted=False)
