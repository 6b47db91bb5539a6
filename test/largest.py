#!/usr/bin/env python3
# Runs the built server on models near every size limit, over a real socket and a real disk.
import random
import time

from support.models import bank, heaviest, longest
from support.server import call, get, report, start, stop


def healths():
    return {service["health"] for service in get("/services")["services"]}


def cluster(network_health):
    """500 services on one cluster of 5,000 nodes. Each node needs its host, its own switch and the
    network, so every switch's failure or repair reaches every node, and by more than one route."""
    hosts = [f"host-{i:04}" for i in range(5000)]
    switches = [f"switch-{i:04}" for i in range(5000)]
    components = {name: {"type": "machine"} for name in hosts + switches}
    for i in range(5000):
        links = {"machines": [hosts[i], switches[i]], "network": ["network"]}
        components[f"node-{i}"] = {"type": "node", "links": links}
    components["network"] = {"type": "network", "links": {"switches": switches}}
    components["cluster"] = {"type": "cluster", "links": {"nodes": [f"node-{i}" for i in range(5000)]}}
    components |= {f"service-{i}": {"type": "app", "links": {"cluster": ["cluster"]}} for i in range(500)}
    types = {
        "machine": {"kind": "machine"},
        "network": {"kind": "group", "relations": {"switches": "machine"}, "health": network_health},
        "node": {
            "kind": "group",
            "relations": {"machines": "machine", "network": "network"},
            "health": "all of machines and all of network",
        },
        "cluster": {"kind": "group", "relations": {"nodes": "node"}, "health": "any of nodes"},
        "app": {"kind": "service", "relations": {"cluster": "cluster"}, "health": "all of cluster"},
    }
    return {"types": types, "components": components}, hosts, switches


def expect_causes(causes):
    """Expects that every service has these causes."""
    for service in get("/services")["services"]:
        assert [cause["machine"] for cause in service["causes"]] == causes[:20]
        assert service["cause_count"] == len(causes)
    assert [cause["machine"] for cause in get("/components/service-0")["causes"]] == causes


def check_large_incidents():
    """Following each switch through every node, for each service, would time out."""
    server = start("cluster")
    try:
        model, hosts, switches = cluster("all of switches")
        call("architect", "PATCH", "/model", model, status=204)
        expect_causes(switches + hosts)

        report(hosts + switches, "up")
        report(hosts[:4000] + switches[-1:], "down")
        expect_causes(switches[-1:])
        assert not get(f"/machines/{hosts[0]}")["matters"]

        call("architect", "PATCH", "/model", cluster("any of switches")[0], status=204)
        report(hosts, "up")
        report(switches, "down")
        expect_causes(switches)
    finally:
        stop(server)


def check_shared_outage():
    """2,000 services on 8,900 nodes, each of which needs its host and 16 facilities behind one switch."""
    facilities = [f"facility_{i}" for i in range(16)]
    hosts = [f"host-{i}" for i in range(8900)]
    components = {name: {"type": "machine"} for name in hosts + ["switch"]}
    components |= {name: {"type": "facility", "links": {"switch": ["switch"]}} for name in facilities}
    for host in hosts:
        links = {"host": [host]} | {name: [name] for name in facilities}
        components[f"on-{host}"] = {"type": "node", "links": links}
    components["cluster"] = {"type": "cluster", "links": {"nodes": [f"on-{host}" for host in hosts]}}
    components |= {f"service-{i}": {"type": "app", "links": {"cluster": ["cluster"]}} for i in range(2000)}
    needs = {"host": "machine"} | {name: "facility" for name in facilities}
    types = {
        "machine": {"kind": "machine"},
        "facility": {"kind": "group", "relations": {"switch": "machine"}, "health": "all of switch"},
        "node": {"kind": "group", "relations": needs, "health": " and ".join(f"all of {it}" for it in needs)},
        "cluster": {"kind": "group", "relations": {"nodes": "node"}, "health": "any of nodes"},
        "app": {"kind": "service", "relations": {"cluster": "cluster"}, "health": "all of cluster"},
    }

    server = start("shared")
    try:
        call("architect", "PATCH", "/model", {"types": types, "components": components}, status=204)
        report(hosts, "up")
        report(["switch"], "down")
        expect_causes(["switch"])
        assert get("/machines/switch")["matters"]
    finally:
        stop(server)


def draw_platform(rng):
    """Layers of groups, each on machines and on the layer below, and then one group on all of the last."""
    machines = [f"machine-{i}" for i in range(rng.choice([10, 500, 5000]))]
    components = {name: {"type": "machine"} for name in machines}
    types = {"machine": {"kind": "machine"}}
    below, below_type = machines, "machine"
    for layer, width in enumerate([rng.choice([5, 500]), 3000, 3000, 1]):
        name = f"layer-{layer}"
        health = "any of below" if width == 1 else f"{rng.choice(['all', 'any'])} of below and all of own"
        types[name] = {"kind": "group", "relations": {"below": below_type, "own": "machine"}, "health": health}
        groups = [f"{name}-{i}" for i in range(width)]
        for group in groups:
            links = {"below": below if width == 1 else rng.sample(below, 3), "own": [rng.choice(machines)]}
            components[group] = {"type": name, "links": links}
        below, below_type = groups, name
    return types, components, machines


def check_shared_work():
    """However a platform has failed, explaining that for 2,000 services mustn't take much longer than
    for 20. Each service also has a machine of its own, which is up."""
    for seed in range(6):
        rng = random.Random(seed)
        types, components, machines = draw_platform(rng)
        health = rng.choice(["all of platform + own", "any of platform and any of own"])
        types["app"] = {"kind": "service", "relations": {"platform": "layer-3", "own": "machine"}, "health": health}
        failed = rng.sample(machines, len(machines) * 9 // 10)
        server = start(f"platform-{seed}")
        try:
            seconds = []
            for count in [20, 2000]:
                own = [f"own-{i}" for i in range(count)]
                for name in own:
                    components[name] = {"type": "machine"}
                    components[f"on-{name}"] = {"type": "app", "links": {"platform": ["layer-3-0"], "own": [name]}}
                call("architect", "PATCH", "/model", {"types": types, "components": components}, status=204)
                report(own, "up")
                report(failed, "down")
                began = time.monotonic()
                assert all(service["causes"] for service in get("/services")["services"])
                get(f"/machines/{failed[0]}")
                seconds.append(time.monotonic() - began)
            assert seconds[1] < 2 + 10 * seconds[0], (seed, seconds)
        finally:
            stop(server)


def check_heaviest_model():
    """Every route has to work on any model that's within the limits. This one is sent in parts, each
    of which is nearly as large as a request may be."""
    server = start("heaviest")
    try:
        types, components, hosts = heaviest()
        entries = list(components.items())
        for at in range(0, len(entries), 6000):
            part = {"types": types, "components": dict(entries[at:at + 6000])}
            call("architect", "PATCH", "/model", part, status=204)
        saved = get("/model")["components"]
        assert all(saved[name] == {"links": {}, "measures": {}} | sent for name, sent in entries)

        assert healths() == {"unknown"}
        report(hosts[2:], "down")
        report(hosts[:2], "up")
        assert get(f"/components/{longest('service-0')}")["health"] == "healthy"
        assert len(get(f"/machines/{hosts[2]}")["services"]) == 2000
        assert get(f"/components/{hosts[0]}/maintenance")["is_safe"]
        [point] = get(f"/single-points?without={hosts[0]}")["single_points"]
        assert (point["machine"], len(point["takes_down"])) == (hosts[1], 2000)

        # Replacing the most that one request can, on top of the whole model, takes the most memory.
        call("architect", "PATCH", "/model", {"components": dict(entries[:6000])}, status=204)
    finally:
        stop(server)


def check_invalid_entries(machines):
    """A batch of nearly the largest size, in which only the last entry is valid."""
    invalid = [{"machine": name, "state": "up", "ttl_seconds": 600, "x" * 220: 0} for name in machines[:9999]]
    valid = {"machine": machines[0], "state": "down", "ttl_seconds": 600}
    receipt = call("monitor", "POST", "/reports", {"reports": invalid + [valid]})
    assert receipt["accepted"] == 1
    assert [(it["machine"], it["reason"]) for it in receipt["ignored"]] == [(it, "invalid") for it in machines[:9999]]
    assert get(f"/machines/{machines[0]}")["state"] == "down"


def check_bank():
    """Every health route, through a restart and a growing outage."""
    model, servers, switches = bank()
    server = start("bank")
    try:
        call("architect", "PATCH", "/model", model, status=204)
        call("architect", "PATCH", "/model", {"components": {"extra": {"type": "switch"}}}, status=422)
        assert healths() == {"unknown"}
        report(servers + switches, "up")

        stop(server)
        server = start("bank")
        assert len(get("/model")["components"]) == 20_000
        assert healths() == {"healthy"}

        # Only the first pool and the last share a switch.
        [point] = get("/single-points")["single_points"]
        assert (point["machine"], point["takes_down"]) == (switches[0], ["service-1999", "service-999"])
        assert get(f"/components/{switches[0]}/maintenance")["services"][0]["name"] == "service-1999"

        # With no switch to spare, each of the other 900 would take everything down.
        report(switches[:99], "down")
        assert len(get("/components/service-500")["single_points_of_failure"]) == 900
        assert len(get("/single-points?limit=200&after=switch")["single_points"]) == 200

        report(switches[99:100], "down")
        assert healths() == {"down"}
        assert get("/single-points?limit=1")["already_down"] == sorted(f"service-{i}" for i in range(2000))
        assert len(get("/components/service-500")["causes"]) == 100
        assert get(f"/machines/{switches[0]}")["matters"]
        check_invalid_entries(servers)

        server.terminate()
        assert server.wait(30) == 0
    finally:
        stop(server)


check_bank()
check_large_incidents()
check_shared_outage()
check_shared_work()
check_heaviest_model()
