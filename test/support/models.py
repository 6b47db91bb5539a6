# Models at the size limits.


def longest(name):
    return (name + ".").ljust(128, "x")


def bank():
    """20,000 components and 199,000 links. 2,000 services share 1,000 pools and one network."""
    servers = [longest(f"server-{i:05}") for i in range(16_000)]
    switches = [longest(f"switch-{i:03}") for i in range(999)]
    components = {name: {"type": "server", "measures": {"tps": 10}} for name in servers}
    components |= {name: {"type": "switch"} for name in switches}
    components["network"] = {"type": "network", "links": {"switches": switches}}
    for i in range(1000):
        links = {"servers": servers[16 * i:16 * i + 16], "network": ["network"], "switch": [switches[i % 999]]}
        components[f"pool-{i}"] = {"type": "pool", "links": links}
    for i in range(2000):
        links = {"pools": [f"pool-{i % 1000}", f"pool-{(i + 1) % 1000}"], "spares": servers[7 * i:7 * i + 88]}
        components[f"service-{i}"] = {"type": "app", "links": links}
    types = {
        "server": {"kind": "machine", "measures": ["tps"]},
        "switch": {"kind": "machine"},
        "network": {"kind": "group", "relations": {"switches": "switch"}, "health": "900 of switches"},
        "pool": {
            "kind": "group",
            "relations": {"servers": "server", "network": "network", "switch": "switch"},
            "health": "any of servers and all of network and all of switch",
        },
        "app": {
            "kind": "service",
            "relations": {"pools": "pool", "spares": "server"},
            "health": "160 tps of pools.servers and 2 of spares",
        },
    }
    return {"types": types, "components": components}, servers, switches


def heaviest():
    """A model at all the limits that take memory: 20,000 components, 2,000 services, 199,900 links,
    499,750 steps, and every relation and measure that a type may have, with the longest names."""
    measures = [f"measure_{i}".ljust(64, "x") for i in range(16)]
    relations = [f"relation_{i}".ljust(64, "x") for i in range(32)]
    hosts = [longest(f"host-{i}") for i in range(10)]
    types = {"host": {"kind": "machine"}}
    components = {name: {"type": "host"} for name in hosts}
    for kind, count in [("group", 17_990), ("service", 2000)]:
        types[longest(kind)] = {
            "kind": kind,
            "relations": {relation: "host" for relation in relations},
            "measures": measures,
            "health": " or ".join(f"any of {relation}" for relation in relations[:15]),
        }
        component = {
            "type": longest(kind),
            "links": {relation: [] for relation in relations} | {relations[0]: hosts},
            "measures": {measure: 10**12 for measure in measures},
        }
        components |= {longest(f"{kind}-{i}"): component for i in range(count)}
    return types, components, hosts
