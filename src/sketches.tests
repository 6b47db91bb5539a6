// Small models for tests, written briefly.
import ./model { Component, ComponentType, Model }
import ./names { Name, Word }
import ./reports { Status }

// A service named "app", with the given formula. It links directly to the machines in `hosts`, and
// by `pools` to the groups p0, p1 and so on, each of which needs `pool_health` of its own hosts.
// A machine is named by one letter, and each has 10 tps.
pub fn sketch(
  health: Str,
  hosts: Str,
  pools: [Str] = [],
  pool_health: Str = "any of hosts",
) -> Model {
  var components = Map<Name, Component>(), pool_names = List<Name>()
  for machine in letters(hosts + pools.join("")) {
    components[machine] = Component { type_name: "host", measures: Map.of_pairs([("tps", 10)]) }
  }

  for i, pool in pools {
    pool_names.push("p{i}")
    components["p{i}"] = Component {
      type_name: "pool",
      links: Map.of_pairs([("hosts", letters(pool))]),
    }
  }

  links: Map<Word, List<Name>> = Map.of_pairs([("hosts", letters(hosts)), ("pools", pool_names)])
  components["app"] = Component { type_name: "app", links }

  var types = Map<Name, ComponentType>()
  types["host"] = ComponentType { kind: :machine, measures: ["tps"] }
  types["pool"] = ComponentType {
    kind: :group,
    relations: Map.of_pairs([("hosts", "host")]),
    health: pool_health,
  }

  types["app"] = ComponentType {
    kind: :service,
    relations: Map.of_pairs([("hosts", "host"), ("pools", "pool")]),
    health,
  }

  Model { types, components }
}

// h01, h02 and so on.
pub fn hosts_up_to(count: Size) -> List<Name> {
  List.filled_by(count, i => Name("h{(i + 1).zero_pad(2)}"))
}

// A service named "payments" that needs any one of its nodes. Each node needs its own host, and any
// of the switches.
pub fn switched_nodes(count: Size, switches: [Name]) -> Model {
  var components = Map<Name, Component>(), nodes = List<Name>()
  for switch in switches { components[switch] = Component { type_name: "host" } }
  for host in hosts_up_to(count) {
    node = Name("n{host.trim_prefix("h")}")
    links: Map<Word, List<Name>> = Map.of_pairs([("host", [host]), ("switch", copy switches)])
    components[host] = Component { type_name: "host" }
    components[node] = Component { type_name: "node", links }
    nodes.push(node)
  }

  components["payments"] = Component { type_name: "app", links: Map.of_pairs([("nodes", nodes)]) }

  var types = Map<Name, ComponentType>()
  types["host"] = ComponentType { kind: :machine }
  types["node"] = ComponentType {
    kind: :group,
    relations: Map.of_pairs([("host", "host"), ("switch", "host")]),
    health: "all of host and any of switch",
  }

  types["app"] = ComponentType {
    kind: :service,
    relations: Map.of_pairs([("nodes", "node")]),
    health: "any of nodes",
  }

  Model { types, components }
}

pub fn letters(text: Str) -> List<Name> { text.char_list().map(letter => Name("{letter}")) }

pub fn status_of(machine: Str, down: Str, unknown: Str = "") -> Status {
  if down.contains(machine) { :down } else if unknown.contains(machine) { :unknown } else { :up }
}
