// A model, compiled to a circuit.
import ./circuit { outcome, weight_of, works, Circuit, Gate, Input }
import ./formula { Amount, Condition, Formula, Need, Route }
import ./health { is_possible, Health }
import ./meaning { amount, is_linked, is_met, is_reached, is_supported, leads, share, worth }
import ./model { Kind, Model, Problem, ValidModel }
import ./names { Name, Word }
import ./reports { Status }

part builder, proofs/builder, proofs/outcomes

// Where a component is in the circuit. No other component has that gate.
pub data Part { kind: Kind, gate: Size, conditions: List<WiredCondition> }

// `members` is what the condition's routes reach, each of them once.
pub data WiredCondition { condition: Condition, gate: Size, members: List<Name> }

pub type Estate {
  pub readonly model: ProofOnly<ValidModel>,
  pub readonly circuit: Circuit,
  pub readonly parts: Map<Name, Part>,
  pub readonly machines: Map<Size, Name>,  // by gate
  pub readonly services: Map<Size, Name>,  // by gate
}
  claim every name, part in @parts { @model.has_kind(name, part.kind) }
  claim every name, part in @parts { has_conditions(@model, name, part.conditions) }
  claim are_apart(@circuit.gates, @parts), is_faithful(@model, @circuit.gates, @parts)
  claim are_by_gate(@parts, :machine, @machines), are_by_gate(@parts, :service, @services)

pub spec fn WiredCondition.is_for(
  self,
  valid: ValidModel,
  name: Name,
  condition: Condition,
) -> Bool {
  @condition == condition and every end: Name {
    @members.has(end) == is_reached(valid, name, condition.routes, end, [])
  }
}

// Whether every condition of a component's formula is among `conditions`.
pub spec fn has_conditions(valid: ValidModel, name: Name, conditions: [WiredCondition]) -> Bool {
  opaque
  every condition: Condition {
    if meaning.has_condition(valid, name, condition) {
      any wired in conditions { wired.is_for(valid, name, condition) }
    }
  }
}

// Each component has a gate of its own.
pub spec fn are_apart(gates: [Gate], parts: Map<Name, Part>) -> Bool {
  every name, part in parts {
    start < part.gate < gates.size
      and every other, its in parts { other == name or its.gate != part.gate }
  }
}

pub spec fn are_by_gate(parts: Map<Name, Part>, kind: Kind, names: Map<Size, Name>) -> Bool {
  (every name, part in parts {
    if part.kind == kind { names.get(part.gate) == name }
  })
    and every gate, name in names {
      parts.get(name) is some(part) and part.gate == gate and part.kind == kind
    }
}

// Whether there's a status for each gate, and those that aren't a component's are up.
pub spec fn Estate.has_statuses(self, statuses: [Status]) -> Bool {
  statuses.size == @circuit.gates.size and every at, status in statuses {
    status is :up or any _, part in @parts { part.gate == at }
  }
}

// Whether the unknowns could turn out so that just the components in `down` don't work. A group
// that isn't in maintenance has the status `up`, so it works exactly if its formula is met.
pub spec fn Estate.could_be(self, statuses: [Status], down: [Name]) -> Bool {
  every name, part in @parts {
    match statuses.get(part.gate) else :unknown {
      :up => down.has(name) != is_supported(@model, name, down)
      :down => down.has(name)
      :unknown => down.has(name) or is_supported(@model, name, down)
    }
  }
}

pub spec fn Estate.surely_works(self, statuses: [Status], name: Name) -> Bool {
  opaque
  every down: List<Name> {
    if @could_be(statuses, down) { not down.has(name) }
  }
}

pub spec fn Estate.surely_fails(self, statuses: [Status], name: Name) -> Bool {
  opaque
  every down: List<Name> {
    if @could_be(statuses, down) { down.has(name) }
  }
}

pub spec fn Estate.has_health(self, statuses: [Status], name: Name, shown: Health) -> Bool {
  (shown is :healthy) == @surely_works(statuses, name)
    and (shown is :down) == @surely_fails(statuses, name)
}

pub spec fn Estate.has_gate(self, names: [Name], gate: Int) -> Bool {
  any name in names { @parts.get(name)?.gate == gate }
}

// The statuses with some components down for maintenance.
pub spec fn Estate.with_out(self, statuses: [Status], out: [Name]) -> [Status] {
  opaque

  claim result.size == statuses.size
  claim every at in 0..statuses.size {
    result[at] == if @has_gate(out, at) { :down } else { statuses[at] }
  }

  range_list(0, statuses.size)
    .map(at => if @has_gate(out, at) { Status.down } else { statuses.get(at) else :up })
}

// Whether taking `stopped` down would leave a component's health as it is.
pub spec fn Estate.is_unaffected(self, statuses: [Status], name: Name, stopped: Name) -> Bool {
  part = @parts.get(stopped) else return true
  after = statuses.with_item_at(part.gate, :down)
  @surely_works(after, name) == @surely_works(statuses, name)
    and @surely_fails(after, name) == @surely_fails(statuses, name)
}

// The same, whatever else has failed.
pub spec fn Estate.is_independent(self, name: Name, stopped: Name) -> Bool {
  opaque
  every statuses: List<Status> {
    if @has_statuses(statuses) { @is_unaffected(statuses, name, stopped) }
  }
}

// Whether a component is `other`, or its formula uses that, directly or not.
pub spec fn Estate.depends_on(self, name: Name, other: Name) -> Bool {
  @parts.get(name) is some(top)
    and @parts.get(other) is some(bottom)
    and circuit.rests_on(@circuit.gates, top.gate, bottom.gate)
}

// A component's gate, and those that it rests on.
pub fn Estate.gates_beneath(self, name: Name) -> List<Size> {
  claim every other, part in @parts { result.has(part.gate) or @is_independent(name, other) }

  gates = @circuit.beneath(@part(name).gate)
  spec is_beneath = range_list(0, @circuit.gates.size).map(at => any gate in gates { gate == at })
  prove circuit.is_closed(@circuit.gates, is_beneath)
  prove every other, part in @parts { gates.has(part.gate) or @is_independent(name, other) } by {
    independent_if_apart(self, is_beneath, name, other)
  }

  gates
}

pub fn Estate.part(self, name: Str) -> read Part {
  @parts.get(name) else panic("only a component of the estate is asked about")
}

pub fn Estate.gates_of(self, names: [Name]) -> List<Size> {
  claim result.size == names.size,
    every i in 0..names.size { @parts.get(names[i])?.gate == result[i] }
  claim every gate: Size { result.has(gate) == @has_gate(names, gate) }

  names.map(name => @part(name).gate)
}
