import ./circuit { Input }

// Gates 0 to 2 are machines, and gate 3 needs two of them.
fn two_of_three(machines: [Status]) -> Health {
  var wiring = Circuit(), inputs = List<Input>()
  for _ in machines {
    inputs.push(Input { gate: wiring.add(Gate { needed: 0, inputs: [] }), weight: 1 })
  }

  service = wiring.add(Gate { needed: 2, inputs })
  assess(wiring, machines + [:up])[service]
}

test "an unknown machine only matters if the others don't settle it" {
  expect two_of_three([:up, :up, :unknown]) == :healthy
  expect two_of_three([:up, :down, :unknown]) == :unknown
  expect two_of_three([:down, :down, :unknown]) == :down
  expect two_of_three([:unknown, :unknown, :unknown]) == :unknown
}
