import ./circuit { Gate, Input }

// Gates 0 to 2 are machines. Gates 3 and 4 each need machine 0 and one other, and 5 needs either.
fn shared_switch() -> Circuit {
  var wiring = Circuit()
  inputs: List<(Int, List<Size>)> = [
    (0, []),
    (0, []),
    (0, []),
    (2, [0, 1]),
    (2, [0, 2]),
    (1, [3, 4]),
  ]
  for (needed, gates) in inputs {
    _ = wiring.add(Gate { needed, inputs: gates.map(gate => Input { gate, weight: 1 }) })
  }

  wiring
}

test "a failure spreads along every route at once" {
  (wiring, statuses) = (shared_switch(), List.filled(6, Status.up))
  risks = Risks(wiring, statuses)
  expect risks.outages(0).keys().sorted() == [0, 3, 4, 5]
  expect risks.outages(1).keys().sorted() == [1, 3]
}

test "a failure whose spare is unknown only leaves doubt" {
  wiring = shared_switch()
  statuses: List<Status> = [:up, :up, :unknown, :up, :up, :up]
  risks = Risks(wiring, statuses)
  expect not risks.outages(1).has(5) and risks.no_longer_healthy(1).has(5)
}
