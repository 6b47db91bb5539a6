// Finds failures that are enough to bring a gate down, however many there are.
//
// Thousands of failures may be tried for each of thousands of services, which is too many to
// evaluate a circuit for each. So a change is followed upward only as far as it spreads, and
// undone.
import ./circuit { Circuit }

// The gates of an outage that are beneath one of them, which is the top. Here, a gate goes by its
// position among these.
type Incident {
  failures: List<Size>,   // the gates that are switched off
  shortfalls: List<Int>,  // how much more weight each gate needs, which is 0 only for those
  links: List<Link>,      // by input, in one list, since a list for each gate is much slower
  starts: List<Size>,     // where each gate's links start, and then where the last one's end
}

// `input` is only there to sort by, and is a position in the outage.
data Link { input: Size, user: Size, weight: Int }

// `first` is the failures that are enough alone or, if there are none, some that are enough
// together and none of which could be left out. `others` has every other failure that's
// responsible, and may have some that aren't. Both are in order.
pub data Explanation { first: List<Size>, others: List<Size> }

// `wiring` is an outage's, and `failed` is the top and the gates beneath it, in order. Returns none
// if the top wouldn't work even with nothing off.
pub fn explain(wiring: Circuit, failed: [Size]) -> Explanation? {
  incident = Incident(wiring, failed)
  alone = try incident.enough_alone()
  first = if alone.is_empty() { incident.enough_together() } else { copy alone }

  // If a failure only counts while one of `alone` is down too, it can't tip the balance.
  var is_other = incident.failed_chains(mended: alone)
  for at in first { is_other[at] = false }
  others = incident.failures.filter(at => is_other[at])
  Explanation { first: first.map(at => failed[at]), others: others.map(at => failed[at]) }
}

fn Incident.new(wiring: Circuit, failed: [Size]) -> Incident {
  var failures = List<Size>(), shortfalls = List<Int>(), links = List<Link>()
  for user, at in failed {
    gate = wiring.gates[at]
    if gate.needed == 0 { failures.push(user) }
    shortfalls.push(gate.needed)
    for input in gate.inputs {
      links.push(Link { input: input.gate, user, weight: input.weight })
    }
  }

  links.sort_by_int(link => link.input)
  var starts: List<Size> = [0], next: Size = 0
  for at in failed {
    while links.get(next) is some(link) and link.input == at { next += 1 }
    starts.push(next)
  }

  Incident { failures, shortfalls, links, starts }
}

fn Incident.top(self) -> Size { @shortfalls.size - 1 }

fn Incident.is_failure(self, at: Size) -> Bool { @shortfalls[at] == 0 }

fn Incident.links_from(self, at: Size) -> [Link] { @links[@starts[at]..@starts[at + 1]] }

// Returns how much weight each gate could lose if the `mended` failures were up. It's negative for
// a gate that would still fail.
fn Incident.spare_weights(self, mended: [Size]) -> List<Int> {
  var spare = @shortfalls.map(shortfall => -shortfall)
  for at in @failures { spare[at] = -1 }
  for at in mended { spare[at] = 0 }
  for at in 0..spare.size {
    if spare[at] < 0 { continue }
    for link in @links_from(at) { spare[link.user] += link.weight }
  }

  spare
}

// Returns whether each gate would still have a chain of failed gates up to the top.
fn Incident.failed_chains(self, mended: [Size]) -> List<Bool> {
  var has_chain = @spare_weights(mended).map(spare => spare < 0)
  for at in reverse 0..@top() {
    has_chain[at] = has_chain[at] and @links_from(at).any(link => has_chain[link.user])
  }

  has_chain
}

// Returns none if the top would fail without any of them.
fn Incident.enough_alone(self) -> List<Size>? {
  spare = @spare_weights(mended: @failures)
  if spare[@top()] < 0 { return none }

  var failing = Trial(self, spare.map(weight => weight + 1), spare.map(weight => weight < 0))
  failing.find_decisive(at => @is_failure(at))
  @failures.filter(failure => failing.is_decisive[failure])
}

// From the last failure to the first, each is mended unless that would end the outage.
fn Incident.enough_together(self) -> List<Size> {
  var mending = Trial(self, @shortfalls, List.filled(@shortfalls.size, false))
  var needed = List<Size>(), patience: Int = @links.size
  for failure in reverse @failures {
    kept = mending.changes.size
    if not mending.change(failure) { continue }
    mending.undo_to(kept)
    needed.push(failure)

    // This only saves time. Once enough work has been thrown away, it's cheaper to try every gate.
    if mending.links_undone > patience {
      mending.find_decisive(_ => true)
      patience = 2 * mending.links_undone
    }
  }

  needed.reversed()
}

// In one trial, gates change in one direction: they all fail, or they all recover.
type Trial {
  incident: read Incident,
  margins: List<Int>,  // how much more of its inputs' weight has to change before a gate does
  has_changed: List<Bool>,
  is_decisive: List<Bool>,  // whether a gate's change is known to be enough to change the top
  changes: List<Size> = [],
  pending: List<Size> = [],
  links_undone: Int = 0,
}

fn Trial.new(incident: Incident, take margins: List<Int>, take has_changed: List<Bool>) -> Trial {
  is_decisive = List.filled_by(margins.size, at => at == incident.top())
  Trial { incident, margins, has_changed, is_decisive }
}

// Changes a gate, and returns whether that would change the top. If so, the change is left half
// spread, and has to be undone.
fn Trial.change(edit self, first: Size) -> Bool {
  var reaches_top = @is_decisive[first]
  @pending.clear()
  @pending.push(first)
  while not reaches_top and @pending.pop() is some(at) {
    if @has_changed[at] { continue }
    @has_changed[at] = true
    @changes.push(at)
    for link in @incident.links_from(at) {
      @margins[link.user] -= link.weight
      if @margins[link.user] > 0 { continue }
      @pending.push(link.user)
      if @is_decisive[link.user] { reaches_top = true }
    }
  }

  reaches_top
}

// Undoes all but the first `count` changes.
fn Trial.undo_to(edit self, count: Size) {
  for at in @changes[count..] {
    @has_changed[at] = false
    links = @incident.links_from(at)
    for link in links { @margins[link.user] += link.weight }
    @links_undone += links.size
  }

  @changes.truncate(count)
}

// Finds which of the wanted gates are decisive, by trying each. A gate that's sure to change one of
// its users is tried on top of that user's change. So if a thousand switches would each take the
// network down, what the network takes with it is only worked out once.
fn Trial.find_decisive(edit self, is_wanted: fn(Size) -> Bool) {
  start = @changes.size
  var to_try = List<(Size, Size)>()  // a gate, and how many changes to keep for it

  // A forest, in which each gate is under the user that it's tried on top of.
  var first_child = List<Size?>.filled(@margins.size, none), next_sibling = copy first_child
  for at, parent in @widest_effects() {
    if first_child[at] is none and not is_wanted(at) { continue }
    if parent is some(user) {
      next_sibling[at] = replace(edit first_child[user], at)
    } else if not @has_changed[at] {
      to_try.push((at, start))
    }
  }

  while to_try.pop() is some((at, kept)) {
    @undo_to(kept)
    @is_decisive[at] = @change(at)
    if next_sibling[at] is some(sibling) { to_try.push((sibling, kept)) }
    if first_child[at] is some(child) { to_try.push((child, @changes.size)) }
  }

  @undo_to(start)
}

// For each gate, a user that its change is sure to change. Of several, this guesses which would
// spread furthest.
fn Trial.widest_effects(self) -> List<Size?> {
  var widest = List<Size?>.filled(@margins.size, none), spread = List.filled(@margins.size, 0)
  for at in reverse 0..@margins.size {
    if @has_changed[at] { continue }
    links = @incident.links_from(at)
    for link in links {
      would_change = not @has_changed[link.user] and link.weight >= @margins[link.user]
      if would_change and spread[link.user] >= spread[at] {
        widest[at] = link.user
        spread[at] = spread[link.user]
      }
    }

    spread[at] += links.size
  }

  widest
}
