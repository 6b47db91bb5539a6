// What a list of causes has to be, in an incident of any size. It only asks whether some failures
// are enough, and uses none of the code that it checks.
import random { Rng }

// `failures` is in order, and `is_enough` says whether the component would be down with just those
// that it's given.
pub fn expect_right_causes<T: Ordered + Equal + Copy>(
  causes: [T],
  failures: [T],
  is_enough: fn([T]) -> Bool,
  edit rng: Rng,
) {
  if is_enough([]) or not is_enough(failures) {
    expect causes.is_empty()
    return
  }

  expect causes.sorted() == failures.filter(failure => causes.has(failure))
  expect is_enough(causes)

  alone = failures.filter(failure => is_enough([failure]))
  var count = alone.size
  while not is_enough(causes.first_items(count)) and count < causes.size { count += 1 }
  first = causes.first_items(count)
  expect first.is_sorted() and causes[first.size..].is_sorted()
  if alone.is_empty() {
    expect first.all(cause => not is_enough(all_but(first, [cause])))
  } else {
    expect first == alone
    if not is_enough(all_but(failures, alone)) { expect causes == alone }
  }

  // A failure is responsible if it's in a set that's enough and has none to spare. There are too
  // many of those to try them all.
  for _ in 0..3 {
    var needed = copy failures
    rng.shuffle(edit needed)
    for failure in copy needed {
      if is_enough(all_but(needed, [failure])) { needed = all_but(needed, [failure]) }
    }

    expect needed.all(failure => causes.has(failure))
  }
}

fn all_but<T: Equal + Copy>(items: [T], left_out: [T]) -> List<T> {
  items.filter(item => not left_out.has(item))
}
