fn any_of(relation: Word) -> Formula {
  :condition(Condition { text: "any of {relation}", need: :count(1), routes: [[relation]] })
}

test "each kind of condition is read" {
  conditions =
    parse("all of disks and 2 of dbs.host or 900 tps of pools.servers + spares").conditions()
  expect conditions.map(it => it.need) == [:everything, :count(2), :capacity(900, "tps")]
  expect conditions[2].routes == [["pools", "servers"], ["spares"]]
  expect conditions[1].text == "2 of dbs.host"
}

test "'and' binds tighter than 'or', unless there are parentheses" {
  (a, b, c) = (any_of("a"), any_of("b"), any_of("c"))
  expect parse("any of a or any of b and any of c") == :any_of([a, :all_of([b, c])])
  expect parse("(any of a or any of b) and any of c") == :all_of([:any_of([a, b]), c])
}

test "a relation may begin like a word of the language" {
  expect parse("any of orders or any of offices") == :any_of([any_of("orders"), any_of("offices")])
}

test "a formula that isn't one is refused" {
  text = each(
    "",
    "0 of a",
    "-1 of a",
    "1.5 tps of a",
    "1000000000001 tps of a",
    "2 a",
    "all of",
    "all of a.",
    "all of a and",
    "all tps of a",
    "not all of a",
    "(all of a",
    "all of a all of b",
    "(".repeat(500),
  )
  expect parse(text) fails scan.ParseError { .. }
}

test "no text makes the parser panic" (text: Str) {
  _ = parse(text) catch scan.ParseError(_) { return }
}
