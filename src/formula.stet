// The language of health formulas:
//
//     2 of databases.host and (1000 tps of pools.servers + spares or all of standby)
//
// It has no "not", so a failure can never help. That's what lets two evaluations, with the unknown
// machines all up and all down, stand for every way that they could turn out.
import scan { Scanner }
import ./names { word_bytes, Word }

pub const max_amount = 1_000_000_000_000

// A count, or a capacity in whatever unit its measure has.
pub type Amount = Int where 0 <= it <= max_amount

pub type Formula = all_of(List<Formula>) | any_of(List<Formula>) | condition(Condition)

// How much of what the routes reach has to be working. `text` is how the architect wrote it.
pub data Condition { text: Text, need: Need, routes: List<Route> }

pub type Need = everything | count(Amount) | capacity(Amount, Word)

// The relations to follow, one after another.
pub type Route = List<Word>

pub fn parse(text: Str) -> Formula fails scan.ParseError {
  var input = scan.new(text)
  formula = parse_any(edit input) catch TooDeep(_) { fail input.error("too many parentheses") }
  input.expect_end()
  formula
}

fn parse_any(edit input: Scanner) -> Formula {
  max_depth 32

  var parts: List<Formula> = [parse_all(edit input)]
  while input.eat_keyword("or", word_bytes) { parts.push(parse_all(edit input)) }
  if parts.size == 1 { parts.remove(0) } else { :any_of(parts) }
}

fn parse_all(edit input: Scanner) -> Formula {
  var parts: List<Formula> = [parse_part(edit input)]
  while input.eat_keyword("and", word_bytes) { parts.push(parse_part(edit input)) }
  if parts.size == 1 { parts.remove(0) } else { :all_of(parts) }
}

fn parse_part(edit input: Scanner) -> Formula {
  if not input.eat_token("(") { return :condition(parse_condition(edit input)) }
  inner = parse_any(edit input)
  input.expect_token(")")
  inner
}

fn parse_condition(edit input: Scanner) -> Condition {
  start = input.offset()
  need = parse_need(edit input)
  var routes: List<Route> = [parse_route(edit input)]
  while input.eat_token("+") { routes.push(parse_route(edit input)) }
  Condition { text: input.text_since(start).trim(), need, routes }
}

// Reads up to and including "of".
fn parse_need(edit input: Scanner) -> Need {
  start = input.offset()
  word = input.eat_word(word_bytes)
  need: Need = if word == "all" {
    :everything
  } else if word == "any" {
    :count(1)
  } else if word.to_int() is some(amount) and 1 <= amount <= max_amount {
    if input.eat_keyword("of", word_bytes) { return :count(amount) }
    :capacity(amount, parse_word(edit input, "a measure"))
  } else {
    fail input.error_at(start, "expected all, any or a whole number from 1 to {max_amount}")
  }

  if not input.eat_keyword("of", word_bytes) { fail input.error(`expected "of"`) }
  need
}

fn parse_route(edit input: Scanner) -> Route {
  var route: Route = [parse_word(edit input, "a relation")]
  while input.eat_token(".") { route.push(parse_word(edit input, "a relation")) }
  route
}

fn parse_word(edit input: Scanner, wanted: Str) -> Word {
  start = input.offset()
  Word.of(input.eat_word(word_bytes)) else fail input.error_at(start, "expected {wanted}")
}

pub fn Formula.conditions(self) -> List<Condition> {
  match self {
    :all_of(parts) | :any_of(parts) => parts.flat_map(part => part.conditions())
    :condition(condition) => [condition]
  }
}
