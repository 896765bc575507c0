// The arithmetic that staff write their formulas in, as in `1.5 * magnitude - 3 * log10(distance)`.
// It has numbers, named values, + - * / ^, brackets, and the functions below.
import scan { Scanner }

pub type Formula =
  | number(F64)
  | value(Size)  // A position in the list of names that the formula was read with.
  | unary(Unary, Formula)
  | binary(Binary, Formula, Formula)

pub type Unary = neg | abs | sqrt | exp | ln | log10
pub type Binary = add | sub | mul | div | pow | min | max

const name_bytes = ascii_set_where(byte => byte is 'a'..='z' | '0'..='9' | '_')
const number_bytes = ascii_set("0123456789.")

// Reads a formula that may use the values in `names`.
pub fn parse(text: Str, names: [Str]) -> Formula {
  var input = scan.new(text)
  formula = parse_sum(edit input, names) catch TooDeep(_) {
    fail input.error("it's nested too deeply")
  }

  input.expect_end()
  formula
}

fn parse_sum(edit input: Scanner, names: [Str]) -> Formula {
  var sum = parse_product(edit input, names)
  loop {
    operator = eat_operator(edit input, [("+", :add), ("-", :sub)]) else return sum
    sum = :binary(operator, sum, parse_product(edit input, names))
  }
}

fn parse_product(edit input: Scanner, names: [Str]) -> Formula {
  var product = parse_power(edit input, names)
  loop {
    operator = eat_operator(edit input, [("*", :mul), ("/", :div)]) else return product
    product = :binary(operator, product, parse_power(edit input, names))
  }
}

fn eat_operator(edit input: Scanner, operators: [(Str, Binary)]) -> Binary? {
  for (symbol, operator) in operators {
    if input.eat_token(symbol) { return operator }
  }

  none
}

// As on paper, -2^2 is -4, and 2^3^2 is 2^9.
fn parse_power(edit input: Scanner, names: [Str]) -> Formula {
  max_depth 100

  if input.eat_token("-") { return :unary(:neg, parse_power(edit input, names)) }
  base = parse_operand(edit input, names)
  if input.eat_token("^") { :binary(:pow, base, parse_power(edit input, names)) } else { base }
}

fn parse_operand(edit input: Scanner, names: [Str]) -> Formula {
  if input.eat_token("(") { return parse_until(edit input, names, ")") }

  _ = input.skip_to_token()
  start = input.offset()
  digits = input.eat_word(number_bytes)
  if not digits.is_empty() {
    return :number(digits.to_float() else fail input.error_at(start, "{digits} isn't a number"))
  }

  name = input.eat_word(name_bytes)
  if name.is_empty() { fail input.error("expected a number, a name or a bracket") }
  if input.eat_token("(") { return parse_call(edit input, names, name) }

  position =
    names.find(name) else fail input.error_at(start, "{name} isn't one of {names.join(", ")}")
  :value(position)
}

fn parse_call(edit input: Scanner, names: [Str], function: Str) -> Formula {
  if Unary.from_name(function) is some(unary) {
    return :unary(unary, parse_until(edit input, names, ")"))
  }

  binary = Binary.from_name(function) else fail input.error("there's no function {function}")
  first = parse_until(edit input, names, ",")
  :binary(binary, first, parse_until(edit input, names, ")"))
}

fn parse_until(edit input: Scanner, names: [Str], end: Str) -> Formula {
  formula = parse_sum(edit input, names)
  input.expect_token(end)
  formula
}

// `values` go in the order of the names that the formula was read with. Returns none if any part
// has no finite value, so that a `min` or a `max` can't hide a division by zero.
pub fn Formula.evaluate(self, values: [F64]) -> F64? {
  number = match self {
    :number(constant) => constant
    :value(position) => values[position]
    :unary(function, x) => function.apply(try x.evaluate(values))
    :binary(function, x, y) => function.apply(try x.evaluate(values), try y.evaluate(values))
  }

  if number.is_finite() { number } else { none }
}

fn Unary.apply(self, x: F64) -> F64 {
  match self {
    :neg => -x
    :abs => x.abs()
    :sqrt => x.sqrt()
    :exp => x.exp()
    :ln => x.ln()
    :log10 => x.log10()
  }
}

fn Binary.apply(self, x: F64, y: F64) -> F64 {
  match self {
    :add => x + y
    :sub => x - y
    :mul => x * y
    :div => x / y
    :pow => x.pow(y)
    :min => min(x, y)
    :max => max(x, y)
  }
}
