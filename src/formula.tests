fn value_of(text: Str) -> F64? { parse(text, ["x", "y_2"]).evaluate([3.0, 4.0]) }

fn complaint_about(text: Str) -> Text {
  _ = value_of(text) catch e { return e.message }
  ""
}

test "operators bind as they do on paper" {
  expect value_of("1 + 2 * 3") == 7.0
  expect value_of("(1 + 2) * 3") == 9.0
  expect value_of("10 - 4 - 3") == 3.0
  expect value_of("24 / 4 / 2") == 3.0
  expect value_of("-2^2") == -4.0
  expect value_of("2^3^2") == 512.0
  expect value_of("2 * 2^-1 - -.5") == 1.5
}

test "a formula uses named values and functions" {
  expect value_of(" sqrt(x^2 + y_2^2) ") == 5.0
  expect value_of("min(x, y_2) * 10 + max(x, y_2)") == 34.0
  expect value_of("abs(x - y_2) + log10(1000)") == 4.0
  expect value_of("ln(exp(2))") is some(two) and (two - 2.0).abs() < 1e-12
}

test "a formula has no value if any part of it has none" {
  expect value_of(each("1 / (x - 3)", "min(1, 1 / 0)", "max(1, sqrt(-1))", "ln(0)", "10^400"))
    is none
}

test "a mistake is refused, with its reason" {
  expect complaint_about("z + 1") == "z isn't one of x, y_2"
  expect complaint_about("sin(x)") == "there's no function sin"
  expect complaint_about("(".repeat(250) + "1" + ")".repeat(250)) == "it's nested too deeply"
  expect complaint_about("1.2.3") == "1.2.3 isn't a number"
  expect complaint_about(each("", "1 +", "(1", "1)", "2 x", "min(1)", "abs(1, 2)", "é")) != ""
}

type Token = Text where ["x", "1", ".", "(", ")", "-", "*", "^", ",", " ", "min(", "ln("].has(it)

test "any text is read or refused, without a panic" (text: Text, tokens: List<Token>) {
  _ = complaint_about(text)
  _ = complaint_about(tokens.join(""))
}
