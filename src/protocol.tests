expect parse("PLAN r1 ups 1-2 30000  fan 1000-1000 0") == :plan("r1", [
  Item { name: "ups", span: Span { bottom: 1, top: 2 }, weight: 30_000 },
  Item { name: "fan", span: Span { bottom: 1_000, top: 1_000 }, weight: 0 },
])

test "a span or a weight that's malformed or out of range is refused" {
  span = each("0-1", "2-1", "1-1001", "1", "1-", "-1", "1-2-3", "+1-2", "1-99999999999999999999")
  expect parse("PLAN r1 ups {span} 5") fails :bad_arguments

  weight = each("-1", "1.5", "10000001", "heavy")
  expect parse("PLAN r1 ups 1-2 {weight}") fails :bad_arguments
}

test "a plan needs whole items, with names that are safe to show" {
  rest = each("", "r1", "r1 a 1-2", "r1 a 1-2 5 b", "r1 é 1-2 5", "{"r".repeat(65)} a 1-2 5")
  expect parse("PLAN {rest}") fails :bad_arguments
}

test "any other line is unknown" {
  expect parse(each("", "plan r1 a 1-2 5", "GET / HTTP/1.1")) fails :unknown_command
  expect parse([0xff]) fails :unknown_command
}

test "no line makes the parser panic" (line: List<u8>) {
  _ = parse(concat([each("", "PLAN r1 a "), line])) catch _ { return }
}

expect parse("CORRECT r1 ups 1-2 42000")
  == :correct("r1", Item { name: "ups", span: Span { bottom: 1, top: 2 }, weight: 42_000 })

test "a correction has exactly one item, which is written and limited as in a plan" {
  rest = each("", "r1", "r1 a 1-2", "r1 a 1-2 5 b 3-4 5", "r1 é 1-2 5", "é a 1-2 5")
  expect parse("CORRECT {rest}") fails :bad_arguments

  figures = each("0-1 5", "2-1 5", "1-1001 5", "1 5", "1-2 -1", "1-2 10000001")
  expect parse("CORRECT r1 a {figures}") fails :bad_arguments
}

expect parse("RECALL r1 ups ann") == :recall("r1", "ups", "ann")
expect parse("RECALL r1 ups") fails :bad_arguments

expect parse("NEXT") == :next(forever)
expect parse("NEXT 90") == :next(90s)

test "a wait is a whole number of seconds" {
  expect parse("NEXT {each("-1", "1.5", "1s", "1 2", "99999999999999999999")}") fails :bad_arguments
}

expect parse("PARK r1 ups no-rails") == :park("r1", "ups", "no-rails")
expect parse("UNPARK r1 ups") == :unpark("r1", "ups")
expect parse("PAUSE r1 lunch") == :pause("r1", "lunch")
expect parse("RESUME r1") == :resume("r1", none)
expect parse("RESUME r1 lee") == :resume("r1", "lee")

test "a reason is one word, written like a name" {
  reason = each("", "no rails", "é", "x".repeat(65))
  expect parse("{each("PARK r1 ups", "PAUSE r1")} {reason}") fails :bad_arguments
}

expect parse(
  each("UNPARK r1 ups found", "RESUME", "RESUME r1 lee now", "RESUME r1 é", "STOPS r1")
) fails :bad_arguments
