import json
import time
import ./samples { second }

fn is_accepted(sent: Moment) -> Bool {
  check_has_passed("at", sent, second(0)) catch _ { return false }
  true
}

test "a past time is accepted just if it can be sent back as RFC 3339" (drawn: Moment) {
  year_zero = time.parse("0000-01-01T00:00:00Z") else panic("it's a time")
  sent = each(min(drawn, second(60)), year_zero, year_zero - 1us)
  expect is_accepted(sent) == (time.parse(json.decode<Text>(json.encode(sent))) == some(sent))
}
