// Times that callers send.
import error

// A caller's clock may be a little ahead of ours.
const clock_allowance = 1m

// An offset can put a time before this, where RFC 3339 has no way to write it in UTC.
const year_zero = Moment.from_seconds(-62_167_219_200)

pub fn check_has_passed(field: Str, time: Moment, now: Moment) {
  if time < year_zero {
    fail error.with_field(error.bad_request("that time is before the year 0"), field)
  }

  if time > now + clock_allowance {
    fail error.with_field(error.bad_request("that time is in the future", "in_the_future"), field)
  }
}
