// Times that callers send.
import error

// A caller's clock may be a little ahead of ours.
const clock_allowance = 1m

pub fn check_has_passed(field: Str, time: Moment, now: Moment) {
  if time > now + clock_allowance {
    fail error.with_field(error.bad_request("that time is in the future", "in_the_future"), field)
  }
}
