// Reads the time at which a caller says that something happened.
import error
import ./report

// How far ahead of ours a caller's clock may be.
const clock_skew = 2m

// The result is never in the future, so that it can be compared with what happens later.
pub fn time_or_now(given: Moment?, now: Moment) -> Moment {
  claim if succeeds { result <= now }

  time = given else return now
  is_recent = now - report.open_for < time <= now + clock_skew
  error.check(is_recent, "the time must be in the last 12 hours", code: "not_recent")
  min(time, now)
}
