import ./samples { minute }

// One of a few minutes, so that some of them tie.
type Date = Int where 0 <= it <= 5

test "each time has the last allowance that was set from then or before" (
  said: List<(Minutes, Date)>,
) {
  var allowance = Allowance {}, plain = [0; 7]
  for (minutes, date) in said {
    allowance.set(minutes, minute(date))
    for n in date..7 { plain[n] = minutes }
    for n in 0..7 { expect allowance.minutes_at(minute(n)) == plain[n] }
    expect allowance.minutes_at(minute(0) - 1us) == 0 and allowance.present_minutes() == minutes
  }
}
