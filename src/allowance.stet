// How much later than expected a route's buses may be, before any dispatcher says that they're
// late.

pub const max_minutes = 30
pub type Minutes = Int where 0 <= it <= max_minutes

pub data Change { since: Moment, minutes: Minutes }

// A route's changes, oldest first. All are kept, since a block that's published later may have
// calls at any time. They're frozen so that reading them doesn't copy them.
pub data Allowance { changes: Frozen<List<Change>> = Frozen.of([]) }

pub fn Allowance.minutes_at(self, time: Moment) -> Minutes {
  @changes.last_where(change => change.since <= time)?.minutes else 0
}

// No change is dated in the future, so the last one is in force.
pub fn Allowance.present_minutes(self) -> Minutes { @changes.last()?.minutes else 0 }

// No bus of the route has ever been allowed more than this. It tells a search how far back to look.
pub fn Allowance.bound(self) -> Duration {
  claim every time: Moment { 1m * @minutes_at(time) <= result }

  if @changes.is_empty() { 0s } else { 1m * max_minutes }
}

// Replaces what was said about the times from `since` on.
pub fn Allowance.set(edit self, minutes: Minutes, since: Moment) {
  claim every time: Moment {
    @minutes_at(time) == if time >= since { minutes } else { (old self).minutes_at(time) }
  }

  claim @present_minutes() == minutes

  kept = (@changes.find_last_where(change => change.since < since) else -1) + 1
  @changes = Frozen.of(@changes[..kept] + [Change { since, minutes }])
}
