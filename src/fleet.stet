// Keeps dispatchers from putting a bus in two places, which would show its faults to the wrong
// riders. Only publishing and swapping are checked, since a delay is a fact and can't be refused.
import error
import ./duties
import ./state { State }

// Fails if the bus is needed by another block during what it still has to do on this one.
pub fn check_bus_is_free(state: State, bus: Str, block_id: Str, now: Moment) {
  needed = state.block(block_id).flat_map(trip => duties.of(trip)).filter(duty => duty.bus == bus)
  start = needed.map(duty => duty.from).min() else return
  for row in state.trips.all_by(it => it.duty).under(bus).after((bus, max(start, now))) {
    if row.key().0 == block_id { continue }
    if duties.of(row.value()).any(other => needed.any(duty => duty.clashes_with(other, now))) {
      fail error.conflict("that bus is on another block at that time", code: "bus_in_use")
    }
  }
}
