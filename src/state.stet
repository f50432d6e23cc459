// The stored data, and the rules that every change to it has to pass.
import server/saved_state { Tx }
import server/store
import ./access
import ./timetable { Trip }

// A trip's block, and its position in that block.
pub type TripKey = (Text, Int)

// The times are the expected ones.
pub data TripIndexes {
  id: store.Index<Text>,
  departure: store.Index<(Text, Moment)>,              // by stop
  route_departure: store.Index<(Text, Text, Moment)>,  // by stop and route
}

pub TripIndexes is store.Indexes<TripKey, Trip> {
  fn add_keys(edit self, _key: TripKey, trip: Trip) {
    @id.add_unique(trip.id)
    for call in trip.departures() {
      @departure.add((call.stop, call.expected))
      @route_departure.add((call.stop, trip.route, call.expected))
    }
  }
}

pub type State {
  pub trips: store.Table<TripKey, Trip, store.InMemory, TripIndexes> = store.Table(),
}

pub State is store.Tables

pub const database = saved_state.Database<State>.new()

pub State is saved_state.Stored {
  keeps_members = true

  fn rules(before: State, after: State, edit tx: Tx) {
    State { trips } = after  // A new table won't compile until it's listed here.
    is_dispatcher = access.is_dispatcher(tx)

    trips_allowed = trips.all_changes(before.trips, (_, _, _) => is_dispatcher)
    tx.guard_rule("only a dispatcher changes a trip", trips_allowed)
  }
}
