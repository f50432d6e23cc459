// Dispatchers see a physical bus's faults here, and clear them.
import error
import json { Json }
import server/http { Request, Response, Staff }
import server/verbs { Verbs }
import ./conditions { Condition }
import ./names { Name }
import ./recent
import ./report { Kind }
import ./state { database, State }

pub fn add_routes(edit router: http.Router<Text>) {
  router.read("GET /buses/:id", show)
  router.write("POST /buses/:id/repairs", record_repair)
}

data BusView is Json { id: Text, faults: List<Condition> }

fn view(state: State, id: Str) -> BusView { BusView { id, faults: conditions.on_bus(state, id) } }

// A mistyped id gets 404, so that nobody thinks that the real bus is sound, or has been cleared.
fn check_known(state: State, bus: Str) {
  has_duties = state.trips.all_by(it => it.duty).under(bus).count() > 0
  if not has_duties and state.reports.count_by(it => it.faulty_bus, bus) == 0 {
    fail error.not_found("that bus has no trips and no reports")
  }
}

fn show(_: Staff<Text>, request: Request, id: Name) -> BusView {
  database.read(request, state => {
    check_known(state, id)
    view(state, id)
  })
}

type Fault = Kind where it.is_fault, "must be a fault in the equipment"
data NewRepair is Json { kind: Fault, at: Moment? = none }

fn record_repair(caller: Staff<Text>, request: Request, id: Name, new: NewRepair) -> Response {
  database.write(request, caller, (state, tx) => {
    check_known(state, id)
    time = recent.time_or_now(new.at, tx.now)

    // An older repair that's entered late mustn't bring back what a newer one cleared.
    state.repairs.put((id, new.kind.name), max(time, state.repaired(id, new.kind) else time))
    http.json_of(200, view(state, id))
  })
}
