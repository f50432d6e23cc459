// The requests by which dispatchers see and set a bus route's allowance.
import error
import json { Json }
import server/http { Request, Response, Staff }
import server/verbs { Verbs }
import ./allowance { Minutes }
import ./names { Name }
import ./recent
import ./rematching
import ./state { database, State }

pub fn add_routes(edit router: http.Router<Text>) {
  router.read("GET /routes/:route/allowance", show_allowance)
  router.write("PUT /routes/:route/allowance", set_allowance)
}

data AllowanceView is Json { route: Text, minutes: Int }

fn view(state: State, route: Str) -> AllowanceView {
  AllowanceView { route, minutes: state.allowance(route).present_minutes() }
}

fn check_known(state: State, route: Str) {
  if state.trips.all_by(it => it.on_road).under(route).count() == 0 {
    fail error.not_found("that route has no trips")
  }
}

fn show_allowance(_: Staff<Text>, request: Request, route: Name) -> AllowanceView {
  database.read(request, state => {
    check_known(state, route)
    view(state, route)
  })
}

data NewAllowance is Json { minutes: Minutes, at: Moment? = none }

fn set_allowance(
  caller: Staff<Text>,
  request: Request,
  route: Name,
  new: NewAllowance,
) -> Response {
  database.write(request, caller, (state, tx) => {
    check_known(state, route)
    since = recent.time_or_now(new.at, tx.now)
    rematching.save_allowance(edit state, route, new.minutes, since, tx.now)
    http.json_of(200, view(state, route))
  })
}
