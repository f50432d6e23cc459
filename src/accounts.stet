// Signing up, logging in and leaving, and appointing dispatchers.
import error
import server/account
import server/http { Anyone, NoLimit, Request, Response, SignedIn }
import server/members
import server/verbs { Verbs }
import ./access { Admin }
import ./state { database, State }

pub fn add_routes(edit router: http.Router<Text>) {
  router.write("POST /logout", log_out)
  router.write("PUT /dispatchers/:name", appoint)
  router.write("DELETE /dispatchers/:name", dismiss)

  // These hash a password, so they get a longer time limit.
  router.with(members.slow, group => {
    group.write("POST /join", join)
    group.write("POST /login", log_in)
    group.write("DELETE /me", leave)
  })

  members.on_removed(edit router, database, State.remove_member)
}

// server/members limits the rate of these two itself.
fn join(_: Anyone<NoLimit>, request: Request) -> Response {
  members.sign_up_by_name(request, database)
}

fn log_in(_: Anyone<NoLimit>, request: Request) -> Response {
  members.log_in_by_name(request, database)
}

fn log_out(caller: SignedIn<Text>, request: Request) -> Response {
  members.log_out(request, caller, database)
}

// Ten minutes after logging in, a member has to send their password to do this.
fn leave(caller: SignedIn<Text>, request: Request) -> Response {
  members.confirm_caller(request, caller, account.password_if_sent(request), database, grace: 600s)
  database.write(request, caller, (_, tx) => {
    members.remove_account(edit tx, caller.id, access.permission_to_leave(tx), database)
    http.empty(204)
  })
}

fn appoint(admin: Admin, request: Request, name: Str) -> Response {
  set_role(admin, request, name, access.dispatcher_role)
}

fn dismiss(admin: Admin, request: Request, name: Str) -> Response {
  set_role(admin, request, name, access.rider_role)
}

fn set_role(admin: Admin, request: Request, name: Str, role: Int) -> Response {
  database.write(request, admin.caller, (_, tx) => {
    member = error.found(tx.members.any_by_name(name))
    members.set_role(edit tx, member.id, role, access.permission_over(admin, member), database)
    http.empty(204)
  })
}
