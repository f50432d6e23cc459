import json
import server/scenarios
import ./scenes { at, is_refused }

test "an old time is refused before an unknown trip, but after an unknown route or bus"
    with scenarios {
  scenes.with_layovers(admin => {
    long_ago = -13 * 60
    expect is_refused(scenes.depart(admin, "ghost", "C", long_ago), 400, "not_recent")
    expect scenes.allow(admin, 5, long_ago, route: "99").status() == 404
    repair = json.object().put("kind", "ramp_broken").put("at", at(long_ago)).finish()
    expect admin.post("/buses/ghost/repairs", repair).status() == 404
  })
}
