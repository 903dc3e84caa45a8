import server/access_test { Customer }
import server/scenarios { anonymous }
import server/two_worlds
import ./account { joined, signed_in }
import ./main { play }
import ./people { Placement, invited }

// The whole plant shares one board, so this is about roles. It finds each export by itself, and
// fails if someone can use one that isn't listed for them.
test "each role is refused whatever isn't listed for it" with scenarios {
  set_time_limit(5m)
  access_test.run(play, set_up_users, [:shared("/*")])
}

// This plays a scene twice, changing only a secret, and fails if any route then sends an outsider
// something different.
test "only an officer can tell what someone's email address is" with scenarios {
  set_time_limit(5m)
  two_worlds.run(play, worlds => {
    (admin, (bo, _)) = (signed_in("admin"), invited("bo"))
    ann = Placement { name: "Ann", role: :waiting }
    _ = worlds.secretly_either(
      owner: admin,
      outsiders: [bo, anonymous()],
      () => admin.post_call(Server.people.invite(ann, "ann@example.com")),
      () => admin.post_call(Server.people.invite(ann, "amy@example.com")),
    )
  })
}

const not_for_members =
  "/_calls/* except /_calls/account/* /_calls/reset/* /_calls/session /_calls/sign_out"

// This is called twice on one server, with different names.
fn set_up_users(name: Str) -> Customer {
  (user, signed_out, officer) = (joined(name), joined("old-{name}"), signed_in("admin"))
  expect signed_out.post("/_calls/sign_out", "").status() == 204
  Customer {
    people: [copy user],
    staff: [officer],
    staff_only: ["/_calls/people/*", "/_calls/equipment/*"],
    refused: [(signed_out, "/_calls/account/me"), (user, not_for_members)],
  }
}
