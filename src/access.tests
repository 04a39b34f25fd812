import server/access_test { Customer }
import server/scenarios { anonymous }
import server/two_worlds
import ./account { signed_in }
import ./main { play }
import ./people { invited }
import ./sample

// This finds each export by itself, and fails if a visitor, someone who has left or the wrong role
// can use one. The whole port works on the same data, so nothing is kept apart between its people.
test "each route refuses those who may not use it" with scenarios {
  set_time_limit(5m)
  access_test.run(play, set_up_users, [:shared("/*")])
}

// The test above lets a `:shared` route send anything. This one plays a scene twice, changing only
// a secret, and fails if any route then sends an outsider something different.
test "only an admin can tell what someone's email address is" with scenarios {
  set_time_limit(5m)
  two_worlds.run(play, worlds => {
    (admin, (bo, _), (sam, _)) = (signed_in("admin"), invited("bo"), invited("sam", :surveyor))
    _ = worlds.secretly_either(
      owner: admin,
      outsiders: [bo, invited("olga", :office).0, copy sam, anonymous()],
      () => admin.post_call(Server.people.invite("Ann", "ann@example.com", :pilot)),
      () => admin.post_call(Server.people.invite("Ann", "amy@example.com", :pilot)),
    )
    sam.send(Server.sample.load())
  })
}

// Each role's routes are listed after `except`, so that one that's added later is refused too.
const not_for_pilots = """
  /_calls/* except /_calls/session /_calls/sign_out /_calls/live /_calls/account/* /_calls/reset/*
  /_calls/port/* /_calls/reports/open /_calls/reports/closed /_calls/reports/file
  /_calls/reports/withdraw /_calls/log/* /_calls/port_zone/get /_calls/ships/expected
  /_calls/ships/ended /_calls/ships/mark_arrived /_calls/reports/oldest_on
  """

const only_for_surveyors =
  "/_calls/surveys/* /_calls/voiding/* /_calls/channel/remove /_calls/berths/remove"

// This is called for each of two users, on one server. If the test can't make an export work, it
// prints a line to add here, and a release waits for that.
fn set_up_users(name: Str) -> Customer {
  (pilot, signed_out, admin) = (invited(name).0, invited("old-{name}").0, signed_in("admin"))
  expect signed_out.post("/_calls/sign_out", "").status() == 204
  (office, _) = invited("office-{name}", :office)
  (surveyor, _) = invited("surveyor-{name}", :surveyor)
  (leaver, leaver_id) = invited("left-{name}", :surveyor)
  Customer {
    people: [surveyor, copy office, copy pilot],
    staff: [copy admin],
    staff_only: ["/_calls/people/*"],
    refused: [
      (signed_out, "/_calls/account/me"),
      (pilot, not_for_pilots),
      (office, only_for_surveyors),
    ],
    leavers: [(leaver, admin.new_call(Server.people.set_disabled(leaver_id, true)))],
  }
}
