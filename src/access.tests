import server/access_test { Customer }
import server/scenarios { TestClient, anonymous }
import server/two_worlds
import ./account { joined, signed_in }
import ./answers { match_feat }
import ./days { go_to_work }
import ./doubts { claim_by }
import ./families { founder }
import ./feats { feat_number, pass_turn, set_feat }
import ./games { kellys_playing }
import ./household { admitted, applicant, user_id }
import ./main { play }
import ./people { id_of, invited }

// This fails if a family can see or change what's another's, or use what's only for staff. It finds
// each export by itself.
test "each route keeps families apart" with scenarios {
  set_time_limit(5m)
  access_test.run(play, set_up_family, [
    :shared("/_calls/account/join"),
    :shared("/_calls/reset/*"),
    :shared("/_calls/families/time_zones"),

    // Only someone with no family may call this, with any family's code. household.tests has that.
    :untested("/_calls/families/ask_to_join"),
  ])
}

// The test above lets a `:shared` route send anything. This one plays a scene twice, changing only
// a secret, and fails if any route then sends an outsider something different.
test "only staff can tell what a member's email address is" with scenarios {
  set_time_limit(5m)
  two_worlds.run(play, worlds => {
    (admin, (bo, _)) = (signed_in("admin"), invited("bo"))
    _ = worlds.secretly_either(
      owner: admin,
      outsiders: [bo, anonymous()],
      () => admin.post_call(Server.people.invite("Ann", "ann@example.com", :member)),
      () => admin.post_call(Server.people.invite("Ann", "amy@example.com", :member)),
    )
  })
}

test "a family's days and feats are hidden from the admin, other families and those waiting"
    with scenarios {
  set_time_limit(5m)
  two_worlds.run(play, worlds => {
    (family, zed) = (kellys_playing(), founder("Zed"))
    zed.send(Server.games.start([user_id(zed), user_id(admitted(zed, "Zoe"))]))
    (waiting, _) = applicant(family.mom, "Stranger")
    _ = worlds.secretly(
      owner: family.mom,
      outsiders: [copy zed, waiting, signed_in("admin"), anonymous()],
      () => {
        go_to_work(family.dad, 2, 15)
        set_feat(family.mom)
        match_feat(family.kit)
        family.mom.post_call(Server.doubts.raise(claim_by(family.kit), "I counted 18"))
      },
    )

    // Their own game has the same number as the one that's hidden.
    expect zed.send(Server.doubts.settle(claim_by(family.kit), false)) fails e
      and e.kind is :not_found
  })
}

// List what a lower role may use after `except`, so that a route that's added later is refused too.
const only_for_admins = """
  /_calls/people/* except /_calls/people/list /_calls/people/invite /_calls/people/withdraw
  /_calls/people/set_disabled
  """

const only_for_parents = """
  /_calls/games/* /_calls/doubts/settle
  /_calls/household/* except /_calls/household/overview /_calls/household/leave
  """

// This is called for each of two families, on one server. If the test can't make an export work, it
// prints a line to add here, and a release waits for that.
fn set_up_family(name: Str) -> Customer {
  (parent, signed_out, admin) = (founder(name), joined("old-{name}"), signed_in("admin"))
  expect signed_out.post("/_calls/sign_out", "").status() == 204
  ((clerk, _), (leaver, leaver_id)) =
    (invited("clerk-{name}", :staff), invited("left-{name}", :staff))
  admin.send(Server.people.invite("unsure-{name}", "unsure-{name}@example.com", :member))
  admin.send(Server.people.withdraw(id_of(admin, "unsure-{name}")))

  (kid, removed) = (admitted(parent, "kid-{name}"), admitted(parent, "gone-{name}"))
  parent.send(Server.household.set_role(user_id(removed), :parent))
  _ = applicant(parent, "waiting-{name}")
  make_every_move(name, parent, kid, removed)
  Customer {
    people: [copy parent, copy kid],
    staff: [copy admin, copy clerk],
    staff_only: ["/_calls/people/*"],
    refused: [
      (signed_out, "/_calls/families/me"),
      (clerk, only_for_admins),
      (kid, only_for_parents),
    ],
    leavers: [
      (copy removed, parent.new_call(Server.household.remove(user_id(removed)))),
      (leaver, admin.new_call(Server.people.set_disabled(leaver_id, true))),
    ],
  }
}

fn make_every_move(name: Str, parent: TestClient, kid: TestClient, latecomer: TestClient) {
  parent.send(Server.games.start([user_id(parent), user_id(kid)]))
  parent.send(Server.games.deal_in(1, user_id(latecomer)))
  go_to_work(parent, 2, 5)
  set_feat(parent, "mistake-{name}")
  parent.send(Server.feats.call_off(feat_number(1)))
  set_feat(parent, "feat-{name}")
  match_feat(kid, 2)
  parent.send(Server.doubts.raise(claim_by(kid, 2), "whim-{name}"))
  parent.send(Server.doubts.take_back(claim_by(kid, 2)))
  parent.send(Server.doubts.raise(claim_by(kid, 2), "doubt-{name}"))
  parent.send(Server.doubts.settle(claim_by(kid, 2), true))
  set_feat(kid, "trick-{name}")
  match_feat(parent, 3)
  parent.send(Server.doubts.own_up(feat_number(3)))
  pass_turn(parent)
}
