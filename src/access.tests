import server/access_test { Customer }
import server/request_search
import server/scenarios { TestClient, anonymous }
import server/two_worlds
import ./account { joined, signed_in }
import ./doubts { ClaimId }
import ./feats { FeatId }
import ./helpers/moves {
  admitted, applicant, claim_by, feat_number, founder, give_role, go_to_work, match_feat,
  move_roster, pass_turn, rename_to, save_turn_as, set_feat,
}
import ./helpers/readings { code_of, user_id }
import ./helpers/setups { Kellys, beat_mom, kellys, kellys_playing }
import ./main { play }
import ./people { id_of, invited }
import ./answers
import ./families
import ./games
import ./household

// This fails if a family can see or change what's another's, or use what's only for staff. It finds
// each export by itself.
test "each route keeps families apart" with scenarios {
  set_time_limit(5m)
  access_test.run(play, set_up_family, [
    :shared("/_calls/account/join"),
    :shared("/_calls/reset/*"),
    :shared("/_calls/families/time_zones"),
    :shared("/_calls/families/time_in"),

    // Anyone who has a family's code may ask, even if they've left. They then see only its name.
    :outlives_removal("/_calls/families/ask_to_join"),
    :shared_input("/_calls/families/ask_to_join", "code"),
  ])
}

// The proofs only cover calls that return, so this looks for one that panics. To search with 128
// seeds, which takes over half an hour of CPU, make the seed a parameter of the test.
test "no request panics or breaks a rule" with scenarios {
  set_time_limit(5m)
  request_search.run(play, u8(each(0..4)), set_up_family)
}

// The first test lets a `:shared` route send anything. This one plays a scene twice, changing only
// a secret, and fails if any route then sends an outsider something different.
test "only staff can tell what a member's email address is" with scenarios {
  set_time_limit(5m)
  two_worlds.run(play, worlds => {
    (admin, (bo, _)) = (signed_in("admin"), invited("bo"))
    _ = worlds.secretly_either(
      owner: admin,
      outsiders: [bo, anonymous()],
      () => admin.post_call(Server.people.invite("Ann", "ann@example.com", :member)),
      () => admin.post_call(Server.people.invite("Ann", "amy@example.com", :member)),
    )
  })
}

test "a family's days and feats are hidden from the admin, other families and those waiting"
    with scenarios {
  set_time_limit(5m)
  two_worlds.run(play, worlds => {
    (family, zed) = (kellys_playing(), founder("Zed"))
    zoe = admitted(zed, "Zoe")
    give_role(zed, zoe, :parent)  // so that Zed can try leaving
    zed.send(Server.games.start([user_id(zed), user_id(zoe)]))
    (waiting, _) = applicant(family.mom, "Stranger")
    _ = worlds.secretly(
      owner: family.mom,
      outsiders: [copy zed, waiting, signed_in("admin"), anonymous()],
      () => {
        go_to_work(family.dad, 1, 15)
        _ = move_roster(family.dad, 8, 2)
        set_feat(family.mom)
        save_turn_as(family.kit)
        match_feat(family.kit)
        family.mom.post_call(Server.doubts.raise(claim_by(family.kit), "I counted 18"))
      },
    )

    // Their own game has the same number as the one that's hidden.
    expect zed.send(Server.doubts.settle(claim_by(family.kit), false)) fails e
      and e.kind is :not_found
  })
}

test "someone who was removed learns nothing more, even if they ask to come back" with scenarios {
  set_time_limit(5m)
  two_worlds.run(play, worlds => {
    Kellys { mom, dad, kit } = kellys_playing()
    set_feat(mom)
    match_feat(kit)
    go_to_work(dad, 1, 1)
    save_turn_as(dad)
    (code, kits_claim) = (code_of(dad), claim_by(kit))
    mom.send(Server.household.remove(user_id(dad)))
    _ = worlds.secretly(owner: mom, outsiders: [copy dad], () => {
      go_to_work(kit, 2, 15)
      _ = move_roster(kit, 2, 1)
      set_feat(kit)
      mom.send(Server.doubts.raise(kits_claim, "I counted 18"))
      mom.post_call(Server.doubts.settle(kits_claim, false))
    })

    dad.send(Server.families.ask_to_join(code))
    for call in [
      Server.doubts.take_back(kits_claim),
      Server.doubts.own_up(feat_number(1)),
      Server.household.leave(),
    ] {
      expect dad.send(call) fails e and e.message == "You aren't in a family."
    }
  })
}

// Here it's the family that mustn't notice. Dad has left every kind of mark on their game.
test "nothing that someone does after leaving changes what their family sees" with scenarios {
  set_time_limit(5m)
  two_worlds.run(play, worlds => {
    Kellys { mom, dad, kit } = kellys()
    beat_mom(mom, dad)
    mom.send(Server.games.start([user_id(mom), user_id(dad), user_id(kit)]))
    (first, second) = (FeatId { game: 2, number: 1 }, FeatId { game: 2, number: 2 })
    kits_claim = ClaimId { feat: second, player_id: user_id(kit) }
    dad.send(Server.feats.set(2, "A mistake", ""))
    dad.send(Server.feats.call_off(first))
    dad.send(Server.feats.set(2, "Plank", ""))
    kit.send(Server.answers.report(second, true, ""))
    dad.send(Server.doubts.raise(kits_claim, ""))
    dad.send(Server.doubts.settle(kits_claim, false))
    go_to_work(kit, 1, 1)
    save_turn_as(mom)
    mom.send(Server.household.remove(user_id(dad)))
    _ = worlds.secretly(owner: dad, outsiders: [mom, kit], () => {
      rename_to(dad, "Mom cheats")
      dad.send(Server.families.start("Better off", "UTC"))
      go_to_work(dad, 2, 15)
      _ = move_roster(dad, 2, 1)
      dad.post_call(Server.household.leave())
    })
  })
}

test "only a parent can tell who is asking to join" with scenarios {
  set_time_limit(5m)
  two_worlds.run(play, worlds => {
    (mom, stranger) = (founder("Mom"), joined("Stranger"))
    (kit, (waiting, _), code) = (admitted(mom, "Kit"), applicant(mom, "Waiting"), code_of(mom))
    go_to_work(kit, 2, 15)
    _ = move_roster(kit, 2, 1)
    _ = worlds.secretly(
      owner: mom,
      outsiders: [kit, waiting],
      () => stranger.post_call(Server.families.ask_to_join(code)),
    )
  })
}

// Whoever tries the old code is meant to find that it has stopped working.
test "only a parent can tell what the family's code is" with scenarios {
  set_time_limit(5m)
  two_worlds.run(play, except: ["POST /_calls/families/ask_to_join"], worlds => {
    mom = founder("Mom")
    (kit, (waiting, _)) = (admitted(mom, "Kit"), applicant(mom, "Waiting"))
    go_to_work(kit, 2, 15)
    _ = move_roster(kit, 2, 1)
    _ = worlds.secretly(
      owner: mom,
      outsiders: [kit, waiting],
      () => mom.post_call(Server.household.change_code()),
    )
  })
}

// List what a lower role may use after `except`, so that a route that's added later is refused too.
const only_for_admins = """
  /_calls/people/* except /_calls/people/list /_calls/people/invite /_calls/people/withdraw
  /_calls/people/set_disabled
  """

const only_for_parents = """
  /_calls/games/* /_calls/doubts/settle
  /_calls/household/* except /_calls/household/overview /_calls/household/leave
  """

// This is called for each of two families, on one server. If the test can't make an export work, it
// prints a line to add here, and a release waits for that.
fn set_up_family(name: Str) -> Customer {
  (parent, signed_out, admin) = (founder(name), joined("old-{name}"), signed_in("admin"))
  expect signed_out.post("/_calls/sign_out", "").status() == 204
  ((clerk, _), (leaver, leaver_id)) =
    (invited("clerk-{name}", :staff), invited("left-{name}", :staff))

  (kid, removed) = (admitted(parent, "kid-{name}"), admitted(parent, "gone-{name}"))
  removed_id = user_id(removed)
  give_role(parent, removed, :parent)
  _ = applicant(parent, "waiting-{name}")
  make_every_move(name, parent, kid, removed_id)
  admin.send(Server.people.invite("unsure-{name}", "unsure-{name}@example.com", :member))
  admin.send(Server.people.withdraw(id_of(admin, "unsure-{name}")))
  Customer {
    people: [copy parent, copy kid],
    staff: [copy admin, copy clerk],
    staff_only: ["/_calls/people/*"],
    refused: [
      (signed_out, "/_calls/families/me"),
      (clerk, only_for_admins),
      (kid, only_for_parents),
    ],
    leavers: [
      (copy removed, parent.new_call(Server.household.remove(removed_id))),
      (leaver, admin.new_call(Server.people.set_disabled(leaver_id, true))),
    ],
  }
}

// Others can only try a move that works once if they've finished by then, so a parent's come last.
fn make_every_move(name: Str, parent: TestClient, kid: TestClient, latecomer_id: Text) {
  kids_claim = claim_by(kid, 2)
  parent.send(Server.games.start([user_id(parent), user_id(kid)]))
  go_to_work(parent, 2, 5)
  _ = move_roster(parent, 2, 1)
  set_feat(parent, "mistake-{name}")
  parent.send(Server.feats.call_off(feat_number(1)))
  set_feat(parent, "feat-{name}")
  match_feat(kid, 2)
  set_feat(kid, "trick-{name}")
  match_feat(parent, 3)
  parent.send(Server.doubts.own_up(feat_number(3)))
  parent.send(Server.doubts.raise(kids_claim, "whim-{name}"))
  parent.send(Server.doubts.take_back(kids_claim))
  parent.send(Server.doubts.raise(kids_claim, "doubt-{name}"))
  parent.send(Server.doubts.settle(kids_claim, true))
  parent.send(Server.games.deal_in(1, latecomer_id))
  go_to_work(parent, 1, 1)
  save_turn_as(kid)
  pass_turn(parent)
}
