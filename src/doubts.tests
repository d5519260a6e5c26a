import tasks
import test_tabs { css }
import server/scenarios { TestClient, wait }
import ./helpers/moves {
  bring_back, claim_by, feat_number, give_role, match_feat, miss_feat, set_feat, skip_days,
}
import ./helpers/readings { board_for, crosses, strikes, try_states, user_id }
import ./helpers/setups { Kellys, doubt_dad, kellys_playing, set_feats }
import ./main { play }
import ./games
import ./household

// Mom has set a feat, and both of the others say that they matched it.
fn after_claims() -> Kellys {
  family = kellys_playing()
  set_feat(family.mom)
  match_feat(family.dad)
  match_feat(family.kit)
  family
}

test "a doubted claim is no strike however long it waits, and a parent's ruling is final"
    with scenarios {
  play(() => {
    Kellys { mom, dad, kit } = after_claims()
    (id, stands) = (claim_by(kit), each(true, false))
    expect mom.send(Server.doubts.settle(id, stands)) fails e
      and e.message == "That claim isn't in doubt."
    dad.send(Server.doubts.raise(id, "I counted 18"))
    skip_days(10)
    expect strikes(mom) == [0, 0, 0] and try_states(mom) == [:matched, :in_doubt]

    mom.send(Server.doubts.settle(id, stands))
    expect strikes(mom) == [0, 0, if stands { 0 } else { 1 }]
    for call in [Server.doubts.settle(id, not stands), Server.doubts.raise(id, "")] {
      expect dad.send(call) fails e and e.message == "That claim has already been settled."
    }
  })
}

test "a parent only settles their own claim if they're the only parent" with scenarios {
  play(() => {
    Kellys { mom, dad, kit } = after_claims()
    kit.send(Server.doubts.raise(claim_by(dad), ""))
    settling = Server.doubts.settle(claim_by(dad), true)
    expect kit.send(settling) fails e and e.message == "Only a parent can settle a doubt."
    expect dad.send(settling) fails e
      and e.message == "Another parent has to settle a doubt about your claim."
    mom.send(Server.household.leave())
    dad.send(settling)
  })
}

fn check_cannot_settle_own(parent: TestClient) {
  for stands in [true, false] {
    expect parent.send(Server.doubts.settle(claim_by(parent), stands)) fails e
      and e.message == "Another parent has to settle a doubt about your claim."
  }
}

test "making the other parent a player doesn't let a parent settle their own claim" with scenarios {
  play(() => {
    family = kellys_playing()
    Kellys { mom, dad, kit } = family
    doubt_dad(family)
    give_role(dad, mom, :player)
    check_cannot_settle_own(dad)
    skip_days(1)
    check_cannot_settle_own(dad)

    // Giving her the role that she already has doesn't wipe the slate.
    give_role(dad, mom, :player)
    check_cannot_settle_own(dad)
    give_role(dad, mom, :parent)
    mom.send(Server.doubts.settle(claim_by(dad), false))
    expect strikes(kit) == [0, 1, 0]
  })
}

test "someone who stopped being a parent before the day of a feat doesn't count for it"
    with scenarios {
  play(() => {
    family = kellys_playing()
    Kellys { mom, dad, kit } = family
    give_role(dad, mom, :player)
    skip_days(1)
    doubt_dad(family)
    if each(true, false) { give_role(dad, mom, :player) }
    dad.send(Server.doubts.settle(claim_by(dad), true))
    expect try_states(kit)[0] is :matched
  })
}

test "someone who was a parent on the day of a feat counts until they leave" with scenarios {
  play(() => {
    family = kellys_playing()
    Kellys { mom, dad, kit } = family
    give_role(dad, mom, :player)
    doubt_dad(family)
    check_cannot_settle_own(dad)

    mom.send(Server.household.leave())
    if each(true, false) { bring_back(dad, mom) }
    dad.send(Server.doubts.settle(claim_by(dad), true))
    expect try_states(kit)[0] is :matched
  })
}

test "a doubt is about someone else's claim, and only its raiser takes it back" with scenarios {
  play(() => {
    Kellys { mom, dad, kit } = after_claims()
    id = claim_by(dad)
    expect dad.send(Server.doubts.raise(id, "")) fails e
      and e.message == "You can't doubt your own claim."
    expect kit.send(Server.doubts.raise(claim_by(mom), "")) fails e and e.kind is :not_found
    kit.send(Server.doubts.raise(id, ""))
    expect mom.send(Server.doubts.raise(id, "")) fails e
      and e.message == "That claim is already in doubt."
    expect dad.send(Server.doubts.take_back(id)) fails e and e.message == "That isn't your doubt."
    kit.send(Server.doubts.take_back(id))
    expect try_states(mom) == [:matched, :matched]
  })
}

test "owning up turns a claim into one strike, and a miss can't be doubted into another"
    with scenarios {
  play(() => {
    Kellys { mom, dad, kit } = kellys_playing()
    set_feat(mom)
    match_feat(kit)
    miss_feat(dad)
    kit.send(Server.doubts.own_up(feat_number(1)))
    expect kit.send(Server.doubts.own_up(feat_number(1))) fails e and e.kind is :forbidden
    expect mom.send(Server.doubts.raise(claim_by(dad), "")) fails e
      and e.message == "That was reported as a miss."
    expect strikes(mom) == [0, 1, 1]
  })
}

test "if both parents rule at once, and differently, one ruling stands" with scenarios {
  play(() => {
    simulate(only: [], () => {
      Kellys { mom, dad, kit } = after_claims()
      (id, parents) = (claim_by(kit), [copy mom, dad])
      mom.send(Server.doubts.raise(id, ""))
      replies = tasks.map_index(2, i => parents[i].post_call(Server.doubts.settle(id, i == 0)))
      expect replies.count(reply => reply.contains("already been settled")) == 1
      expect strikes(kit)[2] == if replies[0].contains("already been settled") { 1 } else { 0 }
    })
  })
}

test "if a parent demotes the other and settles their own claim at once, it stays in doubt"
    with scenarios {
  play(() => {
    simulate(only: [], () => {
      family = kellys_playing()
      Kellys { mom, dad, kit } = family
      doubt_dad(family)
      calls = [
        Server.household.set_role(user_id(mom), :player),
        Server.doubts.settle(claim_by(dad), true),
      ]
      replies = tasks.map_index(2, i => dad.post_call(calls[i]))
      expect replies.map(reply => reply.status()) == [200, 403] and try_states(kit)[0] is :in_doubt
    })
  })
}

test "a winner's claim can be doubted until the next game starts" with scenarios {
  play(() => {
    family = kellys_playing()
    Kellys { mom, dad, kit } = family
    set_feats(family, 5)
    set_feat(mom)
    set_feat(dad)
    match_feat(mom, 7)
    skip_days(8)
    expect board_for(kit).headline == :won("Mom")

    doubting = Server.doubts.raise(claim_by(mom, 7), "")
    kit.send(doubting)
    expect board_for(kit).headline == :last_stand("Mom")
    kit.send(Server.doubts.take_back(claim_by(mom, 7)))
    dad.send(Server.games.start(family.ids()))
    expect kit.send(doubting) fails e and e.message == "That game is over."
  })
}

// ## Through the page

test "a child doubts one parent, and the other settles it" with scenarios, test_tabs {
  play(() => {
    Kellys { mom, dad, kit } = after_claims()
    kits = kit.open_tab("/")
    expect not kits.is_visible("Doubt Kit on 20 catches")
    kits.click("Doubt Dad on 20 catches")
    kits.type("What makes you wonder? (optional)", "I counted 18")
    kits.click("Ask a parent")

    (moms, dads) = (mom.open_tab("/"), dad.open_tab("/"))
    expect dads.texts(css(".talk p"))
      == ["Kit doubted it. “I counted 18”", "Another parent has to settle it."]
    expect not dads.is_visible("It stands") and not kits.is_visible("It stands")
    expect moms.texts(css("#to-settle .badge")) == ["In doubt", "Matched"]

    stands = each(true, false)
    moms.click(if stands { "It stands" } else { "It's a miss" })
    moms.click("Settle it")
    wait(5s)
    expect kits.is_visible(
      if stands { "Mom ruled that it stands." } else { "Mom ruled it a miss." }
    )
    expect crosses(kits) == [0, if stands { 0 } else { 1 }, 0]
  })
}

test "someone who thinks better of a doubt raises none" with scenarios, test_tabs {
  play(() => {
    Kellys { mom, dad, kit } = kellys_playing()
    set_feat(mom)
    match_feat(dad)
    tab = kit.open_tab("/")
    tab.click("Doubt Dad on 20 catches")
    expect tab.is_visible("Did Dad really match it?")
    tab.click("Never mind")
    expect not tab.is_visible("Did Dad really match it?") and try_states(mom)[0] is :matched
  })
}

test "the claim of a player who is out stays a match, and can't be doubted"
    with scenarios, test_tabs {
  play(() => {
    family = kellys_playing()
    Kellys { mom, kit, .. } = family
    set_feats(family, 6)
    match_feat(kit, 1)
    tab = mom.open_tab("/")
    expect tab.is_visible("Doubt Kit on 20 catches")

    for number in 2..=6 { miss_feat(kit, number) }
    tab.reload()
    expect tab.texts(css("#feat-1 li > div")) == ["Dad", "Kit"]
    expect tab.texts(css("#feat-1 .badge"))[1] == "Matched" and not tab.is_visible("Doubt it")
    expect mom.send(Server.doubts.raise(claim_by(kit), "")) fails e
      and e.message == "That claim no longer matters to the game."
  })
}

test "the card says when a doubt has to wait for another parent" with scenarios, test_tabs {
  play(() => {
    family = kellys_playing()
    Kellys { mom, dad, kit } = family
    doubt_dad(family)
    match_feat(kit)
    mom.send(Server.doubts.raise(claim_by(kit), ""))
    give_role(dad, mom, :player)
    (dads, kits) = (dad.open_tab("/"), kit.open_tab("/"))
    expect dads.texts(css(".talk .muted")) == ["Another parent has to settle it."]
    expect dads.count(css("button", text: "It stands")) == 1
    expect kits.texts(css(".talk .muted"))
      == ["Another parent has to settle it.", "A parent will settle it."]

    mom.send(Server.household.leave())
    wait(5s)
    expect dads.count(css("button", text: "It stands")) == 2
    expect kits.texts(css(".talk .muted"))
      == ["A parent will settle it.", "A parent will settle it."]
  })
}

test "a doubt is taken back, and the player owns up anyway" with scenarios, test_tabs {
  play(() => {
    Kellys { dad, kit, .. } = after_claims()
    kit.send(Server.doubts.raise(claim_by(dad), ""))
    kits = kit.open_tab("/")
    kits.click("Take back my doubt")
    kits.click("Take it back")
    expect kits.texts(css("article .badge")) == ["Matched", "Matched"]

    dads = dad.open_tab("/")
    dads.click("Own up about 20 catches")
    dads.click("Take the strike")
    expect dads.is_visible("Dad owned up to a miss.") and crosses(dads) == [0, 1, 0]
  })
}
