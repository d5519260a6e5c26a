import tasks
import server/scenarios { TestClient }
import ./helpers/moves {
  admitted, bring_back, claim_by, feat_number, give_role, go_to_work, march, match_feat, miss_feat,
  pass_turn, save_turn_as, set_feat, skip_days,
}
import ./helpers/readings { board_for, current_turn, holds_five, saved_turns, strikes, user_id }
import ./helpers/setups {
  Kellys, doubt_dad, kellys_playing, pile, set_feats, with_dad_away, with_saved_turn,
}
import ./main { play }
import ./answers
import ./doubts
import ./games
import ./household

fn whose_turn(member: TestClient) -> Text { board_for(member).turn?.name else "nobody" }

test "the players take turns, and nobody sets a feat out of turn" with scenarios {
  play(() => {
    Kellys { mom, dad, kit } = kellys_playing()
    expect set_feat(dad) fails e and e.message == "It isn't your turn to set a feat."
    set_feat(mom)
    expect set_feat(mom) fails e and e.kind is :forbidden
    pass_turn(dad)
    set_feat(kit)
    expect whose_turn(kit) == "Mom"
  })
}

test "each game begins with the next player" with scenarios {
  play(() => {
    family = kellys_playing()
    family.mom.send(Server.games.end(1))
    expect set_feat(family.mom) fails e and e.message == "That game is over."
    family.mom.send(Server.games.start(family.ids()))
    expect whose_turn(family.kit) == "Dad"
  })
}

test "one turn sets one feat, even from two devices at once" with scenarios {
  play(() => {
    simulate(only: [], () => {
      mom = kellys_playing().mom
      replies = tasks.map_index(2, _ => mom.post_call(Server.feats.set(1, "Plank", "")))
      expect replies.count(reply => reply.contains("It isn't your turn")) == 1
      expect whose_turn(mom) == "Dad"
    })
  })
}

test "only a parent skips someone's turn, and not while they're away" with scenarios {
  play(() => {
    Kellys { mom, dad, kit } = kellys_playing()
    expect pass_turn(kit) fails e and e.message == "Only a parent can skip someone else's turn."
    go_to_work(dad, 1, 14)
    pass_turn(dad)
    expect pass_turn(mom) fails e and e.message == "A turn waits for someone who's away."
    set_feat(dad)
    expect whose_turn(kit) == "Kit"
  })
}

test "a skip from a screen that's behind doesn't skip the next player" with scenarios {
  play(() => {
    Kellys { mom, dad, .. } = kellys_playing()
    seen = Seen.of(current_turn(dad))
    set_feat(mom)
    expect dad.send(Server.feats.pass(seen)) fails e
      and e.message == "That turn has already been taken."
    expect whose_turn(mom) == "Dad"
  })
}

test "a feat that's called off at once gives its setter the turn again" with scenarios {
  play(() => {
    Kellys { mom, dad, kit } = kellys_playing()
    set_feat(mom)
    call_off = Server.feats.call_off(feat_number(1))
    expect kit.send(call_off) fails e
      and e.message == "Only its setter or a parent can call off a feat."
    dad.send(call_off)
    expect whose_turn(kit) == "Mom"
    expect mom.send(call_off) fails e and e.message == "Nobody is still trying that feat."

    set_feat(mom)
    set_feat(dad)
    mom.send(Server.feats.call_off(feat_number(2)))
    expect whose_turn(kit) == "Kit"
  })
}

test "dealing someone in doesn't take the turn from the player who has it" with scenarios {
  play(() => {
    Kellys { mom, dad, kit } = kellys_playing()
    for player in [copy mom, dad, kit] { pass_turn(player) }
    mom.send(Server.games.deal_in(1, user_id(admitted(mom, "Ava"))))
    expect whose_turn(mom) == "Mom"
  })
}

test "calling off the feat of a setter who is out doesn't hand the turn to a latecomer"
    with scenarios {
  play(() => {
    Kellys { mom, dad, kit } = kellys_playing()
    for player in [copy mom, dad] { pass_turn(player) }
    set_feat(kit)
    mom.send(Server.games.deal_in(1, user_id(admitted(mom, "Ava"))))
    kit.send(Server.household.leave())
    moms_turn = current_turn(mom)
    mom.send(Server.feats.call_off(feat_number(1)))
    expect whose_turn(mom) == "Mom" and current_turn(mom) == moms_turn
  })
}

test "calling off a feat from a round ago doesn't move the turn" with scenarios {
  play(() => {
    Kellys { mom, dad, kit } = kellys_playing()
    set_feat(mom)
    for player in [dad, kit, copy mom] { pass_turn(player) }
    mom.send(Server.feats.call_off(feat_number(1)))
    expect whose_turn(mom) == "Dad"
  })
}

test "a setter who calls off a feat that has been matched doesn't get to set a harder one"
    with scenarios {
  play(() => {
    Kellys { mom, kit, .. } = kellys_playing()
    set_feat(mom)
    match_feat(kit)
    mom.send(Server.feats.call_off(feat_number(1)))
    expect whose_turn(mom) == "Dad"
  })
}

test "a strike for silence keeps its feat from being called off, unless it came after the fifth"
    with scenarios {
  play(() => {
    family = kellys_playing()
    go_to_work(family.dad, 2, 15)
    set_feats(family, 6)
    skip_days(8)
    expect family.mom.send(Server.feats.call_off(feat_number(5))) fails e
      and e.message == "That feat has already given a strike, so it stands."
    family.mom.send(Server.feats.call_off(feat_number(6)))
    expect strikes(family.kit) == [0, 0, 5]
  })
}

test "a parent can't call off a feat while their own claim on it is in doubt" with scenarios {
  play(() => {
    family = kellys_playing()
    Kellys { mom, dad, kit } = family
    doubt_dad(family)
    call_off = Server.feats.call_off(feat_number(1))
    expect dad.send(call_off) fails e
      and e.message == "You can't call off a feat while your own claim on it is in doubt."

    match each("Mom calls it off", "Kit takes it back", "Mom lets it stand") {
      "Mom calls it off" => return mom.send(call_off)
      "Kit takes it back" => kit.send(Server.doubts.take_back(claim_by(dad)))
      else => mom.send(Server.doubts.settle(claim_by(dad), true))
    }

    dad.send(call_off)
  })
}

test "a parent may call off a feat that they have yet to answer, whatever else is in doubt"
    with scenarios {
  play(() => {
    family = kellys_playing()
    Kellys { mom, dad, kit } = family
    doubt_dad(family)
    for player in [copy dad, copy kit] { pass_turn(player) }
    set_feat(mom)
    match_feat(kit, 2)
    mom.send(Server.doubts.raise(claim_by(kit, 2), ""))
    dad.send(Server.feats.call_off(feat_number(2)))
    expect board_for(kit).feats.map(it => it.called_off_by) == [some("Dad"), none]
  })
}

// Nobody can settle such a doubt or take it back, and its card says that it doesn't count.
test "a doubt doesn't stop a parent who is out from calling off the feat" with scenarios {
  play(() => {
    family = kellys_playing()
    Kellys { mom, dad, .. } = family
    doubt_dad(family)
    dad.send(Server.household.leave())
    bring_back(mom, dad)
    give_role(mom, dad, :parent)
    expect board_for(dad).feats[0].tries[0].state is :dropped
    dad.send(Server.feats.call_off(feat_number(1)))
  })
}

test "if a claim is doubted as its player calls off the feat, just one of those happens"
    with scenarios {
  play(() => {
    simulate(only: [], () => {
      Kellys { mom, dad, kit } = kellys_playing()
      set_feat(mom)
      match_feat(dad)
      calls = [Server.doubts.raise(claim_by(dad), ""), Server.feats.call_off(feat_number(1))]
      people = [kit, dad]
      replies = tasks.map_index(2, i => people[i].post_call(calls[i]))
      stands = board_for(mom).feats[0].called_off_by is none
      expect replies.map(reply => reply.status()) == if stands { [200, 403] } else { [403, 200] }
    })
  })
}

test "if a feat is missed and called off at once, just one of those happens" with scenarios {
  play(() => {
    simulate(only: [], () => {
      Kellys { mom, kit, .. } = kellys_playing()
      set_feat(mom)
      replies = tasks.map_index(2, i => {
        if i == 0 {
          kit.post_call(Server.answers.report(feat_number(1), false, ""))
        } else {
          mom.post_call(Server.feats.call_off(feat_number(1)))
        }
      })

      was_missed = replies[0].status() == 200
      expect replies.map(reply => reply.status())
        == if was_missed { [200, 403] } else { [403, 200] }
      expect strikes(mom) == [0, 0, if was_missed { 1 } else { 0 }]
    })
  })
}

// ## Saved turns

test "the turn of someone who's away is saved once, and they spend it out of turn" with scenarios {
  play(() => {
    Kellys { mom, dad, kit } = with_dad_away()
    set_feat(mom)
    expect board_for(kit).turn?.free_on == march(15)
    expect pass_turn(mom) fails e and e.message == "A turn waits for someone who's away."
    press = Server.feats.save_turn(Seen.of(current_turn(mom)))
    mom.send(press)
    expect kit.send(press) fails e and e.message == "That turn has already been saved or taken."
    expect saved_turns(kit) == [0, 1, 0] and whose_turn(kit) == "Kit"

    set_feat(kit)
    expect board_for(kit).turn?.free_on is none
    expect save_turn_as(each(mom, copy dad, copy kit)) fails e
      and e.message == "A turn can only be saved on a day that its player has marked."

    set_feat(dad)
    expect board_for(kit).feats[0].tries.map(it => it.name) == ["Mom", "Kit"]
    expect saved_turns(kit) == [0, 0, 0] and whose_turn(kit) == "Mom"
    expect set_feat(dad) fails e and e.message == "It isn't your turn to set a feat."
  })
}

test "a turn is saved by its own player, or by someone who isn't playing" with scenarios {
  play(() => {
    Kellys { mom, dad, kit } = pile(feats: 1)
    save_turn_as(each(dad, kit))
    expect saved_turns(mom) == [0, 1] and whose_turn(mom) == "Mom"
  })
}

test "presses at the same time save one turn, even if the next player is away too" with scenarios {
  play(() => {
    simulate(only: [], () => {
      Kellys { mom, dad, kit } = with_dad_away()
      go_to_work(kit, 1, 1)
      set_feat(mom)
      press = Server.feats.save_turn(Seen.of(current_turn(mom)))
      people = [copy mom, dad, kit]
      replies = tasks.map_index(3, i => people[i].post_call(press))
      expect replies.count(reply => reply.contains("already been saved or taken")) == 2
      expect saved_turns(mom) == [0, 1, 0] and whose_turn(mom) == "Kit"
    })
  })
}

test "at five saved turns the game waits, and the player's own turn costs none of them"
    with scenarios {
  play(() => {
    Kellys { mom, dad, .. } = pile()
    expect saved_turns(mom) == [0, 5] and whose_turn(mom) == "Dad"
    expect save_turn_as(each(copy mom, copy dad)) fails e and e.message == holds_five
    expect pass_turn(mom) fails e and e.message == "A turn waits for someone who's away."
    set_feat(dad)
    expect saved_turns(mom) == [0, 5] and whose_turn(mom) == "Mom"
  })
}

test "a setter doesn't go again once the next turn has been saved" with scenarios {
  play(() => {
    Kellys { mom, kit, .. } = with_dad_away()
    set_feat(mom)
    save_turn_as(kit)
    mom.send(Server.feats.call_off(feat_number(1)))
    expect saved_turns(mom) == [0, 1, 0] and whose_turn(mom) == "Kit"
  })
}

test "calling off a feat gives back its saved turn, unless it's been answered or a turn was taken"
    with scenarios {
  play(() => {
    Kellys { mom, dad, kit } = with_saved_turn()
    set_feat(dad)
    since = each("nothing", "Kit answers", "Kit passes")
    if since == "Kit answers" { match_feat(kit, 2) }
    if since == "Kit passes" { pass_turn(kit) }
    dad.send(Server.feats.call_off(feat_number(2)))
    expect saved_turns(mom) == [0, Int(since == "nothing"), 0]
    expect whose_turn(mom) == if since == "Kit passes" { "Mom" } else { "Kit" }
  })
}

test "a setter doesn't go again once someone has spent a saved turn" with scenarios {
  play(() => {
    Kellys { mom, dad, kit } = with_saved_turn()
    set_feat(kit)
    set_feat(dad)
    kit.send(Server.feats.call_off(feat_number(2)))
    expect whose_turn(mom) == "Mom"
  })
}

test "spending a saved turn doesn't spoil a pass that's on its way" with scenarios {
  play(() => {
    Kellys { mom, dad, kit } = with_saved_turn()
    seen = Seen.of(current_turn(kit))
    set_feat(dad)
    kit.send(Server.feats.pass(seen))
    expect whose_turn(mom) == "Mom"
  })
}

test "one saved turn sets one feat, even from two devices as the turn is being taken"
    with scenarios {
  play(() => {
    simulate(only: [], () => {
      Kellys { mom, dad, kit } = with_saved_turn()
      people = [copy dad, dad, kit]
      replies = tasks.map_index(3, i => people[i].post_call(Server.feats.set(1, "Plank", "")))
      expect replies[..2].count(reply => reply.contains("It isn't your turn")) == 1
      expect board_for(mom).feats.map(it => it.setter).sorted() == ["Dad", "Kit", "Mom"]
      expect saved_turns(mom) == [0, 0, 0] and whose_turn(mom) == "Mom"
    })
  })
}

test "saved turns lapse when their player is out, or the game ends" with scenarios {
  play(() => {
    Kellys { mom, dad, kit } = with_saved_turn()
    match each("Dad goes out", "Dad leaves and comes back", "Mom ends it") {
      "Dad goes out" => {
        for player in [copy kit, copy mom] { set_feat(player) }
        for _ in 0..2 {
          save_turn_as(mom)
          set_feat(kit)
          pass_turn(mom)
        }

        for number in 1..=5 { miss_feat(dad, number) }
      }
      "Dad leaves and comes back" => {
        dad.send(Server.household.leave())
        bring_back(mom, dad)
      }
      else => mom.send(Server.games.end(1))
    }

    expect saved_turns(mom) == [0, 0, 0]
    expect set_feat(dad) fails e
      and ["It isn't your turn to set a feat.", "That game is over."].has(e.message)
  })
}
