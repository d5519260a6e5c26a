import tasks
import server/scenarios
import ./board
import ./helpers/moves {
  admitted, claim_by, founder, give_role, go_to_work, march, match_feat, set_feat,
}
import ./helpers/readings { board_for, settle_first, strikes, user_id }
import ./helpers/setups { Kellys, beat_mom, kellys, kellys_playing }
import ./main { play }
import ./doubts
import ./household

test "a game needs a parent to start it, and two different members" with scenarios {
  play(() => {
    (family, zed) = (kellys(), founder("Zed"))
    ids = family.ids()
    expect family.kit.send(Server.games.start(ids)) fails e
      and e.message == "Only a parent can start a game."
    expect family.mom.send(Server.games.start([ids[0], ids[0]])) fails e
      and e.message == "Choose at least two players."
    expect family.mom.send(Server.games.start([ids[0], user_id(zed)])) fails e
      and e.message == "They aren't in your family."
    expect family.mom.send(Server.board.latest()) is none
  })
}

test "if both parents start a game at once, there's one game" with scenarios {
  play(() => {
    simulate(only: [], () => {
      family = kellys()
      (parents, ids) = ([copy family.mom, copy family.dad], family.ids())
      replies = tasks.map_index(2, i => parents[i].post_call(Server.games.start(ids)))
      expect replies.count(reply => reply.contains("A game is already going.")) == 1
      expect board_for(family.kit).number == 1
    })
  })
}

test "a parent ends a game, and a screen that's behind can't end the next" with scenarios {
  play(() => {
    family = kellys_playing()
    expect family.kit.send(Server.games.end(1)) fails e and e.kind is :forbidden
    family.mom.send(Server.games.end(1))
    expect board_for(family.kit).headline is :ended_early
    family.mom.send(Server.games.start(family.ids()))
    expect family.dad.send(Server.games.end(1)) fails e and e.message == "That game is over."
    expect board_for(family.kit).headline is :playing
  })
}

test "a parent deals a latecomer in, once" with scenarios {
  play(() => {
    Kellys { mom, kit, .. } = kellys_playing()
    dealing = Server.games.deal_in(1, user_id(admitted(mom, "Ava")))
    expect kit.send(dealing) fails e and e.kind is :forbidden
    mom.send(dealing)
    expect mom.send(dealing) fails e and e.message == "They already have a place in this game."
    expect board_for(kit).players.map(it => it.name) == ["Mom", "Dad", "Kit", "Ava"]
  })
}

test "those who leave are out of the game, but a winner keeps the win" with scenarios {
  play(() => {
    Kellys { mom, dad, kit } = kellys_playing()
    mom.send(Server.household.remove(user_id(kit)))
    expect kit.send(Server.board.latest()) is none
    expect board_for(mom).players.map(it => it.standing) == [:playing, :playing, :left]

    gran = admitted(mom, "Gran")
    give_role(mom, gran, :parent)
    for parent in [dad, mom] { parent.send(Server.household.leave()) }
    expect board_for(gran).headline == :won("Mom")
  })
}

test "the board says when someone who is away is next free" with scenarios {
  play(() => {
    Kellys { dad, kit, .. } = kellys_playing()
    go_to_work(dad, 1, 14)
    go_to_work(kit, 2, 3)
    expect board_for(kit).players.map(it => it.absence?.free_on) == [none, some(march(15)), none]
  })
}

// ## A win that's in doubt

test "nobody else ends the game or removes its winner until the doubts are settled" with scenarios {
  play(() => {
    Kellys { mom, dad, kit } = kellys()
    beat_mom(mom, kit)
    mom.send(Server.doubts.raise(claim_by(kit), ""))
    for call in [Server.games.end(1), Server.household.remove(user_id(kit))] {
      expect mom.send(call) fails e and e.message == settle_first
      expect dad.send(call) fails e and e.message == settle_first
    }

    stands = each(true, false)
    dad.send(Server.doubts.settle(claim_by(kit), stands))
    expect board_for(dad).headline == :won("Kit") and strikes(dad) == [5, Int(not stands)]
    mom.send(each(Server.games.end(1), Server.household.remove(user_id(kit))))
    expect board_for(dad).headline == :won("Kit")
  })
}

test "a winner whose claim is in doubt may end the game or leave, and then nobody wins"
    with scenarios {
  play(() => {
    Kellys { mom, dad, kit } = kellys()
    beat_mom(mom, dad)
    kit.send(Server.doubts.raise(claim_by(dad), ""))
    expect mom.send(Server.games.end(1)) fails e and e.message == settle_first

    is_leaving = each(true, false)
    dad.send(if is_leaving { Server.household.leave() } else { Server.games.end(1) })
    expect board_for(kit).headline.summary()
      == if is_leaving { "Everyone went out" } else { "Ended early" }
  })
}

test "a parent still ends the game or removes its last player while they have a feat to answer"
    with scenarios {
  play(() => {
    Kellys { mom, dad, kit } = kellys_playing()
    set_feat(mom)
    set_feat(dad)
    match_feat(kit)
    mom.send(Server.doubts.raise(claim_by(kit), ""))
    gran = admitted(mom, "Gran")
    give_role(mom, gran, :parent)
    for parent in [dad, mom] { parent.send(Server.household.leave()) }
    expect board_for(gran).headline == :last_stand("Kit")

    is_removing = each(true, false)
    gran.send(if is_removing { Server.household.remove(user_id(kit)) } else { Server.games.end(1) })
    expect board_for(gran).headline == if is_removing { :all_out } else { :ended_early }
  })
}

test "if a winner is doubted as the game is ended, just one of those happens" with scenarios {
  play(() => {
    simulate(only: [], () => {
      Kellys { mom, dad, kit } = kellys()
      beat_mom(mom, kit)
      (parents, calls) =
        ([copy mom, dad], [Server.doubts.raise(claim_by(kit), ""), Server.games.end(1)])
      replies = tasks.map_index(2, i => parents[i].post_call(calls[i]))
      was_doubted = replies[0].status() == 200
      expect if was_doubted {
        replies[1].contains(settle_first)
      } else {
        replies[0].contains("That game is over.") and replies[1].status() == 200
      }

      expect board_for(kit).headline == if was_doubted { :last_stand("Kit") } else { :won("Kit") }
    })
  })
}
