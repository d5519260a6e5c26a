import tasks
import server/scenarios { TestClient }
import ./answers { match_feat, miss_feat, strikes }
import ./board { Board }
import ./days { go_to_work, march }
import ./doubts { claim_by }
import ./families { founder }
import ./feats { set_feat }
import ./household { admitted, user_id }
import ./main { play }

pub data Kellys { mom: TestClient, dad: TestClient, kit: TestClient }

// Mom and Dad are parents, and Kit is a player.
pub fn kellys() -> Kellys {
  mom = founder("Mom")
  (dad, kit) = (admitted(mom, "Dad"), admitted(mom, "Kit"))
  mom.send(Server.household.set_role(user_id(dad), :parent))
  Kellys { mom, dad, kit }
}

pub fn Kellys.ids(self) -> List<Text> { [user_id(@mom), user_id(@dad), user_id(@kit)] }

// Their first game has begun, with the turns in that order.
pub fn kellys_playing() -> Kellys {
  family = kellys()
  family.mom.send(Server.games.start(family.ids()))
  family
}

pub fn board_for(member: TestClient) -> Board {
  member.send(Server.board.latest()) else panic("no game has been started")
}

test "a game needs a parent to start it, and two different members" with scenarios {
  play(() => {
    (family, zed) = (kellys(), founder("Zed"))
    ids = family.ids()
    expect family.kit.send(Server.games.start(ids)) fails e
      and e.message == "Only a parent can start a game."
    expect family.mom.send(Server.games.start([ids[0], ids[0]])) fails e
      and e.message == "Choose at least two players."
    expect family.mom.send(Server.games.start([ids[0], user_id(zed)])) fails e
      and e.message == "They aren't in your family."
    expect family.mom.send(Server.board.latest()) is none
  })
}

test "if both parents start a game at once, there's one game" with scenarios {
  play(() => {
    simulate(only: [], () => {
      family = kellys()
      (parents, ids) = ([copy family.mom, copy family.dad], family.ids())
      replies = tasks.map_index(2, i => parents[i].post_call(Server.games.start(ids)))
      expect replies.count(reply => reply.contains("A game is already going.")) == 1
      expect board_for(family.kit).number == 1
    })
  })
}

test "a parent ends a game, and a screen that's behind can't end the next" with scenarios {
  play(() => {
    family = kellys_playing()
    expect family.kit.send(Server.games.end(1)) fails e and e.kind is :forbidden
    family.mom.send(Server.games.end(1))
    expect board_for(family.kit).headline is :ended_early
    family.mom.send(Server.games.start(family.ids()))
    expect family.dad.send(Server.games.end(1)) fails e and e.message == "That game is over."
    expect board_for(family.kit).headline is :playing
  })
}

test "a parent deals a latecomer in, once" with scenarios {
  play(() => {
    Kellys { mom, kit, .. } = kellys_playing()
    dealing = Server.games.deal_in(1, user_id(admitted(mom, "Ava")))
    expect kit.send(dealing) fails e and e.kind is :forbidden
    mom.send(dealing)
    expect mom.send(dealing) fails e and e.message == "They already have a place in this game."
    expect board_for(kit).players.map(it => it.name) == ["Mom", "Dad", "Kit", "Ava"]
  })
}

test "those who leave are out of the game, but a winner keeps the win" with scenarios {
  play(() => {
    Kellys { mom, dad, kit } = kellys_playing()
    mom.send(Server.household.remove(user_id(kit)))
    expect kit.send(Server.board.latest()) is none
    expect board_for(mom).players.map(it => it.standing) == [:playing, :playing, :left]

    gran = admitted(mom, "Gran")
    mom.send(Server.household.set_role(user_id(gran), :parent))
    for parent in [dad, mom] { parent.send(Server.household.leave()) }
    expect board_for(gran).headline == :won("Mom")
  })
}

test "the board says when someone who is away is next free" with scenarios {
  play(() => {
    Kellys { dad, kit, .. } = kellys_playing()
    go_to_work(dad, 1, 14)
    go_to_work(kit, 2, 3)
    expect board_for(kit).players.map(it => it.absence?.free_on) == [none, some(march(15)), none]
  })
}

// ## A win that's in doubt

// Five times over, Mom sets a feat that the winner matches, and misses the one that they set.
pub fn beat_mom(mom: TestClient, winner: TestClient) {
  mom.send(Server.games.start([user_id(mom), user_id(winner)]))
  for round in 0..5 {
    set_feat(mom)
    match_feat(winner, 2 * round + 1)
    set_feat(winner)
    miss_feat(mom, 2 * round + 2)
  }
}

pub const settle_first = "The last player in may have won, so settle the doubts first."

test "nobody else ends the game or removes its winner until the doubts are settled" with scenarios {
  play(() => {
    Kellys { mom, dad, kit } = kellys()
    beat_mom(mom, kit)
    mom.send(Server.doubts.raise(claim_by(kit), ""))
    for call in [Server.games.end(1), Server.household.remove(user_id(kit))] {
      expect mom.send(call) fails e and e.message == settle_first
      expect dad.send(call) fails e and e.message == settle_first
    }

    stands = each(true, false)
    dad.send(Server.doubts.settle(claim_by(kit), stands))
    expect board_for(dad).headline == :won("Kit") and strikes(dad) == [5, Int(not stands)]
    mom.send(each(Server.games.end(1), Server.household.remove(user_id(kit))))
    expect board_for(dad).headline == :won("Kit")
  })
}

test "a winner whose claim is in doubt may end the game or leave, and then nobody wins"
    with scenarios {
  play(() => {
    Kellys { mom, dad, kit } = kellys()
    beat_mom(mom, dad)
    kit.send(Server.doubts.raise(claim_by(dad), ""))
    expect mom.send(Server.games.end(1)) fails e and e.message == settle_first

    is_leaving = each(true, false)
    dad.send(if is_leaving { Server.household.leave() } else { Server.games.end(1) })
    expect board_for(kit).headline.summary()
      == if is_leaving { "Everyone went out" } else { "Ended early" }
  })
}

test "a parent still ends the game or removes its last player while they have a feat to answer"
    with scenarios {
  play(() => {
    Kellys { mom, dad, kit } = kellys_playing()
    set_feat(mom)
    set_feat(dad)
    match_feat(kit)
    mom.send(Server.doubts.raise(claim_by(kit), ""))
    gran = admitted(mom, "Gran")
    mom.send(Server.household.set_role(user_id(gran), :parent))
    for parent in [dad, mom] { parent.send(Server.household.leave()) }
    expect board_for(gran).headline == :last_stand("Kit")

    is_removing = each(true, false)
    gran.send(if is_removing { Server.household.remove(user_id(kit)) } else { Server.games.end(1) })
    expect board_for(gran).headline == if is_removing { :all_out } else { :ended_early }
  })
}

test "if a winner is doubted as the game is ended, just one of those happens" with scenarios {
  play(() => {
    simulate(only: [], () => {
      Kellys { mom, dad, kit } = kellys()
      beat_mom(mom, kit)
      (parents, calls) =
        ([copy mom, dad], [Server.doubts.raise(claim_by(kit), ""), Server.games.end(1)])
      replies = tasks.map_index(2, i => parents[i].post_call(calls[i]))
      was_doubted = replies[0].status() == 200
      expect if was_doubted {
        replies[1].contains(settle_first)
      } else {
        replies[0].contains("That game is over.") and replies[1].status() == 200
      }

      expect board_for(kit).headline == if was_doubted { :last_stand("Kit") } else { :won("Kit") }
    })
  })
}
