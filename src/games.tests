import tasks
import server/scenarios { TestClient }
import ./board { Board }
import ./days { go_to_work, march }
import ./families { founder }
import ./household { admitted, user_id }
import ./main { play }

pub data Kellys { mom: TestClient, dad: TestClient, kit: TestClient }

// Mom and Dad are parents, and Kit is a player.
pub fn kellys() -> Kellys {
  mom = founder("Mom")
  (dad, kit) = (admitted(mom, "Dad"), admitted(mom, "Kit"))
  mom.send(Server.household.set_role(user_id(dad), :parent))
  Kellys { mom, dad, kit }
}

pub fn Kellys.ids(self) -> List<Text> { [user_id(@mom), user_id(@dad), user_id(@kit)] }

// Their first game has begun, with the turns in that order.
pub fn kellys_playing() -> Kellys {
  family = kellys()
  family.mom.send(Server.games.start(family.ids()))
  family
}

pub fn board_for(member: TestClient) -> Board {
  member.send(Server.board.latest()) else panic("no game has been started")
}

test "a game needs a parent to start it, and two different members" with scenarios {
  play(() => {
    (family, zed) = (kellys(), founder("Zed"))
    ids = family.ids()
    expect family.kit.send(Server.games.start(ids)) fails e
      and e.message == "Only a parent can start a game."
    expect family.mom.send(Server.games.start([ids[0], ids[0]])) fails e
      and e.message == "Choose at least two players."
    expect family.mom.send(Server.games.start([ids[0], user_id(zed)])) fails e
      and e.message == "They aren't in your family."
    expect family.mom.send(Server.board.latest()) is none
  })
}

test "if both parents start a game at once, there's one game" with scenarios {
  play(() => {
    simulate(only: [], () => {
      family = kellys()
      (parents, ids) = ([copy family.mom, copy family.dad], family.ids())
      replies = tasks.map_index(2, i => parents[i].post_call(Server.games.start(ids)))
      expect replies.count(reply => reply.contains("A game is already going.")) == 1
      expect board_for(family.kit).number == 1
    })
  })
}

test "a parent ends a game, and a screen that's behind can't end the next" with scenarios {
  play(() => {
    family = kellys_playing()
    expect family.kit.send(Server.games.end(1)) fails e and e.kind is :forbidden
    family.mom.send(Server.games.end(1))
    expect board_for(family.kit).headline is :ended_early
    family.mom.send(Server.games.start(family.ids()))
    expect family.dad.send(Server.games.end(1)) fails e and e.message == "That game is over."
    expect board_for(family.kit).headline is :playing
  })
}

test "a parent deals a latecomer in, once" with scenarios {
  play(() => {
    Kellys { mom, kit, .. } = kellys_playing()
    dealing = Server.games.deal_in(1, user_id(admitted(mom, "Ava")))
    expect kit.send(dealing) fails e and e.kind is :forbidden
    mom.send(dealing)
    expect mom.send(dealing) fails e and e.message == "They already have a place in this game."
    expect board_for(kit).players.map(it => it.name) == ["Mom", "Dad", "Kit", "Ava"]
  })
}

test "those who leave are out of the game, but a winner keeps the win" with scenarios {
  play(() => {
    Kellys { mom, dad, kit } = kellys_playing()
    mom.send(Server.household.remove(user_id(kit)))
    expect kit.send(Server.board.latest()) is none
    expect board_for(mom).players.map(it => it.standing) == [:playing, :playing, :left]

    gran = admitted(mom, "Gran")
    mom.send(Server.household.set_role(user_id(gran), :parent))
    for parent in [dad, mom] { parent.send(Server.household.leave()) }
    expect board_for(gran).headline == :won("Mom")
  })
}

test "the board says when someone who is away is next free" with scenarios {
  play(() => {
    Kellys { dad, kit, .. } = kellys_playing()
    go_to_work(dad, 1, 14)
    go_to_work(kit, 2, 3)
    expect board_for(kit).players.map(it => it.absence?.free_on) == [none, some(march(15)), none]
  })
}
