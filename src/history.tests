import tasks
import test_tabs { css }
import server/scenarios { TestClient }
import ./feats { FeatId }
import ./helpers/moves {
  bring_back, claim_by, feat_number, founder, give_role, match_feat, miss_feat, pass_turn,
  rename_to, set_feat, skip_days,
}
import ./helpers/readings { board_for, code_of, crosses, user_id }
import ./helpers/rows { sample_state }
import ./helpers/setups { Kellys, beat_mom, kellys, kellys_playing }
import ./main { play }
import ./answers
import ./doubts
import ./families
import ./games
import ./household

with scenarios, test_tabs

// The winner sets five feats, and the other player misses them all.
fn play_a_duel(parent: TestClient, winner: TestClient, loser: TestClient) {
  parent.send(Server.games.start([user_id(winner), user_id(loser)]))
  game = board_for(parent).number
  for number in 1..=5 {
    if board_for(loser).turn?.is_mine == true { pass_turn(loser) }
    winner.send(Server.feats.set(game, "Feat {number}", ""))
    loser.send(Server.answers.report(FeatId { game, number }, false, ""))
  }
}

test "the history lists each game, newest first, and counts the wins" {
  play(() => {
    Kellys { mom, dad, kit } = kellys_playing()
    set_feat(mom)
    miss_feat(kit)
    set_feat(dad)
    dad.send(Server.feats.call_off(feat_number(2)))
    mom.send(Server.games.end(1))
    skip_days(7)
    play_a_duel(mom, dad, kit)
    play_a_duel(mom, kit, mom)
    play_a_duel(mom, kit, dad)

    tab = kit.open_tab("/games")
    expect tab.texts(css(".shelf p")) == ["Kit 2 wins", "Dad 1 win"]
    expect tab.texts(css("tbody td"))[..5] == ["Game 4", "Kit won", "Mar 8, 2027", "Kit, Dad", "5"]
    expect tab.texts(css("tbody td"))[15..]
      == ["Game 1", "Ended early", "Mar 1, 2027", "Mom, Dad, Kit", "1"]

    // Dad's deadline has long gone, but the game ended before it.
    tab.click("Game 1")
    expect crosses(tab) == [0, 0, 1]
      and tab.texts(css("article .badge")) == ["Doesn't count", "Strike"]
    expect not tab.is_visible("A parent starts the next game.")
  })
}

test "another family has no games, and can't open ours" {
  play(() => {
    _ = kellys_playing()
    tab = founder("Zed").open_tab("/games")
    expect tab.is_visible("Your games will be listed here.")
    tab.visit("/games/1")
    expect tab.is_visible("There's no such game.")
  })
}

// ## The name of someone who has left

// Dad is the second player, and doubted Kit's claim.
fn check_dad_is_called(name: Str, member: TestClient) {
  tab = member.open_tab("/games/1")
  expect tab.texts(css("#scoreboard strong"))[1] == name
  expect tab.texts(css("article li > div"))[0] == name
  expect tab.texts(css(".talk strong")) == ["{name} doubted it."]
  expect member.send(Server.history.all()).games[0].players == "Mom, {name}, Kit"
}

test "someone who was removed keeps the name that they had, until they're let in again" {
  play(() => {
    Kellys { mom, dad, kit } = kellys_playing()
    dad_id = user_id(dad)
    set_feat(mom)
    match_feat(kit)
    dad.send(Server.doubts.raise(claim_by(kit), ""))
    mom.send(Server.household.remove(dad_id))
    rename_to(dad, "Mom cheats")
    check_dad_is_called("Dad", kit)
    mom.send(Server.games.end(1))
    check_dad_is_called("Dad", kit)

    dad.send(Server.families.ask_to_join(code_of(mom)))
    expect mom.send(Server.household.overview()).waiting.map(it => it.name) == ["Mom cheats"]
    check_dad_is_called("Dad", kit)

    rename_to(dad, "Pa")
    mom.send(Server.household.let_in(dad_id))
    check_dad_is_called("Pa", kit)
  })
}

test "a winner who leaves keeps their name on their win, their feats and their rulings" {
  play(() => {
    Kellys { mom, dad, kit } = kellys()
    beat_mom(mom, dad)
    mom.send(Server.doubts.raise(claim_by(dad), ""))
    mom.send(Server.doubts.settle(claim_by(dad), true))
    give_role(mom, kit, :parent)
    for leaver in [dad, mom] {
      leaver.send(Server.household.leave())
      rename_to(leaver, "Kit smells")
    }

    (shown, past) = (board_for(kit), kit.send(Server.history.all()))
    expect shown.headline == :won("Dad") and shown.feats[..2].map(it => it.setter) == ["Dad", "Mom"]
    expect shown.feats[9].tries[0].verdict == :upheld("Mom")
    expect past.games[0].result == "Dad won" and past.champions.map(it => it.name) == ["Dad"]
  })
}

test "if someone renames themselves as they're removed, the family's name for them then stays" {
  play(() => {
    simulate(only: [], () => {
      Kellys { mom, dad, kit } = kellys_playing()
      removal = Server.household.remove(user_id(dad))
      _ = tasks.map_index(2, i => if i == 0 { mom.send(removal) } else { rename_to(dad, "Pa") })
      kept = copy board_for(kit).players[1].name
      rename_to(dad, "Mom cheats")
      expect (kept == "Dad" or kept == "Pa") and board_for(kit).players[1].name == kept
    })
  })
}

test "someone who left before former names were saved goes by their current one" {
  var db = sample_state()
  db.names.put("gone", "Gran")
  viewer = access.viewer_with_id(db, "kit", Moment.epoch()) else panic("Kit is a member")
  expect access.name_of(db, viewer, "gone") == "Gran"
}

test "each family keeps the name that someone had when they last left that family" {
  play(() => {
    (Kellys { mom, dad, kit }, zed) = (kellys_playing(), founder("Zed"))
    dad.send(Server.household.leave())
    rename_to(dad, "Uncle")
    bring_back(zed, dad)
    zed.send(Server.games.start([user_id(zed), user_id(dad)]))
    expect board_for(kit).players[1].name == "Dad"

    dad.send(Server.household.leave())
    rename_to(dad, "Pa")
    expect [kit, zed].map(member => board_for(member).players[1].name) == ["Dad", "Uncle"]

    bring_back(mom, dad)
    rename_to(dad, "Pops")
    expect board_for(kit).players[1].name == "Pops"
    dad.send(Server.household.leave())
    rename_to(dad, "Mom cheats")
    expect [kit, zed].map(member => board_for(member).players[1].name) == ["Pops", "Uncle"]
  })
}
