import test_tabs { css }
import server/scenarios { TestClient }
import ./answers { miss_feat, skip_days }
import ./board { crosses }
import ./families { founder }
import ./feats { FeatId, pass_turn, set_feat }
import ./games { Kellys, board_for, kellys_playing }
import ./household { user_id }
import ./main { play }

with scenarios, test_tabs

// The winner sets five feats, and the other player misses them all.
fn play_a_duel(parent: TestClient, winner: TestClient, loser: TestClient) {
  parent.send(Server.games.start([user_id(winner), user_id(loser)]))
  game = board_for(parent).number
  for number in 1..=5 {
    if board_for(loser).turn?.is_mine == true { pass_turn(loser) }
    winner.send(Server.feats.set(game, "Feat {number}", ""))
    loser.send(Server.answers.report(FeatId { game, number }, false, ""))
  }
}

test "the history lists each game, newest first, and counts the wins" {
  play(() => {
    Kellys { mom, dad, kit } = kellys_playing()
    set_feat(mom)
    miss_feat(kit)
    set_feat(dad)
    dad.send(Server.feats.call_off(FeatId { game: 1, number: 2 }))
    mom.send(Server.games.end(1))
    skip_days(7)
    play_a_duel(mom, dad, kit)
    play_a_duel(mom, kit, mom)
    play_a_duel(mom, kit, dad)

    tab = kit.open_tab("/games")
    expect tab.texts(css(".shelf p")) == ["Kit 2 wins", "Dad 1 win"]
    expect tab.texts(css("tbody td"))[..5] == ["Game 4", "Kit won", "Mar 8, 2027", "Kit, Dad", "5"]
    expect tab.texts(css("tbody td"))[15..]
      == ["Game 1", "Ended early", "Mar 1, 2027", "Mom, Dad, Kit", "1"]

    // Dad's deadline has long gone, but the game ended before it.
    tab.click("Game 1")
    expect crosses(tab) == [0, 0, 1]
      and tab.texts(css("article .badge")) == ["Doesn't count", "Strike"]
    expect not tab.is_visible("A parent starts the next game.")
  })
}

test "another family has no games, and can't open ours" {
  play(() => {
    _ = kellys_playing()
    tab = founder("Zed").open_tab("/games")
    expect tab.is_visible("Your games will be listed here.")
    tab.visit("/games/1")
    expect tab.is_visible("There's no such game.")
  })
}
