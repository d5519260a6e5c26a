// The game's screen, as each person sees it.
import calls
import tasks
import test_tabs { css }
import server/scenarios { becomes_true, wait }
import ./helpers/moves {
  admitted, claim_by, go_to_work, march, miss_feat, pass_turn, save_turn_as, set_feat, skip_days,
}
import ./helpers/readings { board_for, crosses, holds_five, saved_turns, settle_first, user_id }
import ./helpers/rows { feat_by, put_feat, put_work_days, with_game }
import ./helpers/setups {
  Kellys, beat_mom, kellys, kellys_playing, pile, set_feats, with_dad_away, with_saved_turn,
}
import ./main { play }
import ./days
import ./doubts
import ./games
import ./household

with scenarios, test_tabs

test "a parent picks the players, and the first of them sets a feat" {
  play(() => {
    family = kellys()
    (mom, kit) = (family.mom.open_tab("/"), family.kit.open_tab("/"))
    expect kit.is_visible("A parent starts the next game.")
    mom.click("Dad")
    mom.click("Kit")
    mom.click("Start the game")
    expect mom.is_visible("Choose at least two players.")
    mom.click("Kit")
    mom.click("Start the game")
    expect mom.texts(css("#scoreboard strong")) == ["Mom (you)", "Kit"]
    expect becomes_true(5s, () => kit.is_visible("Mom sets the next feat."))

    mom.type("What did you do?", " ")
    mom.click("Match that!")
    expect mom.is_visible("Say what you did, in up to 80 characters.")
    mom.type("What did you do?", "20 catches")
    mom.click("Match that!")
    expect becomes_true(5s, () => kit.is_visible("Your turn to set a feat"))
    expect mom.is_visible("Deal Dad in") and not kit.is_visible("Deal Dad in")
  })
}

test "the scoreboard shows each player's strikes, and who is away, out or has won" {
  play(() => {
    family = kellys_playing()
    go_to_work(family.dad, 1, 14)
    set_feats(family, 5)
    miss_feat(family.dad, 1)
    for number in 1..=3 { miss_feat(family.kit, number) }
    tab = family.mom.open_tab("/")
    expect crosses(tab) == [0, 1, 3]
    expect tab.texts(css("#scoreboard small")) == ["At work, free Mar 15"]

    skip_days(4)
    tab.reload()
    expect crosses(tab) == [0, 1, 5] and not tab.is_visible("Mom won")
    expect tab.texts(css("#scoreboard small")) == ["At work, free Mar 15", "Out"]

    skip_days(17)
    tab.reload()
    expect crosses(tab) == [0, 5, 5] and tab.is_visible("Mom won")
    tab.click("Start the game")
    expect tab.texts(css("h1")) == ["Game 2"] and crosses(tab) == [0, 0, 0]
  })
}

test "the scoreboard says why each player is away, and who has left a game that goes on" {
  play(() => {
    Kellys { mom, dad, kit } = kellys_playing()
    mom.send(Server.days.mark_day(march(1), :other))
    _ = kit.send(Server.days.mark_stretch(march(1), march(3), :exam, none))
    dad.send(Server.household.leave())
    tab = mom.open_tab("/")
    expect tab.texts(css("#scoreboard small"))
      == ["Away, free Mar 2", "Left the family", "In exams, free Mar 4"]
    tab.click("History")
    expect tab.texts(css("tbody td"))[..2] == ["Game 1", "Still playing"]
  })
}

test "a player passes, and a parent skips, deals in and ends the game" {
  play(() => {
    Kellys { mom, kit, .. } = kellys_playing()
    _ = admitted(mom, "Ava")
    tab = mom.open_tab("/")
    tab.click("Pass my turn")
    tab.click("Pass")
    kits_tab = kit.open_tab("/")
    expect tab.is_visible("Dad sets the next feat.")
    expect not kits_tab.is_visible("Skip turn") and not kits_tab.is_visible("End the game early")

    wait(1s)
    tab.click("Skip turn")
    tab.click("Skip")
    expect tab.is_visible("Kit sets the next feat.")
    expect tab.texts(css("#scoreboard li:has(.has-turn) strong")) == ["Kit"]
    tab.click("Deal Ava in")
    tab.click("Deal them in")
    expect crosses(tab).size == 4
    tab.click("End the game early")
    tab.click("End it")
    expect tab.is_visible("Ended early")
  })
}

test "the turn's box says when its player is next free, and anyone saves the turn there" {
  play(() => {
    Kellys { mom, dad, kit } = with_dad_away()
    (moms, dads, kits) = (mom.open_tab("/"), dad.open_tab("/"), kit.open_tab("/"))
    expect not kits.is_visible("Save the turn")
    set_feat(mom)
    wait(5s)
    expect kits.is_visible("Dad is next free on Mon, Mar 15.") and not moms.is_visible("Skip turn")
    expect dads.is_visible("You're next free on Mon, Mar 15.") and dads.is_visible("Save the turn")

    is_overtaken = each(true, false)
    moms.set_network(if is_overtaken { :late_request(1s) } else { :lost_reply(1) })
    moms.click("Save the turn")
    moms.click("Save it")
    if is_overtaken {
      kits.click("Save the turn")
      kits.click("Save it")
    }

    wait(45s)
    for tab in [moms, dads, kits] {
      expect tab.texts(css("#scoreboard small")) == ["At work, free Mar 15", "1 saved turn"]
      expect not tab.is_visible("Save the turn")
    }

    expect board_for(mom).turn?.name == "Kit"
  })
}

test "at five saved turns the box says why the game waits, and they're spent one by one" {
  play(() => {
    Kellys { mom, dad, .. } = pile()
    (moms, dads) = (mom.open_tab("/"), dad.open_tab("/"))
    expect moms.is_visible("Dad is next free on Mon, Mar 15. {holds_five}")
    expect not moms.is_visible("Save the turn") and not moms.is_visible("Skip turn")
    dads.type("What did you do?", "Plank")
    dads.click("Match that!")
    for left in ["5 saved turns", "4 saved turns"] {
      wait(1s)
      expect dads.texts(css("#scoreboard .saved")) == [left] and not dads.is_visible("Match that!")
      dads.click("Use a saved turn")
      expect dads.value("What did you do?") == "" and not dads.is_visible("Pass my turn")
      dads.type("What did you do?", "Skips")
      dads.click("Match that!")
    }

    expect saved_turns(mom) == [0, 3] and dads.is_visible("Mom sets the next feat.")
    expect not moms.is_visible("Use a saved turn")
  })
}

test "someone who begins a feat with a saved turn, and thinks better of it, keeps that turn" {
  play(() => {
    Kellys { mom, dad, kit } = with_saved_turn()
    tab = dad.open_tab("/")
    tab.click("Use a saved turn")
    tab.type("What did you do?", "Plank")
    expect not tab.is_visible("Use a saved turn")
    tab.click("Not now")
    expect not tab.is_visible("What did you do?") and tab.is_visible("Use a saved turn")
    expect board_for(mom).feats.size == 1 and saved_turns(mom) == [0, 1, 0]
    expect board_for(kit).turn?.name == "Kit"
  })
}

test "a feat that's being typed outlasts the turn's being saved, and a saved turn's being spent" {
  play(() => {
    Kellys { mom, dad, kit } = pile(feats: 1)
    (moms, dads) = (mom.open_tab("/"), dad.open_tab("/"))
    dads.type("What did you do?", "Plank")
    save_turn_as(kit)
    wait(5s)
    moms.type("What did you do?", "Skips")
    expect dads.is_visible("Set a feat with a saved turn")
    dads.click("Match that!")
    wait(5s)
    moms.click("Match that!")
    expect board_for(kit).feats.map(it => it.title) == ["Skips", "Plank", "Feat 1"]
  })
}

test "while a win is in doubt, a parent is told to settle that before ending or removing" {
  play(() => {
    Kellys { mom, kit, .. } = kellys()
    beat_mom(mom, kit)
    mom.send(Server.doubts.raise(claim_by(kit), ""))
    tab = mom.open_tab("/family")
    tab.click("Remove Kit")
    tab.click("Remove")
    expect tab.is_visible(settle_first)

    tab.click("Game")
    expect tab.is_visible("You can't end the game yet. {settle_first}")
    expect not tab.is_visible("End the game early")
    tab.click("It stands")
    tab.click("Settle it")
    expect tab.is_visible("Kit won")
  })
}

test "nobody is dealt in while a doubt holds up a win" {
  play(() => {
    Kellys { mom, dad, kit } = kellys()
    beat_mom(mom, kit)
    mom.send(Server.doubts.raise(claim_by(kit), ""))
    tab = mom.open_tab("/")
    expect tab.is_visible("Kit is the last one in") and not tab.is_visible("Deal Dad in")
    expect mom.send(Server.games.deal_in(1, user_id(dad))) fails e
      and e.message == "It's too late to join this game."
  })
}

test "a child who presses anything breaks nothing" {
  set_time_limit(2m)
  play(() => {
    Kellys { mom, dad, kit } = kellys_playing()
    set_feat(mom)
    pass_turn(dad)
    kit.open_tab(each("/", "/days")).run_random_steps(40)
  })
}

// An unanswered feat costs the most to score, since its deadline is counted out day by day.
test "a long game's board is ready in the time that a request gets, even with everyone away" {
  set_time_limit(2m)
  var db = with_game()
  for id in ["dad", "kit"] { put_work_days(edit db, id, List.filled_by(367, day => day)) }
  for number in 1..=1000 { put_feat(edit db, feat_by("mom"), number: number) }

  shown = tasks.isolated(limits: tasks.Limits { cpu: :total(10s) }, () => {
    viewer = access.viewer_with_id(db, "dad", Moment.epoch()) else panic("Dad is a member")
    board_of(db, viewer, access.numbered_game(db, viewer, 1))
  })

  expect shown.feats.count(feat => feat.may_call_off and feat.tries[0].may_report) == 1000
}
