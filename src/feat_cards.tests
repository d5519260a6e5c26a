// The feats on the game's screen, as each person sees them.
import test_tabs { BrowserTab, css }
import server/scenarios { becomes_true, move_clock, wait }
import ./helpers/moves {
  claim_by, feat_number, go_to_work, march, match_feat, pass_turn, save_turn_as, set_feat,
  skip_days,
}
import ./helpers/readings { board_for, crosses, strikes, try_states }
import ./helpers/setups { Kellys, beat_mom, doubt_dad, kellys, kellys_playing, pile, with_dad_away }
import ./main { play }
import ./days
import ./doubts

with scenarios, test_tabs

fn badges(tab: BrowserTab) -> List<Text> { tab.texts(css("article .badge")) }

test "a player sees their deadline, and each day that it was counted from" {
  play(() => {
    Kellys { mom, dad, .. } = kellys_playing()
    go_to_work(dad, 3, 16)
    dad.send(Server.days.mark_day(march(17), :other))
    set_feat(mom)
    tab = dad.open_tab("/")
    expect tab.texts(css(".deadline"))
      == ["You have until the end of Fri, Mar 19. 3 free days left."]
    expect tab.texts(css(".strip strong")) == ["Tue", "Work", "Other", "Thu", "Fri"]
    expect tab.texts(css(".strip small")) == ["Mar 2", "14 days", "1 day", "Mar 18", "Mar 19"]
    expect badges(mom.open_tab("/")) == ["Until Fri, Mar 19", "Until Thu, Mar 4"]

    skip_days(17)
    tab.reload()
    expect tab.texts(css(".deadline"))
      == ["You have until the end of Fri, Mar 19. 2 free days left."]
    expect tab.texts(css(".strip .gone strong")) == ["Tue", "Work", "Other"]
    expect tab.texts(css(".strip [aria-current] strong")) == ["Today"]
  })
}

test "a match and a miss show on everyone's screen" {
  play(() => {
    Kellys { mom, dad, kit } = kellys_playing()
    set_feat(mom)
    (moms, dads, kits) = (mom.open_tab("/"), dad.open_tab("/"), kit.open_tab("/"))
    expect not moms.is_visible("I matched 20 catches")
    dads.type("How did 20 catches go?", "First go")
    dads.click("I matched 20 catches")
    expect dads.is_visible("Did you match “20 catches”?")
    dads.click("Yes, I matched it")
    wait(5s)
    kits.click("I missed 20 catches")
    kits.click("Keep trying")
    expect strikes(mom) == [0, 0, 0]
    wait(1s)
    kits.click("I missed 20 catches")
    kits.click("Take the strike")
    expect becomes_true(5s, () => badges(moms) == ["Matched", "Strike"])
    expect moms.is_visible("“First go”") and crosses(moms) == [0, 0, 1]
  })
}

test "a note takes 300 characters, however many bytes those are, and no more" {
  play(() => {
    Kellys { mom, kit, .. } = kellys_playing()
    set_feat(mom)
    tab = kit.open_tab("/")
    tab.type("How did 20 catches go?", "é".repeat(301))
    tab.click("I matched 20 catches")
    expect tab.is_visible("Keep this to 300 characters.") and try_states(mom)[1] is :trying(_)

    tab.type("How did 20 catches go?", "é".repeat(300))
    tab.click("I matched 20 catches")
    tab.click("Yes, I matched it")
    expect try_states(mom)[1] is :matched
    expect board_for(mom).feats[0].tries[1].note == "é".repeat(300)
  })
}

test "the feats that are waiting come first, from the oldest" {
  play(() => {
    Kellys { mom, dad, kit } = kellys_playing()
    set_feat(mom, "Plank")
    set_feat(dad, "Skips")
    set_feat(kit, "Coins")
    set_feat(mom, "Socks")
    tab = mom.open_tab("/")
    expect tab.texts(css("#waiting h3")) == ["Skips", "Coins"]
    expect tab.texts(css("#feats h3")) == ["Socks", "Plank"]
    tab.click("Call off Socks")
    tab.click("Call it off")
    expect tab.is_visible("Called off by Mom.") and tab.is_visible("Your turn to set a feat")
  })
}

test "the feats in line follow the running ones as a short list, and are answered there" {
  play(() => {
    Kellys { mom, dad, .. } = pile()
    (moms, dads) = (mom.open_tab("/"), dad.open_tab("/"))
    expect badges(moms)
      == List.filled(3, Text("In line")) + List.filled(3, Text("Until Wed, Mar 17"))
    expect dads.texts(css("#waiting h3, #in-line .title, #feats h3"))
      == List.filled_by(6, i => "Feat {i + 1}")
    expect dads.count(css(".deadline")) == 3 and dads.count(css("#in-line li")) == 3

    dads.click("I matched Feat 5")
    dads.click("Yes, I matched it")
    wait(1s)
    dads.click("Feat 6")
    dads.type("How did Feat 6 go?", "No chance")
    dads.click("I missed Feat 6")
    dads.click("Take the strike")
    expect dads.texts(css("#in-line .title")) == ["Feat 4"] and crosses(dads) == [0, 1]
    expect becomes_true(5s, () => moms.is_visible("“No chance”"))

    dads.click("I matched Feat 2")
    dads.click("Yes, I matched it")
    expect dads.texts(css("#waiting h3")) == ["Feat 1", "Feat 3", "Feat 4"]
    expect not dads.is_visible("In line for you")
  })
}

test "a feat's row in the line shows its doubts, and opens to show the other tries" {
  play(() => {
    Kellys { mom, dad, kit } = with_dad_away()
    for number in 1..=5 {
      set_feat(mom, "Feat {number}")
      save_turn_as(kit)
      pass_turn(kit)
      match_feat(kit, number)
    }

    for number in [1, 5] { mom.send(Server.doubts.raise(claim_by(kit, number), "")) }
    tab = dad.open_tab("/")
    expect tab.texts(css("#in-line .badge")) == ["In doubt"] and tab.count(css(".unsettled")) == 2
    expect not tab.is_visible("Call off Feat 4")
    tab.click("Feat 4")
    expect tab.is_visible("Doubt Kit on Feat 4")
    tab.click("Call off Feat 4")
    tab.click("Call it off")
    expect tab.texts(css("#in-line .title")) == ["Feat 5"]
  })
}

test "my running feats come before an older doubt that's mine to settle" {
  play(() => {
    family = kellys_playing()
    doubt_dad(family)
    set_feat(family.dad, "Skips")
    expect family.mom.open_tab("/").texts(css("h3")) == ["Skips", "20 catches"]
  })
}

test "a doubt that holds up a win comes above the finished feats" {
  play(() => {
    Kellys { mom, kit, .. } = kellys()
    beat_mom(mom, kit)
    mom.send(Server.doubts.raise(claim_by(kit), ""))
    expect badges(kit.open_tab("/"))[..3] == ["In doubt", "Strike", "Matched"]
  })
}

test "a feat that someone is still trying comes above newer ones that are finished" {
  play(() => {
    Kellys { mom, dad, kit } = pile()
    for number in [2, 6] { match_feat(dad, number) }
    mom.send(Server.feats.call_off(feat_number(4)))
    expect kit.open_tab("/").texts(css("h3")) == [5, 3, 1, 6, 4, 2].map(it => "Feat {it}")
  })
}

test "a parent isn't offered to call off a feat while their own claim on it is in doubt" {
  play(() => {
    family = kellys_playing()
    doubt_dad(family)
    (moms, dads) = (family.mom.open_tab("/"), family.dad.open_tab("/"))
    expect moms.is_visible("Call off 20 catches") and not dads.is_visible("Call off 20 catches")
    kits = family.kit.open_tab("/")
    kits.click("Take back my doubt")
    kits.click("Take it back")
    expect becomes_true(5s, () => dads.is_visible("Call off 20 catches"))
  })
}

test "a screen that's left open turns the last day into a strike at midnight" {
  play(() => {
    Kellys { mom, kit, .. } = kellys_playing()
    set_feat(mom)
    move_clock(86h + 59m)
    tab = kit.open_tab("/")
    expect tab.is_visible("Today is your last day.") and not tab.is_visible("Call off 20 catches")
    wait(70s)
    expect badges(tab) == ["Strike", "Strike"] and crosses(tab) == [0, 1, 1]
    expect tab.texts(css("article li small"))
      == ["No answer by Thu, Mar 4", "No answer by Thu, Mar 4"]
  })
}

test "a feat is set once, and answered once, whatever the network does" {
  play(() => {
    Kellys { mom, kit, .. } = kellys_playing()
    moms = mom.open_tab("/")
    moms.type("What did you do?", "Plank")
    moms.set_network(each(:lost_request(1), :lost_reply(1), :repeat(5s)))
    moms.click("Match that!")
    wait(45s)
    kits = kit.open_tab("/")
    kits.set_network(each(:lost_request(1), :lost_reply(1), :repeat(5s)))
    kits.click("I matched Plank")
    kits.click("Yes, I matched it")
    wait(45s)
    for tab in [moms, kits] {
      expect badges(tab) == ["Until Thu, Mar 4", "Matched"]
        and tab.is_visible("Dad sets the next feat.")
      expect not tab.has_text(css("body"), "already")
        and not tab.has_text(css("body"), "isn't your turn")
    }
  })
}

test "an answer that's overtaken by the feat's being called off says so" {
  play(() => {
    Kellys { mom, kit, .. } = kellys_playing()
    set_feat(mom)
    tab = kit.open_tab("/")
    tab.set_network(:late_request(1s))
    tab.click("I matched 20 catches")
    tab.click("Yes, I matched it")
    mom.send(Server.feats.call_off(feat_number(1)))
    expect becomes_true(5s, () => tab.has_text(css("body"), "That feat was called off."))
  })
}
