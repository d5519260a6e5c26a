// The feats on the game's screen, as each person sees them.
import test_tabs { BrowserTab, css }
import server/scenarios { becomes_true, move_clock, wait }
import ./answers { skip_days, strikes }
import ./board { crosses }
import ./days { go_to_work, march }
import ./doubts { doubt_dad }
import ./feats { set_feat }
import ./games { Kellys, kellys_playing }
import ./main { play }

with scenarios, test_tabs

fn badges(tab: BrowserTab) -> List<Text> { tab.texts(css("article .badge")) }

test "a player sees their deadline, and each day that it was counted from" {
  play(() => {
    Kellys { mom, dad, .. } = kellys_playing()
    go_to_work(dad, 3, 16)
    dad.send(Server.days.mark_day(march(17), :other))
    set_feat(mom)
    tab = dad.open_tab("/")
    expect tab.texts(css(".deadline"))
      == ["You have until the end of Fri, Mar 19. 3 free days left."]
    expect tab.texts(css(".strip strong")) == ["Tue", "Work", "Other", "Thu", "Fri"]
    expect tab.texts(css(".strip small")) == ["Mar 2", "14 days", "1 day", "Mar 18", "Mar 19"]
    expect badges(mom.open_tab("/")) == ["Until Fri, Mar 19", "Until Thu, Mar 4"]

    skip_days(17)
    tab.reload()
    expect tab.texts(css(".deadline"))
      == ["You have until the end of Fri, Mar 19. 2 free days left."]
    expect tab.texts(css(".strip .gone strong")) == ["Tue", "Work", "Other"]
    expect tab.texts(css(".strip [aria-current] strong")) == ["Today"]
  })
}

test "a match and a miss show on everyone's screen" {
  play(() => {
    Kellys { mom, dad, kit } = kellys_playing()
    set_feat(mom)
    (moms, dads, kits) = (mom.open_tab("/"), dad.open_tab("/"), kit.open_tab("/"))
    expect not moms.is_visible("I matched 20 catches")
    dads.type("How did 20 catches go?", "First go")
    dads.click("I matched 20 catches")
    wait(5s)
    kits.click("I missed 20 catches")
    kits.click("Keep trying")
    expect strikes(mom) == [0, 0, 0]
    wait(1s)
    kits.click("I missed 20 catches")
    kits.click("Take the strike")
    expect becomes_true(5s, () => badges(moms) == ["Matched", "Strike"])
    expect moms.is_visible("“First go”") and crosses(moms) == [0, 0, 1]
  })
}

test "the feats that are waiting come first, from the oldest" {
  play(() => {
    Kellys { mom, dad, kit } = kellys_playing()
    set_feat(mom, "Plank")
    set_feat(dad, "Skips")
    set_feat(kit, "Coins")
    set_feat(mom, "Socks")
    tab = mom.open_tab("/")
    expect tab.texts(css("#waiting h3")) == ["Skips", "Coins"]
    expect tab.texts(css("#feats h3")) == ["Socks", "Plank"]
    tab.click("Call off Socks")
    tab.click("Call it off")
    expect tab.is_visible("Called off by Mom.") and tab.is_visible("Your turn to set a feat")
  })
}

test "a parent isn't offered to call off a feat while their own claim on it is in doubt" {
  play(() => {
    family = kellys_playing()
    doubt_dad(family)
    (moms, dads) = (family.mom.open_tab("/"), family.dad.open_tab("/"))
    expect moms.is_visible("Call off 20 catches") and not dads.is_visible("Call off 20 catches")
    family.kit.open_tab("/").click("Take back my doubt")
    expect becomes_true(5s, () => dads.is_visible("Call off 20 catches"))
  })
}

test "a screen that's left open turns the last day into a strike at midnight" {
  play(() => {
    Kellys { mom, kit, .. } = kellys_playing()
    set_feat(mom)
    move_clock(86h + 59m)
    tab = kit.open_tab("/")
    expect tab.is_visible("Today is your last day.") and not tab.is_visible("Call off 20 catches")
    wait(70s)
    expect badges(tab) == ["Strike", "Strike"] and crosses(tab) == [0, 1, 1]
    expect tab.texts(css("article li small"))
      == ["No answer by Thu, Mar 4", "No answer by Thu, Mar 4"]
  })
}

test "a feat is set once, and answered once, whatever the network does" {
  play(() => {
    Kellys { mom, kit, .. } = kellys_playing()
    moms = mom.open_tab("/")
    moms.type("What did you do?", "Plank")
    moms.set_network(each(:lost_request(1), :lost_reply(1), :repeat(5s)))
    moms.click("Match that!")
    wait(45s)
    kits = kit.open_tab("/")
    kits.set_network(each(:lost_request(1), :lost_reply(1), :repeat(5s)))
    kits.click("I matched Plank")
    wait(45s)
    for tab in [moms, kits] {
      expect badges(tab) == ["Until Thu, Mar 4", "Matched"]
        and tab.is_visible("Dad sets the next feat.")
      expect not tab.has_text(css("body"), "already")
        and not tab.has_text(css("body"), "isn't your turn")
    }
  })
}

test "an answer that's overtaken by the feat's being called off says so" {
  play(() => {
    Kellys { mom, kit, .. } = kellys_playing()
    set_feat(mom)
    tab = kit.open_tab("/")
    tab.set_network(:late_request(1s))
    tab.click("I matched 20 catches")
    mom.send(Server.feats.call_off(FeatId { game: 1, number: 1 }))
    expect becomes_true(5s, () => tab.has_text(css("body"), "That feat was called off."))
  })
}
