// What people have typed can be read, on any screen from 320 pixels wide.
import test_tabs { BrowserTab, css }
import server/scenarios
import ./account { joined }
import ./helpers/moves {
  admitted, applicant, claim_by, feat_number, pass_turn, rename_to, save_turn_as, set_feat,
}
import ./helpers/setups { Kellys, kellys_playing, with_dad_away }
import ./main { play }
import ./answers
import ./doubts
import ./feats
import ./games
import ./household

with scenarios, test_tabs

const widths = [320, 340, 360, 1200]

const kits_note = "Got it on my third go behind the shed, and Gran was watching. "
  + "I had to use the big ball, because the tennis ball is lost."

// Kit is renamed Christopher, and matches Mom's feat. This looks at his try at each width: beside
// "Doubt it" and "Own up", once it's in doubt, and in History.
fn wherever_the_try_shows(note: Str, check: fn(BrowserTab)) {
  Kellys { mom, dad, kit } = kellys_playing()
  rename_to(kit, "Christopher")
  set_feat(mom)
  kit.send(Server.answers.report(feat_number(1), true, note))
  (moms, kits) = (mom.open_tab("/"), kit.open_tab("/"))
  expect moms.is_visible("Doubt it") and kits.is_visible("Own up")
  for tab in [moms, kits] { at_each_width(tab, check) }

  dad.send(Server.doubts.raise(claim_by(kit), ""))
  moms.reload()
  expect moms.is_visible("For you to settle")
  at_each_width(moms, check)

  mom.send(Server.games.end(1))
  moms.visit("/games/1")
  at_each_width(moms, check)
}

// Besides `check`, the page mustn't scroll sideways.
fn at_each_width(tab: BrowserTab, check: fn(BrowserTab)) {
  for width in widths {
    tab.resize(width, 800)
    check(tab)
    expect not tab.overflows_horizontally(css("html"))
  }
}

test "all of a note shows, wherever its try does" {
  set_time_limit(2m)
  note: Text = each(kits_note, "w".repeat(300))
  play(() => {
    wherever_the_try_shows(note, tab => {
      shown = css("article small", text: "“{note}”")
      expect tab.is_visible(shown) and not tab.overflows_horizontally(shown)
    })
  })
}

// A line is about 24 pixels high.
fn is_on_one_line(tab: BrowserTab, target: Str) -> Bool {
  tab.bounding_boxes(target).all(box => box.height < 36.0)
}

test "a name is on one line beside the buttons for its try" {
  set_time_limit(2m)
  play(() => {
    wherever_the_try_shows(kits_note, tab => {
      expect is_on_one_line(tab, css("article li > div", text: "Christopher"))
    })
  })
}

// ## On every screen

// Everyone is called `name`, and types `words` wherever they can. It's Dad's turn, and he's away
// with a feat in line. There's also a doubt, a latecomer and someone waiting to be let in.
fn crowded_game(name: Str, words: Str) -> Kellys {
  family = with_dad_away()
  Kellys { mom, dad, kit } = family
  for _ in 0..4 {
    mom.send(Server.feats.set(1, words.first_bytes(80), words))
    save_turn_as(kit)
    pass_turn(kit)
  }

  pass_turn(mom)
  for number in 3..=4 {
    kit.send(Server.answers.report(feat_number(number), true, words))
  }

  mom.send(Server.doubts.raise(claim_by(kit, 4), words))
  (ava, (zed, _)) = (admitted(mom, "Ava"), applicant(mom, "Zed"))
  for person in [mom, dad, kit, ava, zed] { rename_to(person, name) }
  family
}

// This looks at that game while Dad's turn can be saved, and at every screen once it's Kit's, and
// again once Mom has won.
fn on_every_screen(name: Str, words: Str, check: fn(BrowserTab)) {
  Kellys { mom, dad, kit } = crowded_game(name, words)
  (moms, dads) = (mom.open_tab("/"), dad.open_tab("/"))
  dads.click(css("#in-line .title"))
  for tab in [moms, dads] {
    at_each_width(tab, check)
    expect tab.is_visible("Save the turn")
  }

  save_turn_as(kit)
  at_each_address(dads, check)
  for leaver in [dad, kit] { leaver.send(Server.household.leave()) }
  at_each_address(moms, check)
}

fn at_each_address(tab: BrowserTab, check: fn(BrowserTab)) {
  screens: [Href] = ["/", "/days", "/games", "/family", "/account"]
  for screen in screens {
    tab.visit(screen)
    at_each_width(tab, check)
  }
}

// The four-week chart shortens a long name, and never breaks one.
test "no line of text is cut off, and no screen scrolls sideways, even with long words in it" {
  set_time_limit(3m)
  (name, words): (Text, Text) = each(("Christopher", kits_note), ("W".repeat(100), "W".repeat(300)))
  play(() => {
    on_every_screen(name, words, tab => {
      expect not tab.overflows_horizontally(
        css("main :is(h1, h2, h3, p, li, strong, small):not(.chart-row *)")
      )
    })
  })
}

test "a name that fits across a card has room for it, on every screen" {
  set_time_limit(3m)
  name = "Wolfeschlegelsteinhausen".first_bytes(each(4, 11, 17, 24))
  play(() => {
    needed = width_of(name)
    on_every_screen(name, kits_note, tab => {
      holders = css("main :is(div, p, h2, li, td, label):not(.chart-row *)", showing: name)
      if tab.is_visible(holders) {
        expect tab.bounding_boxes(holders).all(box => box.width >= needed)
      }

      alone = css("main :is(strong, span)", text: name)
      if tab.is_visible(alone) { expect is_on_one_line(tab, alone) }
    })
  })
}

// As it's drawn in a desktop's header, where nothing squeezes it.
fn width_of(name: Str) -> F64 {
  joined(name).open_tab("/").bounding_box(css(".me span", text: name)).width
}
