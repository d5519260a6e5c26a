// What people have typed can be read, on any screen from 320 pixels wide.
import test_tabs { BrowserTab, css }
import server/scenarios
import ./account { rename_to }
import ./doubts { claim_by }
import ./feats { feat_number, set_feat }
import ./games { Kellys, kellys_playing }
import ./main { play }
import ./answers

with scenarios, test_tabs

const widths = [320, 360, 1200]

const kits_note = "Got it on my third go behind the shed, and Gran was watching. "
  + "I had to use the big ball, because the tennis ball is lost."

// Kit is renamed Christopher, and matches Mom's feat. This looks at his try at each width: beside
// "Doubt it" and "Own up", once it's in doubt, and in History.
fn wherever_the_try_shows(note: Str, check: fn(BrowserTab)) {
  Kellys { mom, dad, kit } = kellys_playing()
  rename_to(kit, "Christopher")
  set_feat(mom)
  kit.send(Server.answers.report(feat_number(1), true, note))
  (moms, kits) = (mom.open_tab("/"), kit.open_tab("/"))
  expect moms.is_visible("Doubt it") and kits.is_visible("Own up")
  for tab in [moms, kits] { at_each_width(tab, check) }

  dad.send(Server.doubts.raise(claim_by(kit), ""))
  moms.reload()
  expect moms.is_visible("For you to settle")
  at_each_width(moms, check)

  mom.send(Server.games.end(1))
  moms.visit("/games/1")
  at_each_width(moms, check)
}

fn at_each_width(tab: BrowserTab, check: fn(BrowserTab)) {
  for width in widths {
    tab.resize(width, 800)
    check(tab)
    expect not tab.overflows_horizontally(css("html"))
  }
}

test "all of a note shows, wherever its try does" {
  set_time_limit(2m)
  note: Text = each(kits_note, "w".repeat(300))
  play(() => {
    wherever_the_try_shows(note, tab => {
      shown = css("article small", text: "“{note}”")
      expect tab.is_visible(shown) and not tab.overflows_horizontally(shown)
    })
  })
}
