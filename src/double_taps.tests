// Two taps on one spot act on one person or feat at most, whatever slides under the finger.
import test_tabs { BrowserTab, css }
import server/scenarios { TestClient, wait }
import ./account { signed_in }
import ./helpers/moves {
  admitted, applicant, claim_by, feat_number, give_role, go_to_work, match_feat, save_turn_as,
  set_feat,
}
import ./helpers/readings { board_for, saved_turns }
import ./helpers/setups { Kellys, kellys_playing, pile, with_dad_away }
import ./household { FamilyRole }
import ./main { play }
import ./doubts
import ./feats
import ./people

with scenarios, test_tabs

// Each case is tried on a phone and on a desktop, with taps that are this far apart.
const trials: List<(Int, Duration)> = [(360, 600ms), (360, 2s), (1200, 600ms), (1200, 2s)]

// Taps the middle of `target` twice, and then agrees if there's a question.
fn tap_twice(tab: BrowserTab, target: Str, trial: (Int, Duration)) {
  (width, gap) = trial
  tab.resize(width, 800)
  tab.hover(target)
  box = tab.bounding_box(target)
  (x, y) = (box.x + box.width / 2.0, box.y + box.height / 2.0)
  for pause in [gap, 1s] {
    top = css(if is_asking(tab) { "dialog" } else { "html" })  // A dialog includes its backdrop.
    corner = tab.bounding_box(top)
    tab.finger_down(top, x - corner.x, y - corner.y)
    tab.finger_up()
    wait(pause)
  }

  agree_if_asked(tab)
}

fn is_asking(tab: BrowserTab) -> Bool { tab.is_visible(css("dialog")) }

fn agree_if_asked(tab: BrowserTab) {
  if is_asking(tab) { tab.click(css("dialog button:last-of-type")) }
  wait(1s)
}

fn waiting(parent: TestClient) -> List<Text> {
  parent.send(Server.household.overview()).waiting.map(it => it.name)
}

fn with_role(member: TestClient, role: FamilyRole) -> List<Text> {
  member.send(Server.household.overview()).relatives
    .filter(it => it.role == role)
    .map(it => it.name)
}

test "two taps let in or turn away one person, and the next is then let in on purpose" {
  set_time_limit(2m)
  (trial, is_welcome) = (trials[each(0..4)], each(true, false))
  play(() => {
    mom = kellys_playing().mom
    for name in ["Ava", "Zed"] { _ = applicant(mom, name) }
    [first, next] = waiting(mom) else panic("two are waiting")
    tab = mom.open_tab("/family")
    tap_twice(tab, if is_welcome { "Let {first} in" } else { "Turn {first} away" }, trial)
    expect waiting(mom) == [next] and with_role(mom, :player).has(first) == is_welcome

    tab.click("Let {next} in")
    agree_if_asked(tab)
    expect waiting(mom).is_empty() and with_role(mom, :player).has(next)
  })
}

test "two taps make one person a parent, or a player" {
  set_time_limit(2m)
  (trial, is_promoting) = (trials[each(0..4)], each(true, false))
  play(() => {
    Kellys { mom, kit, .. } = kellys_playing()
    for name in ["Ava", "Zed"] { _ = admitted(mom, name) }
    if is_promoting {
      tap_twice(mom.open_tab("/family"), "Make Kit a parent", trial)
      expect with_role(mom, :parent) == ["Dad", "Kit", "Mom"]
    } else {
      give_role(mom, kit, :parent)
      tap_twice(mom.open_tab("/family"), "Make Dad a player", trial)
      expect with_role(mom, :parent) == ["Kit", "Mom"]
    }
  })
}

test "two taps match one feat, whether it's running or in line" {
  set_time_limit(2m)
  (trial, number) = (trials[each(0..4)], each(1, 4))
  play(() => {
    dad = pile().dad
    tap_twice(dad.open_tab("/"), "I matched Feat {number}", trial)
    cards = board_for(dad).feats
    expect cards.filter(it => it.tries[0].state is :matched).map(it => it.id.number) == [number]
    expect cards.count(it => it.tries[0].may_report) == 5
  })
}

// ## The other buttons that act on someone

test "two taps deal in one latecomer" {
  set_time_limit(2m)
  trial = trials[each(0..4)]
  play(() => {
    mom = kellys_playing().mom
    for name in ["Ava", "Zed"] { _ = admitted(mom, name) }
    first = board_for(mom).latecomers[0].name
    tap_twice(mom.open_tab("/"), "Deal {first} in", trial)
    expect board_for(mom).players.map(it => it.name) == ["Mom", "Dad", "Kit", first]
  })
}

test "two taps save one player's turn, though the next is away too" {
  set_time_limit(2m)
  trial = trials[each(0..4)]
  play(() => {
    Kellys { mom, kit, .. } = with_dad_away()
    go_to_work(kit, 1, 14)
    set_feat(mom)
    tap_twice(mom.open_tab("/"), "Save the turn", trial)
    expect saved_turns(mom) == [0, 1, 0]
  })
}

test "two taps take back one doubt" {
  set_time_limit(2m)
  trial = trials[each(0..4)]
  play(() => {
    Kellys { mom, dad, kit } = pile(feats: 3)
    for number in 1..=3 {
      match_feat(dad, number)
      kit.send(Server.doubts.raise(claim_by(dad, number), ""))
    }

    tap_twice(kit.open_tab("/"), css("#feat-3 .talk button"), trial)
    expect board_for(mom).feats.map(it => it.tries[0].state) == [:matched, :in_doubt, :in_doubt]
  })
}

test "two taps delete one invitation" {
  set_time_limit(2m)
  trial = trials[each(0..4)]
  play(() => {
    admin = signed_in("admin")
    for name in ["ann", "bob"] {
      admin.send(Server.people.invite(name, "{name}@example.com", :member))
    }

    [first, next] =
      admin.send(Server.people.list()).filter(it => it.is_invited) else panic("two are invited")
    tap_twice(admin.open_tab("/people"), "Delete {first.email}", trial)
    expect admin.send(Server.people.list()).filter(it => it.is_invited) == [next]
  })
}

// ## While the question is open

test "someone who says no has claimed nothing, and keeps their note" {
  play(() => {
    dad = pile().dad
    tab = dad.open_tab("/")
    tab.type("How did Feat 1 go?", "Nearly")
    tab.click("I matched Feat 1")
    tab.click("Cancel")
    expect board_for(dad).feats.all(it => it.tries[0].may_report)
    expect tab.value("How did Feat 1 go?") == "Nearly"
  })
}

test "the question goes, and the page says so, if its feat leaves the line meanwhile" {
  play(() => {
    Kellys { mom, dad, .. } = pile()
    tab = dad.open_tab("/")
    tab.click("I matched Feat 4")
    mom.send(Server.feats.call_off(feat_number(1)))
    wait(5s)
    expect not is_asking(tab) and tab.has_text(css("body"), "changed before you could answer")
    expect not board_for(dad).feats.any(it => it.tries.first()?.state == :matched)
    expect tab.texts(css("#waiting h3")) == ["Feat 2", "Feat 3", "Feat 4"]
  })
}

test "a yes isn't passed on to the next person, if another parent got there first" {
  play(() => {
    Kellys { mom, dad, .. } = kellys_playing()
    ((_, ava_id), _) = (applicant(mom, "Ava"), applicant(mom, "Zed"))
    tab = mom.open_tab("/family")
    tab.click("Let Ava in")
    dad.send(Server.household.turn_away(ava_id))
    wait(5s)
    agree_if_asked(tab)
    expect waiting(mom) == ["Zed"] and with_role(mom, :player) == ["Kit"]
  })
}

test "a yes doesn't save the next player's turn, if someone else has saved the first" {
  play(() => {
    Kellys { mom, kit, .. } = with_dad_away()
    go_to_work(kit, 1, 14)
    set_feat(mom)
    tab = mom.open_tab("/")
    tab.click("Save the turn")
    expect tab.is_visible("Save Dad's turn?")
    save_turn_as(kit)
    wait(5s)
    agree_if_asked(tab)
    expect saved_turns(mom) == [0, 1, 0]
  })
}
