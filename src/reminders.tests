import test_tabs
import server/scenarios { Checkpoint, checkpoint, last_as_reply, wait }
import ./helpers/moves {
  admitted, claim_by, give_role, go_to_work, match_feat, move_roster, pass_turn, rename_to,
  save_turn_as, set_feat, skip_days,
}
import ./helpers/readings { user_id }
import ./helpers/setups { Kellys, doubt_dad, kellys_playing, pile, with_dad_away }
import ./main { play }
import ./doubts
import ./families
import ./games
import ./household

with scenarios, test_tabs

fn next_day() -> Checkpoint {
  since = checkpoint()
  skip_days(1)
  wait(2m)
  since
}

fn next_days_mail(name: Str) -> Text? { mail_to(name, next_day()) }

// The mail that they've had since then, up to its link.
fn mail_to(name: Str, since: Checkpoint) -> Text? {
  mails = since.outgoing_calls("MAIL {name}@example.com")
  expect mails.size <= 1
  if mails.is_empty() { none } else { Text(last_as_reply(mails).body.cut_text("https:").0.trim()) }
}

test "a reminder comes on each free morning until the deadline, and not on a marked day" {
  play(() => {
    Kellys { mom, kit, .. } = kellys_playing()
    kit.open_tab("/days").click("Email me on free mornings")
    go_to_work(kit, 3, 3)
    set_feat(mom)
    expect next_days_mail("Kit") == "Match Mom's “20 catches” by the end of Friday, March 5."
    expect next_days_mail("Kit") is none
    expect next_days_mail("Kit") == "Match Mom's “20 catches” by the end of Friday, March 5."
    expect next_days_mail("Kit") == "Match Mom's “20 catches” by the end of today."
    expect next_days_mail("Kit") is none
  })
}

test "reminders follow a roster that has moved" {
  play(() => {
    Kellys { mom, kit, .. } = kellys_playing()
    kit.send(Server.reminders.switch(true))
    go_to_work(kit, 2, 3)
    set_feat(mom)
    _ = move_roster(kit, 2, 3)
    expect next_days_mail("Kit") == "Match Mom's “20 catches” by the end of Thursday, March 4."
    _ = move_roster(kit, 5, -2)
    expect next_days_mail("Kit") is none and next_days_mail("Kit") is none
    expect next_days_mail("Kit") == "Match Mom's “20 catches” by the end of Saturday, March 6."
  })
}

test "a parent is reminded of a doubt and of their turn, but only once they've asked" {
  play(() => {
    Kellys { mom, dad, kit } = kellys_playing()
    set_feat(mom)
    match_feat(dad)
    match_feat(kit)
    mom.send(Server.doubts.raise(claim_by(kit), ""))
    expect next_days_mail("Dad") is none
    dad.send(Server.reminders.switch(true))
    expect next_days_mail("Dad")?.lines()
      == ["Settle the doubt about Kit's “20 catches”.", "It's your turn to set a feat."]
  })
}

test "a reminder lists the running feats, and counts those in line and the saved turns" {
  play(() => {
    Kellys { mom, dad, .. } = pile()
    for player in [mom, dad] { player.send(Server.reminders.switch(true)) }
    for _ in 2..=14 {
      day = next_day()
      expect mail_to("Mom", day) is none and mail_to("Dad", day) is none
    }

    home = next_day()
    expect mail_to("Mom", home) is none
    expect mail_to("Dad", home)?.lines() == [
      "Match Mom's “Feat 1” by the end of Wednesday, March 17.",
      "Match Mom's “Feat 2” by the end of Wednesday, March 17.",
      "Match Mom's “Feat 3” by the end of Wednesday, March 17.",
      "3 more feats are in line.",
      "It's your turn to set a feat.",
      "You have 5 saved turns.",
    ]
  })
}

test "saved turns alone send no reminder" {
  play(() => {
    Kellys { mom, dad, .. } = kellys_playing()
    dad.send(Server.reminders.switch(true))
    go_to_work(dad, 1, 1)
    pass_turn(mom)
    save_turn_as(mom)
    expect next_days_mail("Dad") is none
  })
}

const may_save = "Dad is away, so you can save Dad's turn."

test "a reminder says that a turn can be saved" {
  play(() => {
    mom = pile(feats: 1).mom
    mom.send(Server.reminders.switch(true))
    expect next_days_mail("Mom") == may_save
  })
}

test "only the next player who is in and hasn't marked today is told to save a turn" {
  play(() => {
    Kellys { mom, kit, .. } = with_dad_away()
    for player in [copy mom, copy kit] { player.send(Server.reminders.switch(true)) }
    pass_turn(mom)
    go_to_work(kit, 3, 3)
    kit_is_free = next_day()
    expect mail_to("Kit", kit_is_free) == may_save and mail_to("Mom", kit_is_free) is none
    kit_is_away = next_day()
    expect mail_to("Kit", kit_is_away) is none and mail_to("Mom", kit_is_away) == may_save

    kit.send(Server.household.leave())
    expect next_days_mail("Mom") == may_save
  })
}

test "a parent isn't reminded of a doubt that they can't settle" {
  play(() => {
    family = kellys_playing()
    Kellys { mom, dad, .. } = family
    doubt_dad(family)
    give_role(dad, mom, :player)
    dad.send(Server.reminders.switch(true))
    expect next_days_mail("Dad") == "It's your turn to set a feat."
    mom.send(Server.household.leave())
    expect next_days_mail("Dad")?.lines()
      == ["Settle the doubt about Dad's “20 catches”.", "It's your turn to set a feat."]
  })
}

test "a reminder calls someone who has left by the name that they had" {
  play(() => {
    Kellys { mom, kit, .. } = kellys_playing()
    kit.send(Server.reminders.switch(true))
    set_feat(mom)
    mom.send(Server.household.leave())
    rename_to(mom, "Dad cheats")
    expect next_days_mail("Kit") == "Match Mom's “20 catches” by the end of Thursday, March 4."
  })
}

test "reminders stop for someone who turns them off or leaves" {
  play(() => {
    Kellys { mom, kit, .. } = kellys_playing()
    kit.send(Server.reminders.switch(true))
    set_feat(mom)
    kit.send(each(Server.reminders.switch(false), Server.household.leave()))
    expect next_days_mail("Kit") is none
    expect not kit.send(Server.reminders.are_on())
  })
}

test "a reminder from an old family doesn't wake someone in a new one" {
  play(() => {
    Kellys { mom, kit, .. } = kellys_playing()
    kit.send(Server.reminders.switch(true))
    if each(true, false) {
      kit.send(Server.household.leave())
    } else {
      mom.send(Server.household.remove(user_id(kit)))
    }

    kit.send(Server.families.start("Kit's family", "America/New_York"))
    kit.send(Server.games.start([user_id(kit), user_id(admitted(kit, "Zoe"))]))

    // This day has 7 in the morning in UTC, which is 2 in New York, and ends before 7 there.
    expect next_days_mail("Kit") is none
  })
}
