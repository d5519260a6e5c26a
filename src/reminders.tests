import test_tabs
import server/scenarios { Checkpoint, checkpoint, last_as_reply, move_clock, wait }
import ./account { rename_to }
import ./answers { match_feat }
import ./days { go_to_work }
import ./doubts { claim_by, doubt_dad }
import ./feats { set_feat }
import ./games { Kellys, kellys_playing }
import ./household { admitted, give_role, user_id }
import ./main { play }
import ./families

with scenarios, test_tabs

// Lets a day go by, and returns the mail that they got in it, up to its link.
fn next_days_mail(name: Str) -> Text? {
  since = checkpoint()
  move_clock(24h)
  wait(2m)
  mails = since.outgoing_calls("MAIL {name}@example.com")
  expect mails.size <= 1
  if mails.is_empty() { none } else { Text(last_as_reply(mails).body.cut_text("https:").0.trim()) }
}

test "a reminder comes on each free morning until the deadline, and not on a marked day" {
  play(() => {
    Kellys { mom, kit, .. } = kellys_playing()
    kit.open_tab("/days").click("Email me on free mornings")
    go_to_work(kit, 3, 3)
    set_feat(mom)
    expect next_days_mail("Kit") == "Match Mom's “20 catches” by the end of Friday, March 5."
    expect next_days_mail("Kit") is none
    expect next_days_mail("Kit") == "Match Mom's “20 catches” by the end of Friday, March 5."
    expect next_days_mail("Kit") == "Match Mom's “20 catches” by the end of today."
    expect next_days_mail("Kit") is none
  })
}

test "a parent is reminded of a doubt and of their turn, but only once they've asked" {
  play(() => {
    Kellys { mom, dad, kit } = kellys_playing()
    set_feat(mom)
    match_feat(dad)
    match_feat(kit)
    mom.send(Server.doubts.raise(claim_by(kit), ""))
    expect next_days_mail("Dad") is none
    dad.send(Server.reminders.switch(true))
    expect next_days_mail("Dad")?.lines()
      == ["Settle the doubt about Kit's “20 catches”.", "It's your turn to set a feat."]
  })
}

test "a parent isn't reminded of a doubt that they can't settle" {
  play(() => {
    family = kellys_playing()
    Kellys { mom, dad, .. } = family
    doubt_dad(family)
    give_role(dad, mom, :player)
    dad.send(Server.reminders.switch(true))
    expect next_days_mail("Dad") == "It's your turn to set a feat."
    mom.send(Server.household.leave())
    expect next_days_mail("Dad")?.lines()
      == ["Settle the doubt about Dad's “20 catches”.", "It's your turn to set a feat."]
  })
}

test "a reminder calls someone who has left by the name that they had" {
  play(() => {
    Kellys { mom, kit, .. } = kellys_playing()
    kit.send(Server.reminders.switch(true))
    set_feat(mom)
    mom.send(Server.household.leave())
    rename_to(mom, "Dad cheats")
    expect next_days_mail("Kit") == "Match Mom's “20 catches” by the end of Thursday, March 4."
  })
}

test "reminders stop for someone who turns them off or leaves" {
  play(() => {
    Kellys { mom, kit, .. } = kellys_playing()
    kit.send(Server.reminders.switch(true))
    set_feat(mom)
    kit.send(each(Server.reminders.switch(false), Server.household.leave()))
    expect next_days_mail("Kit") is none
    expect not kit.send(Server.reminders.are_on())
  })
}

test "a reminder from an old family doesn't wake someone in a new one" {
  play(() => {
    Kellys { mom, kit, .. } = kellys_playing()
    kit.send(Server.reminders.switch(true))
    if each(true, false) {
      kit.send(Server.household.leave())
    } else {
      mom.send(Server.household.remove(user_id(kit)))
    }

    kit.send(Server.families.start("Kit's family", "America/New_York"))
    kit.send(Server.games.start([user_id(kit), user_id(admitted(kit, "Zoe"))]))

    // This day has 7 in the morning in UTC, which is 2 in New York, and ends before 7 there.
    expect next_days_mail("Kit") is none
  })
}
