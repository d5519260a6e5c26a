import tasks
import test_tabs { css }
import server/scenarios { becomes_true, wait }
import ./account { joined }
import ./helpers/moves { admitted, applicant, founder, give_role }
import ./helpers/readings { code_of, user_id }
import ./helpers/setups { Kellys, kellys_playing }
import ./main { play }
import ./families

test "someone who asks to join sees only the family's name until a parent lets them in"
    with scenarios {
  play(() => {
    mom = founder("Mom")
    (kit, kit_id) = applicant(mom, "Kit")
    expect kit.send(Server.families.me()).belonging == :waiting("Mom's family")
    expect kit.send(Server.household.overview()) fails e and e.kind is :forbidden
    expect kit.send(Server.household.let_in(kit_id)) fails e and e.kind is :forbidden
    mom.send(Server.household.let_in(kit_id))
    expect kit.send(Server.household.overview()).relatives.map(it => it.name) == ["Mom", "Kit"]
  })
}

test "a player can't see the code or who is waiting, or manage anyone" with scenarios {
  play(() => {
    mom = founder("Mom")
    (kit, (_, waiting_id)) = (admitted(mom, "Kit"), applicant(mom, "Stranger"))
    seen = kit.send(Server.household.overview())
    expect seen.code is none and seen.waiting.is_empty()
    for call in [
      Server.household.let_in(waiting_id),
      Server.household.turn_away(waiting_id),
      Server.household.set_role(user_id(kit), :parent),
      Server.household.remove(user_id(mom)),
      Server.household.change_code(),
    ] {
      expect kit.send(call) fails e and e.message.starts_with("Only a parent can")
    }
  })
}

test "a parent can't manage another family, or let in someone who has stopped asking"
    with scenarios {
  play(() => {
    (mom, zed) = (founder("Mom"), founder("Zed"))
    (kit, kit_id) = applicant(mom, "Kit")
    expect zed.send(Server.household.let_in(kit_id)) fails e and e.kind is :not_found
    expect zed.send(Server.household.remove(user_id(mom))) fails e and e.kind is :not_found
    kit.send(Server.families.stop_asking())
    expect mom.send(Server.household.let_in(kit_id)) fails e
      and e.message == "They're no longer waiting to join."
  })
}

test "a code stops working once it's changed, or everyone has left" with scenarios {
  play(() => {
    (mom, kit) = (founder("Mom"), joined("Kit"))
    code = code_of(mom)
    mom.send(each(Server.household.change_code(), Server.household.leave()))
    expect kit.send(Server.families.ask_to_join(code)) fails e
      and e.message == "No family has that code. Check it with a parent."
  })
}

// A time zone can't be changed, so starting again is the way to put one right.
test "someone stops waiting once everyone has left the family that they asked" with scenarios {
  play(() => {
    mom = founder("Mom")
    (kit, _) = applicant(mom, "Kit")
    mom.send(Server.household.leave())
    mom.send(Server.families.start("Mom's family", "Australia/Perth"))
    expect kit.send(Server.families.me()).belonging == :no_family

    kit.send(Server.families.ask_to_join(code_of(mom)))
    expect mom.send(Server.household.overview()).waiting.map(it => it.name) == ["Kit"]
  })
}

test "someone asks one family at a time, and not while they're in one" with scenarios {
  play(() => {
    (mom, zed) = (founder("Mom"), founder("Zed"))
    expect zed.send(Server.families.ask_to_join(code_of(mom))) fails e
      and e.message == "You're already in a family."

    (kit, kit_id) = applicant(mom, "Kit")
    kit.send(each(Server.families.ask_to_join(code_of(zed)), Server.families.start("Mine", "UTC")))
    expect mom.send(Server.household.overview()).waiting.is_empty()
    expect mom.send(Server.household.let_in(kit_id)) fails e and e.kind is :not_found
  })
}

test "the last parent can't step down or leave the others behind" with scenarios {
  play(() => {
    mom = founder("Mom")
    dad = admitted(mom, "Dad")
    expect give_role(mom, mom, :player) fails e and e.kind is :forbidden
    expect mom.send(Server.household.leave()) fails e
      and e.message.starts_with("Make someone else a parent first")
    give_role(mom, dad, :parent)
    mom.send(Server.household.leave())
    expect mom.send(Server.families.me()).belonging is :no_family
  })
}

test "if two parents demote each other at once, one of them stays a parent" with scenarios {
  play(() => {
    simulate(only: [], () => {
      mom = founder("Mom")
      parents = [copy mom, admitted(mom, "Dad")]
      ids = parents.map(user_id)
      give_role(mom, parents[1], :parent)
      _ = tasks.map_index(
        2,
        i => parents[i].post_call(Server.household.set_role(ids[1 - i], :player)),
      )
      expect mom.send(Server.household.overview()).relatives.count(it => it.role is :parent) == 1
    })
  })
}

test "if both parents leave at once, one of them is refused" with scenarios {
  play(() => {
    simulate(only: [], () => {
      mom = founder("Mom")
      (parents, kit) = ([copy mom, admitted(mom, "Dad")], admitted(mom, "Kit"))
      give_role(mom, parents[1], :parent)
      replies = tasks.map_index(2, i => parents[i].post_call(Server.household.leave()))
      expect replies.count(reply => reply.contains("Make someone else a parent first")) == 1
      expect kit.send(Server.household.overview()).relatives.map(it => it.role)
        == [:parent, :player]
    })
  })
}

// ## Through the page

test "a newcomer types the code, and is in as soon as a parent says so" with scenarios, test_tabs {
  play(() => {
    (mom, kit) = (founder("Mom").open_tab("/family"), joined("Kit").open_tab("/"))
    kit.type("Family code", mom.texts(css(".family-code"))[0].lower_ascii())
    kit.click("Ask to join")
    expect kit.is_visible("You've asked to join Mom's family")
    wait(5s)
    expect mom.texts(css("#waiting small")) == ["Kit@example.com"]
    expect mom.count(css(".knock")) == 1
    mom.click("Let Kit in")
    expect mom.is_visible("Let Kit in?") and mom.has_text(css("dialog"), "Kit@example.com")
    mom.click("Let them in")
    expect mom.count(css(".knock")) == 0
    expect becomes_true(5s, () => kit.is_visible("Family"))

    kit.click("Family")
    expect kit.texts(css("#relatives small")) == ["Parent", "Player (you)"]
    expect mom.is_visible("Remove Kit") and not kit.is_visible("Remove Mom")
  })
}

test "a parent promotes someone, who then removes them" with scenarios, test_tabs {
  play(() => {
    mom = founder("Mom")
    dad = admitted(mom, "Dad")
    moms = mom.open_tab("/family")
    moms.click("Make Dad a parent")
    expect moms.is_visible("Make Dad a parent?")
    moms.click("Make them a parent")
    tab = dad.open_tab("/family")
    tab.click("Remove Mom")
    tab.click("Remove")
    expect tab.texts(css("#relatives small")) == ["Parent (you)"]
    expect mom.open_tab("/family").is_visible("You aren't in a family.")
  })
}

test "someone who is turned away is back at the start" with scenarios, test_tabs {
  play(() => {
    mom = founder("Mom")
    (stranger, _) = applicant(mom, "Stranger")
    tab = mom.open_tab("/family")
    tab.click("Turn Stranger away")
    expect tab.is_visible("Turn Stranger away?")
    tab.click("Turn them away")
    expect stranger.send(Server.families.me()).belonging is :no_family
  })
}

test "someone leaves, asks to come back, stops asking, and starts a family alone"
    with scenarios, test_tabs {
  play(() => {
    Kellys { mom, kit, .. } = kellys_playing()
    tab = kit.open_tab("/family")
    tab.click("Leave the family")
    tab.click("Leave")
    expect tab.is_visible("Hello, Kit")

    tab.type("Family code", code_of(mom))
    tab.click("Ask to join")
    expect mom.send(Server.families.me()).people_to_let_in == 1
    tab.click("Stop asking")
    expect mom.send(Server.families.me()).people_to_let_in == 0

    tab.type("Family name", "Just me")
    tab.click("Start a family")
    expect tab.is_visible("A game takes at least two.") and not tab.is_visible("Start the game")
  })
}
