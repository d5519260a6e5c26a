// The example in README.md, step by step. If this has to change, so does that.
import test_tabs { css, open_tab }
import server/scenarios { wait }
import ./account { join_by_form }
import ./main { play }

test "two people form a family, set a feat and see its deadline move" with scenarios, test_tabs {
  play(() => {
    (mom, dad) = (open_tab("/"), open_tab("/", browser: "private"))
    join_by_form(mom, "Mom")
    join_by_form(dad, "Dad")

    mom.type("Family name", "The Kellys")
    mom.click("Start a family")
    mom.click("Family")
    dad.type("Family code", mom.texts(css(".family-code"))[0])
    dad.click("Ask to join")
    wait(5s)
    mom.click("Let Dad in")
    mom.click("Let them in")
    wait(5s)

    dad.click("Days")
    for day in ["Mar 2: Free", "Mar 3: Free"] { dad.click(day) }
    mom.click("Game")
    mom.click("Start the game")
    mom.type("What did you do?", "20 catches")
    mom.click("Match that!")
    dad.click("Game")
    expect dad.is_visible("You have until the end of Sat, Mar 6.")

    dad.click("Days")
    dad.click("Mar 4: Free")
    dad.click("Game")
    expect dad.is_visible("You have until the end of Sun, Mar 7.")

    dad.click("I matched 20 catches")
    dad.click("Yes, I matched it")
    wait(5s)
    expect mom.is_visible("Matched") and dad.is_visible("Your turn to set a feat")
  })
}
