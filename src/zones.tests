import tasks
import test_tabs { BrowserTab, css, open_blank_tab, role }
import server/scenarios { wait }
import ./account { join_by_form, joined }
import ./main { play }
import ./families
import ./household

test "a time zone is found by its city" with scenarios {
  play(() => {
    expect joined("Mom").send(Server.families.time_zones("new york")) == ["America/New_York"]
  })
}

expect matching("SÃO Paulo") == ["America/Sao_Paulo"] and matching("").size == 50

// A phone's keyboard adds a space after a word that it suggests.
expect matching(each("Perth ", " perth")) == ["Australia/Perth"]

// A request may have 2 MB, and other families wait while this one is served.
test "the longest search for a time zone is soon over" {
  search = "한".repeat(600_000)
  found = tasks.isolated(limits: tasks.Limits { cpu: :total(1s) }, () => matching(search))
  expect found.is_empty()
}

// How many hours ahead of UTC a person would take a name such as "GMT+8" to be.
fn hours_in_name(name: Str) -> Int? {
  sign = try name.bytes.find_last_where(c => c is '+' | '-')
  name[sign..].to_int()
}

test "a search for a zone's name finds it, unless that name gives the wrong offset" {
  for name in tzdata.names() {
    noon = Moment.epoch() + 12h
    local = (tzdata.load(name) else panic("it's listed")).to_local(noon)
    hours_ahead = local.date.day_number() * 24 + local.time.hour - 12
    is_honest = (hours_in_name(name) else hours_ahead) == hours_ahead
    expect (name, matching(name.replace("_", " ")).has(name)) == (name, is_honest)
  }
}

// ## Through the page

fn offered_for(tab: BrowserTab, search: Str) -> List<Text> {
  tab.type("Time zone at home", search)
  wait(1s)
  tab.texts(role(:option))
}

test "a search for an offset offers no zone on the other side of UTC" with scenarios, test_tabs {
  play(() => {
    tab = joined("Mom").open_tab("/")
    expect offered_for(tab, "GMT+8").is_empty() and offered_for(tab, "GMT-8").is_empty()
    expect offered_for(tab, "Perth") == ["Australia/Perth"]
  })
}

fn time_shown(tab: BrowserTab) -> List<Text> {
  tab.texts(css("form [role=status]", showing: "now"))
}

test "the form shows the day and time in the zone that's chosen" with scenarios, test_tabs {
  play(() => {
    mom = joined("Mom")
    tab = mom.open_tab("/")
    expect tab.has_text(css("form small"), "Search by city")
    expect time_shown(tab) == ["It's now 9:00 AM on Mon, Mar 1 in UTC."]
    _ = offered_for(tab, "Honolulu")
    tab.click("Pacific/Honolulu")
    expect time_shown(tab) == ["It's now 11:00 PM on Sun, Feb 28 in Pacific/Honolulu."]
    _ = offered_for(tab, "america/new york")
    expect time_shown(tab) == ["It's now 4:00 AM on Mon, Mar 1 in America/New York."]
    _ = offered_for(tab, "Perth")
    tab.click("Australia/Perth")
    expect time_shown(tab) == ["It's now 5:00 PM on Mon, Mar 1 in Australia/Perth."]
    wait(3m)
    expect time_shown(tab) == ["It's now 5:03 PM on Mon, Mar 1 in Australia/Perth."]

    tab.type("Family name", "The Kellys")
    tab.click("Start a family")
    expect mom.send(Server.household.overview()).zone == "Australia/Perth"
  })
}

test "no family is started while the field holds something that isn't offered"
    with scenarios, test_tabs {
  play(() => {
    mom = joined("Mom")
    tab = mom.open_tab("/")
    tab.type("Family name", "The Kellys")
    _ = offered_for(tab, each("Perth", "Etc/GMT+8", ""))
    tab.press("enter")
    wait(1s)
    expect mom.send(Server.families.me()).belonging is :no_family
    expect tab.attribute("Time zone at home", "aria-invalid") == "true"
  })
}

test "a device's own zone is suggested and kept, even if the search wouldn't offer it"
    with scenarios, test_tabs {
  play(() => {
    tab = open_blank_tab()
    tab.set_time_zone("Etc/GMT-8")
    tab.visit("/")
    join_by_form(tab, "Mom")
    expect time_shown(tab) == ["It's now 5:00 PM on Mon, Mar 1 in Etc/GMT-8."]
    tab.click("Time zone at home")
    tab.type("Family name", "The Kellys")
    tab.click("Start a family")
    tab.click("Family")
    expect tab.is_visible("Days end at midnight, Etc/GMT-8 time.")
  })
}
