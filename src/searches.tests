// Every search for a person, typed with the spaces that a phone's keyboard adds.
import test_tabs { BrowserTab, css }
import server/scenarios { move_clock }
import ./main { play }
import ./parties { plan }
import ./people
import ./team { Team }
import ./wedding { until_noon }

with scenarios, test_tabs

// Ada is booked, and the other three are free. A name is saved with the spaces that it was given.
fn similar_names(okafor: Text = "Bisi Okafor") -> (Team, Text) {
  team = Team(["Ada", "Bisi", "Zainab"])
  team.caterer.send(Server.people.invite(okafor, "okafor@example.com", :server))
  (copy team, team.party(plan("Wedding", 6), ["Ada"]))
}

fn expect_spaces_ignored(tab: BrowserTab, field: Str, results: Str) {
  searches: List<(Text, List<Text>)> = [
    ("Zainab ", ["Zainab"]),
    (" Zainab", ["Zainab"]),
    ("Zainab\u{a0}", ["Zainab"]),
    ("Bisi ", ["Bisi", "Bisi Okafor"]),
    ("Bisi Okafor", ["Bisi Okafor"]),
    ("Bisi  Okafor", ["Bisi Okafor"]),
    ("  bisi   oka ", ["Bisi Okafor"]),
  ]

  for (typed, found) in searches {
    tab.type(css(field), typed)
    expect tab.texts(css(results)) == found
  }

  tab.type(css(field), " ")
  expect tab.texts(css(results)).filter(it => it != "Ada" and it != "Caterer")
    == ["Bisi", "Bisi Okafor", "Zainab"]
}

test "every search for a person ignores spaces at either end, and how many part the words" {
  set_time_limit(2m)
  play(() => {
    (team, wedding) = similar_names(okafor: each("Bisi Okafor", "Bisi   Okafor "))
    ada = team.client("Ada").open_tab("/")
    ada.click("Send someone to Wedding")
    expect_spaces_ignored(ada, ".picker input", "[role=option] .name")

    office = team.caterer.open_tab("/parties/{wedding}")
    expect_spaces_ignored(office, ".booking input[role=combobox]", "[role=option]")
    for button in ["More for Ada", "Give to someone else"] { office.click(button) }
    expect_spaces_ignored(office, ".picker input", "[role=option] .name")

    expect_spaces_ignored(team.caterer.open_tab("/people"), "input[type=search]", ".person strong")

    move_clock(until_noon)
    on_the_day = team.caterer.open_tab("/parties/{wedding}")
    on_the_day.click("Call someone in")
    expect_spaces_ignored(on_the_day, "input[type=search]", ".call-in .name")
  })
}

test "a name with a space after it, and then Enter, books that person" {
  play(() => {
    (team, wedding) = similar_names()
    office = team.caterer.open_tab("/parties/{wedding}")
    office.type("Servers to book", "Bisi ")
    office.press("enter")
    office.click("Book")
    expect team.holders(wedding) == ["Ada", "Bisi"]
  })
}
