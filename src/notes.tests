// "A word for them and the caterer", which Ada writes as she offers her place at a wedding.
import test_tabs { css }
import server/scenarios { move_clock }
import ./contacts { rename }
import ./main { play }
import ./parties { plan }
import ./team { Team }
import ./wedding { wedding_for }

with scenarios, test_tabs

const until_four = "She can only stay until 4pm"
const back_gate = "Use the back gate"

// The notes on the roster, and on Ada's, Bisi's and Chidi's pages.
fn notes_shown(team: Team, wedding: Str) -> List<List<Text>> {
  tabs = [team.caterer.open_tab("/parties/{wedding}")]
    + ["Ada", "Bisi", "Chidi"].map(name => team.client(name).open_tab("/"))
  shown = tabs.map(tab => tab.texts(css("q")))
  for tab in tabs { tab.close() }
  shown
}

// Ada is trusted, and it's then 10am on Friday.
fn offered_to_bisi() -> (Team, Text) {
  team = Team(["Ada", "Bisi", "Chidi", "Dayo"])
  _ = team.build_record("Ada", "Bisi", [:came, :came, :came])
  wedding = team.party(plan("Wedding", 6), ["Ada"])
  team.offer(wedding, "Bisi", note: until_four)
  (team, wedding)
}

fn offered_on_to_chidi() -> (Team, Text) {
  (team, wedding) = offered_to_bisi()
  _ = team.accept(wedding, "Bisi")
  team.offer(wedding, "Chidi", note: back_gate)
  (team, wedding)
}

test "a trusted server's note reaches the caterer, and stays with the stand-in" {
  play(() => {
    (team, wedding) = offered_to_bisi()
    expect notes_shown(team, wedding) == [[until_four], [], [until_four], []]
    expect team.accept(wedding, "Bisi") == :handed_over
    expect notes_shown(team, wedding) == [[until_four], [], [until_four], []]
    team.call_off(wedding)
    expect notes_shown(team, wedding) == [[until_four], [], [until_four], []]
  })
}

test "a note is shown for just as long as its stand-in holds the place" {
  play(() => {
    (team, wedding) = offered_on_to_chidi()
    expect notes_shown(team, wedding) == [[until_four, back_gate], [], [until_four], [back_gate]]
    team.client("Chidi").open_tab("/").click("Accept Wedding")
    expect notes_shown(team, wedding) == [[until_four, back_gate], [], [until_four], [back_gate]]
    team.approve(wedding)
    expect notes_shown(team, wedding) == [[back_gate], [], [], [back_gate]]
    team.give_to(wedding, "Dayo")
    expect notes_shown(team, wedding) == [[], [], [], []]
    expect team.client("Dayo").open_tab("/").count(css("q")) == 0
  })
}

test "a stand-in who came instead keeps their note, and taking that back restores the other" {
  play(() => {
    (team, wedding) = offered_on_to_chidi()
    _ = team.accept(wedding, "Chidi")
    move_clock(26h)
    team.came_instead(wedding, of: "Bisi")
    expect notes_shown(team, wedding) == [[back_gate], [], [], [back_gate]]
    team.take_back(wedding, "Chidi")
    expect notes_shown(team, wedding) == [[until_four, back_gate], [], [until_four], [back_gate]]
  })
}

test "a note is plain text under its writer's present name, and a blank one isn't shown" {
  play(() => {
    ((team, wedding), note) = (wedding_for(["Ada", "Efe"]), "<b>Ask for Ṣadé</b>")
    team.offer(wedding, "Dayo", of: "Efe", note: "   ")
    team.pass(wedding, "Bisi", note: note)
    rename(team.caterer, "Ada", "Ada Obi")
    for tab in [team.caterer.open_tab("/parties/{wedding}"), team.client("Bisi").open_tab("/")] {
      expect tab.texts(css(".handover-note")) == ["Ada Obi wrote: {note}"]
      expect tab.count(css("q b")) == 0
    }

    dayo = team.client("Dayo").open_tab("/")
    expect dayo.is_visible("Efe asks you to stand in.") and dayo.count(css(".handover-note")) == 0
  })
}
