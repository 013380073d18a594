// What every page says of Ada's handover to Bisi, in each state that it can be in.
import test_tabs { BrowserTab }
import server/scenarios { move_clock }
import ./late_steps { until_noon }
import ./main { play }
import ./parties { plan }
import ./team { Team }

with scenarios, test_tabs

// Each thing that a page can say, and the words by which it's known.
table Saying | to_others: Str            | to_stand_in: Str {
  unanswered | "hasn't answered"         | "asks you to stand in"
  waiting    | "waiting for approval"    | "until the caterer approves"
  on_hold    | "on hold"                 | "on hold"
  lapsed     | "wasn't finished in time" | "wasn't finished in time"
}

table truth(is_time: Bool, is_off: Bool, is_accepted: Bool) -> Saying {
  true | _    | _     => :lapsed
  _    | true | _     => :on_hold
  _    | _    | false => :unanswered
  _    | _    | true  => :waiting
}

fn said_on(tab: BrowserTab) -> List<Saying> {
  screen = tab.screen()
  Saying.all.filter(it => screen.contains(it.to_others) or screen.contains(it.to_stand_in))
}

test "each page says what's true of a pending handover, and nothing else" {
  (is_time, is_off, is_accepted) = (each(false, true), each(false, true), each(false, true))
  play(() => {
    team = Team(["Ada", "Bisi"])
    wedding = team.party(plan("Wedding", 6), ["Ada"])
    team.offer(wedding, "Bisi")
    if is_accepted { _ = team.accept(wedding, "Bisi") }
    if is_off { team.call_off(wedding) }
    move_clock(if is_time { until_noon } else { until_noon - 1m })

    expected = truth(is_time, is_off, is_accepted)
    expect said_on(team.caterer.open_tab("/parties/{wedding}")) == [expected]
    for name in ["Ada", "Bisi"] {
      tab = team.client(name).open_tab("/")
      if is_off {
        expect said_on(tab).is_empty() and tab.is_visible("Called off. Nobody needs to come.")
      } else {
        expect said_on(tab) == [expected]
      }
    }
  })
}
