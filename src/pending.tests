// What every page says of Ada's handover to Bisi, in each state that it can be in.
import test_tabs { BrowserTab, css }
import server/scenarios { move_clock }
import ./main { play }
import ./parties { plan }
import ./team { Team }
import ./wedding { until_noon }

with scenarios, test_tabs

// Each thing that a page can say, and the words by which it's known.
table Saying | to_others: Str            | to_stand_in: Str {
  unanswered | "hasn't answered"         | "asks you to stand in"
  waiting    | "waiting for approval"    | "until the caterer approves"
  not_free   | "is no longer free"       | "You're no longer free"
  on_hold    | "on hold"                 | "on hold"
  lapsed     | "wasn't finished in time" | "wasn't finished in time"
}

table truth(is_time: Bool, is_off: Bool, is_accepted: Bool, is_busy: Bool) -> Saying {
  true | _    | _     | _     => :lapsed
  _    | true | _     | _     => :on_hold
  _    | _    | false | _     => :unanswered
  _    | _    | true  | false => :waiting
  _    | _    | true  | true  => :not_free
}

// The news is left out, since it says what was true then.
fn said_on(tab: BrowserTab) -> List<Saying> {
  screen = tab.texts(css(".groups")).join(" ")
  Saying.all.filter(it => screen.contains(it.to_others) or screen.contains(it.to_stand_in))
}

test "each page says what's true of a pending handover, and nothing else" {
  (is_time, is_off, is_accepted) = (each(false, true), each(false, true), each(false, true))
  is_busy = each(false, true)
  play(() => {
    team = Team(["Ada", "Bisi"])
    wedding = team.party(plan("Wedding", 6), ["Ada"])
    team.offer(wedding, "Bisi")
    if is_accepted { _ = team.accept(wedding, "Bisi") }
    if is_busy {
      _ = team.party(plan("Naming", 6, from: 17, until: 21), ["Bisi"])
    }

    if is_off { team.call_off(wedding) }
    move_clock(if is_time { until_noon } else { until_noon - 1m })

    expected = truth(is_time, is_off, is_accepted, is_busy)
    expect said_on(team.caterer.open_tab("/")) == [expected].filter(it => it == :not_free)
    expect said_on(team.caterer.open_tab("/parties/{wedding}")) == [expected]
    for name in ["Ada", "Bisi"] {
      tab = team.client(name).open_tab("/")
      if is_off {
        expect said_on(tab).is_empty() and tab.is_visible("Called off. Nobody needs to come.")
      } else {
        expect said_on(tab) == [expected]
      }
    }
  })
}
