// A tap that the network holds up while other people change things, and change them back.
import test_tabs { BrowserTab }
import server/scenarios { wait }
import ./desk
import ./main { play }
import ./parties { plan, seen_party }
import ./people { invited }
import ./put_back { ada_and_efe, back_on, called_off, history_of }
import ./team { Team }

with scenarios

fn hold_up(tab: BrowserTab, button: Str, meanwhile: fn()) {
  tab.set_network(:late_request(5s))
  tab.click(button)
  meanwhile()
  tab.set_network(:ok)
  wait(7s)
}

const changed =
  "That didn't go through, because this has changed since you saw it. Please check it and try again."

test "a yes that's held up while the party is moved and moved back is refused" with test_tabs {
  play(() => {
    (team, is_trusted) = (Team(["Ada", "Bisi"]), each(true, false))
    if is_trusted { _ = team.build_record("Ada", "Bisi", [:came, :came, :came]) }
    wedding = team.party(plan("Wedding", 6), ["Ada"])
    team.offer(wedding, "Bisi")
    bisi = team.client("Bisi").open_tab("/")
    hold_up(bisi, "Accept Wedding", () => {
      for day in [7, 6] { team.replan(wedding, plan("Wedding", day)) }
    })

    expect team.holders(wedding) == ["Ada"]
      and team.place(wedding).value.offer?.is_accepted == false
    expect team.caterer.send(Server.desk.get()).requests.is_empty() and bisi.is_visible(changed)

    bisi.click("Accept Wedding")
    if not is_trusted { team.approve(wedding) }
    expect team.roster(wedding) == ["Bisi sent by Ada: unmarked"]
  })
}

// A second caterer's screen, at the question that this button asks.
fn kemi_asked(wedding: Str, button: Str) -> BrowserTab {
  tab = invited("Kemi", :caterer).0.open_tab("/parties/{wedding}")
  tab.click(button)
  tab
}

test "a late call-off doesn't undo putting the party back on" with test_tabs {
  play(() => {
    (team, wedding) = ada_and_efe()
    kemi = kemi_asked(wedding, "Call off")
    hold_up(kemi, "Call it off", () => {
      team.call_off(wedding)
      team.put_back(wedding)
    })

    expect history_of(team, wedding)[2..] == [called_off, back_on] and kemi.is_visible(changed)
    for button in ["Call off", "Call it off"] { kemi.click(button) }
    expect seen_party(team.caterer, wedding).value.stage == :called_off
  })
}

test "putting a party back on late doesn't undo a later call-off" with test_tabs {
  play(() => {
    (team, wedding) = ada_and_efe()
    team.call_off(wedding)
    kemi = kemi_asked(wedding, "Put back on")
    hold_up(kemi, "Put it back on", () => {
      team.put_back(wedding)
      team.call_off(wedding)
    })

    expect history_of(team, wedding)[2..] == [called_off, back_on, called_off]
    expect kemi.is_visible(changed) and kemi.is_visible("This party was called off.")
  })
}

test "a late call-off of a party that's off by then does nothing" with test_tabs {
  play(() => {
    (team, wedding) = ada_and_efe()
    kemi = kemi_asked(wedding, "Call off")
    hold_up(kemi, "Call it off", () => team.call_off(wedding))
    expect history_of(team, wedding)[2..] == [called_off]
    expect kemi.is_visible("This party was called off.") and not kemi.is_visible(changed)
  })
}
