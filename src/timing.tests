// Helpers for requests that arrive together, or late.
import tasks
import test_tabs { BrowserTab }
import server/scenarios { Call, wait }

// Sends these at once, and returns each one's status. The scene is run many times, with their
// tasks in different orders.
pub fn race_statuses(racing: [Call]) -> List<Int> {
  simulate(only: [], () => tasks.map_index(racing.size, i => racing[i].send().status()))
}

// The same, returning whether each went through.
pub fn race(racing: [Call]) -> List<Bool> { race_statuses(racing).map(it => it == 200) }

// Presses a button, whose request only reaches the server after `meanwhile`.
pub fn hold_up(tab: BrowserTab, button: Str, meanwhile: fn()) {
  tab.set_network(:late_request(5s))
  tab.click(button)
  meanwhile()
  tab.set_network(:ok)
  wait(7s)
}
