// Plays a month of random handovers on the real server, beside a plain model of the brief.
import random
import server/scenarios { move_clock }
import ./main { play }
import ./parties { plan }
import ./records
import ./team { Team }

const names: List<Text> = ["Ada", "Bisi", "Chidi"]

data Model {
  chain: List<Text> = [],  // everyone who has held today's place, in order
  offered_to: Text? = none,
  is_accepted: Bool = false,
  results: List<(Text, Bool)> = [],  // each sponsor, and whether their stand-in came, oldest first
  direct_handovers: Int = 0,
}

fn Model.holder(self) -> Text { @chain[@chain.size - 1] }

fn Model.last_three(self, name: Str) -> List<Bool> {
  var theirs = @results.filter(it => it.0 == name).map(it => it.1).reversed()
  theirs.truncate(3)
  theirs
}

fn Model.end_offer(edit self, is_taken: Bool) {
  if @offered_to.take() is some(name) and is_taken { @chain.push(name) }
  @is_accepted = false
}

type Step = offer | accept | approve | decline

// Returns whether the step is allowed. `name` is the stand-in.
fn Model.apply(edit self, step: Step, name: Text) -> Bool {
  match step {
    :offer if @offered_to is none and name != @holder() => @offered_to = name
    :accept if @offered_to == name and @last_three(@holder()) == [true, true, true] => {
      @direct_handovers += 1
      @end_offer(is_taken: true)
    }
    :accept if @offered_to == name => @is_accepted = true
    :approve if @is_accepted => @end_offer(is_taken: true)
    :decline if @offered_to == name => @end_offer(is_taken: false)
    else => return false
  }

  true
}

fn send(team: Team, party_id: Str, step: Step, name: Str) {
  match step {
    :offer => team.offer(party_id, name)
    :accept => _ = team.accept(party_id, name)
    :approve => team.approve(party_id)
    :decline => team.decline(party_id, name)
  }
}

test "holders and records agree with the model after every step" with scenarios {
  set_time_limit(5m)
  play(() => {
    var dice = random.new(each(1, 2, 3)), model = Model {}
    team = Team(["Ada", "Bisi", "Chidi"])
    for day in 1..=25 {
      model.chain = [names[dice.below(3)]]
      party_id = team.party(plan("Day {day}", day), [model.holder()])
      for _ in 0..14 {
        (step, anyone) = (Step.all[dice.below(7) / 2], names[dice.below(3)])
        name = if dice.below(4) == 0 { anyone } else { model.offered_to else anyone }
        expect model.apply(step, name) != (send(team, party_id, step, name) fails _)
        expect team.holders(party_id) == [model.holder()]
      }

      move_clock(24h)
      came = dice.below(5) > 0
      team.mark(party_id, if came { :came } else { :no_show })
      model.end_offer(is_taken: false)
      if model.chain.size > 1 {
        model.results.push((model.chain[model.chain.size - 2], came))
      }

      for name in names {
        expect team.client(name).send(Server.records.get(none)).standing.last_three
          == model.last_three(name)
      }
    }

    // Otherwise the month was too quiet to have tested trust.
    expect model.direct_handovers > 0
  })
}
