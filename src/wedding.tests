// The wedding that most scenes are about, on Saturday 6 March from 12pm to 6pm.
import ./parties { plan }
import ./team { Team }

// From the start of a scene until the wedding's reporting time.
pub const until_noon = 122h

pub const called_off = "The caterer called the party off."
pub const back_on = "The party is back on."

// Ada, Bisi, Chidi, Dayo and Efe are on the list, and nobody is trusted.
pub fn wedding_for(booked: [Str]) -> (Team, Text) {
  team = Team(["Ada", "Bisi", "Chidi", "Dayo", "Efe"])
  (copy team, team.party(plan("Wedding", 6), booked))
}

// Ada passes her place at the wedding to Chidi, who has no number, and he offers it to Bisi.
pub fn wedding_with_numbers(team: Team) -> Text {
  team.set_phone("Ada", "0803 111 2222")
  team.set_phone("Bisi", "0805 333 4444")
  team.set_phone("Dayo", "0807 555 6666")
  wedding = team.party(plan("Wedding", 6), ["Ada"])
  team.pass(wedding, "Chidi")
  team.offer(wedding, "Bisi")
  wedding
}
