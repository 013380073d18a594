import server/scenarios { move_clock }
import ./main { play }
import ./parties { plan }
import ./team { Team }

with scenarios

test "the holder stays responsible until the stand-in has accepted and the caterer has approved" {
  play(() => {
    team = Team(["Ada", "Bisi"])
    wedding = team.party(plan("Wedding", 6), ["Ada"])
    team.offer(wedding, "Bisi")
    expect team.approve(wedding) fails e and e.message == "Bisi hasn't accepted yet."
    expect team.accept(wedding, "Bisi") == :awaiting_approval
    expect team.holders(wedding) == ["Ada"]
    team.approve(wedding)
    expect team.holders(wedding) == ["Bisi"] and team.place(wedding).value.sponsor?.name == "Ada"
  })
}

test "three stand-ins who came earn the right to hand over directly, and one no-show loses it" {
  play(() => {
    team = Team(["Ada", "Bisi"])
    _ = team.build_record("Ada", "Bisi", [:no_show, :came, :came, :came])
    (wedding, naming) =
      (team.party(plan("Wedding", 6), ["Ada"]), team.party(plan("Naming", 13), ["Ada"]))
    team.offer(wedding, "Bisi")
    expect team.holders(wedding) == ["Ada"]
    expect team.accept(wedding, "Bisi") == :handed_over and team.holders(wedding) == ["Bisi"]

    // Ada is still trusted when she makes this offer, but no longer when it's accepted.
    team.offer(naming, "Bisi")
    move_clock(48h)
    team.mark(wedding, :no_show)
    expect team.accept(naming, "Bisi") == :awaiting_approval
  })
}

test "a stand-in who isn't marked doesn't count, and a waiting handover goes on waiting" {
  play(() => {
    team = Team(["Ada", "Bisi"])
    earlier = team.build_record("Ada", "Bisi", [:came, :came, :came])
    team.mark(earlier[2], none)
    wedding = team.party(plan("Wedding", 6), ["Ada"])
    team.offer(wedding, "Bisi")
    expect team.accept(wedding, "Bisi") == :awaiting_approval
    team.mark(earlier[2], :came)
    expect team.accept(wedding, "Bisi") == :awaiting_approval and team.holders(wedding) == ["Ada"]
  })
}

test "trust doesn't travel with a place, or come from turning up yourself" {
  play(() => {
    team = Team(["Ada", "Bisi", "Chidi"])
    _ = team.build_record("Ada", "Bisi", [:came, :came, :came])
    wedding = team.party(plan("Wedding", 6), ["Ada"])
    team.pass(wedding, "Bisi")
    team.offer(wedding, "Chidi")
    expect team.accept(wedding, "Chidi") == :awaiting_approval
  })
}
