// Takes random steps with the list on the real server, beside a plain model of NOTES.md's rules
// about names. Unlike the proofs, this also shows that every name that's free can be had.
import random { Rng }
import server/scenarios { TestClient }
import ./account { address_of, joined_as, signed_in }
import ./contacts { rename }
import ./main { play }
import ./people { account_at }
import ./roles { Role }

// The spellings in each row are one name.
const spellings: List<List<Text>> = [
  ["Bisi", "BISI", " bisi "],
  ["Bisi Ade", "bisi   ade"],
  ["Bísí", "BÍSÍ"],
]

fn is_same_name(a: Text, b: Text) -> Bool { spellings.any(it => it.has(a) and it.has(b)) }

type Kind = ask_to_join | invite | admit | take_off | rename
data Step { kind: Kind, mailbox: Text, name: Text, role: Role }

type Position = waiting | server | caterer | left
data Entry { name: Text, position: Position, has_joined: Bool }

// Returns what the step makes of that person, or none if it's refused.
fn entry_after(everyone: Map<Text, Entry>, step: Step) -> Entry? {
  position: Position = if step.role is :server { :server } else { :caterer }
  entry = match (step.kind, everyone.get(step.mailbox)) {
    (:ask_to_join, none) => Entry { name: step.name, position: :waiting, has_joined: true }
    (:invite, none) => Entry { name: step.name, position, has_joined: false }
    (:invite, some(was))
      if not was.has_joined
        and was.position != :left
        and is_same_name(was.name, step.name) => Entry { ..was, position }
    (:admit, some(was)) => Entry { ..was, position }
    (:take_off, some(was)) => Entry { ..was, position: :left }
    (:rename, some(was)) => Entry { ..was, name: step.name }
    else => return none
  }

  is_taken = everyone.any((mailbox, other) => {
    mailbox != step.mailbox and other.position == :server and is_same_name(other.name, entry.name)
  })

  if entry.position == :server and is_taken { none } else { entry }
}

fn draw_step(everyone: Map<Text, Entry>, edit dice: Rng) -> Step {
  (mailbox, names) = ("person{dice.below(8)}", spellings.flat_map(it => it))
  kinds: List<Kind> = if everyone.has(mailbox) {
    [:invite, :admit, :take_off, :rename]
  } else {
    [:ask_to_join, :invite, :invite]
  }

  Step {
    kind: kinds[dice.below(kinds.size)],
    mailbox,
    name: names[dice.below(names.size)],
    role: if dice.below(4) == 0 { :caterer } else { :server },
  }
}

fn send(caterer: TestClient, step: Step) {
  Step { kind, mailbox, name, role } = step
  match kind {
    :ask_to_join => _ = joined_as(name, mailbox)
    :invite => caterer.send(Server.people.invite(name, address_of(mailbox), role))
    :admit => caterer.send(Server.people.admit(account_at(caterer, mailbox), role))
    :take_off => caterer.send(Server.people.take_off(account_at(caterer, mailbox)))
    :rename => rename(caterer, mailbox, name)
  }
}

table position_of(status: people.Status) -> Position {
  :waiting            => :waiting
  :invited or :listed => :server
  :caterer            => :caterer
  :left               => :left
}

test "the list takes just the names that the model does, and ends up the same" with scenarios {
  set_time_limit(5m)
  var dice = random.new(each(1..=4))
  play(() => {
    caterer = signed_in("caterer")
    var everyone = Map<Text, Entry>()
    for _ in 0..150 {
      step = draw_step(everyone, edit dice)
      if entry_after(everyone, step) is some(entry) {
        send(caterer, step)
        everyone[step.mailbox] = entry
      } else {
        expect send(caterer, step) fails e and e.kind is :invalid
      }

      accounts = caterer.send(Server.people.list()).filter(it => not it.is_me).map(it => it.account)
      expect accounts
          .map(it => (it.email, it.name, position_of(it.status)))
          .sorted_by(it => it.0[..])
        == everyone
          .map((mailbox, it) => (address_of(mailbox), it.name, it.position))
          .sorted_by(it => it.0[..])
    }
  })
}
