// Takes every kind of step at random on the real server, beside a plain model of NOTES.md. The
// proofs say what can't happen, and this also shows that whatever is allowed goes through.
import calls { Edit, Seen }
import random { Rng }
import server/scenarios { move_clock }
import ./account { signed_in }
import ./attendance { Turnout }
import ./bookings
import ./handovers
import ./late_steps
import ./main { play }
import ./news { News }
import ./parties { Plan, plan, seen_party }
import ./party { Naira }
import ./people { account_of }
import ./place { Mark }
import ./places
import ./shown { PlaceView }
import ./team { Team }

const names: List<Text> = ["Ada", "Bisi", "Chidi", "Dayo", "Efe"]

// Who has to take each kind of step, and how often it's tried.
type Actor = caterer | holder | stand_in

table Kind     | actor: Actor | weight: Int {
  add_party    | :caterer     | 2
  move_party   | :caterer     | 3
  edit_party   | :caterer     | 1
  call_off     | :caterer     | 2
  put_back     | :caterer     | 2
  book         | :caterer     | 5
  take_off     | :caterer     | 1
  admit        | :caterer     | 3
  mark         | :caterer     | 3
  give_to      | :caterer     | 2
  remove       | :caterer     | 1
  offer        | :holder      | 12
  withdraw     | :holder      | 2
  accept       | :stand_in    | 12
  decline      | :stand_in    | 2
  approve      | :caterer     | 12
  refuse       | :caterer     | 2
  came_instead | :caterer     | 6
  call_in      | :caterer     | 1
  take_back    | :caterer     | 4
  mark_rest    | :caterer     | 1
}

// Times are in hours since March began. `party` and `place` are positions in the model's lists.
data Step { kind: Kind, by: Text, party: Int, place: Int, name: Text, slot: Slot, mark: Mark? }
data Slot { from: Int, until: Int, pay: Naira = 0, is_called_off: Bool = false }

data Job {
  party: Int,
  holder: Text,
  sponsor: Text? = none,
  stand_in: Text? = none,
  is_accepted: Bool = false,
  mark: Mark? = none,
  is_late: Bool = false,
}

// ## The model

data Model {
  now: Int,
  listed: Set<Text>,
  slots: List<Slot>,
  jobs: List<Job>,
  replaced: Map<(Int, Text), Job> = Map(),  // by the party, and whoever came instead
}

fn Slot.is_move_from(self, was: Slot) -> Bool { (@from, @until) != (was.from, was.until) }

fn Model.is_to_come(self, party: Int) -> Bool {
  not @slots[party].is_called_off and @slots[party].from > @now
}

fn Model.has_begun(self, party: Int) -> Bool {
  not @slots[party].is_called_off and @slots[party].from <= @now
}

fn Model.share_an_hour(self, party: Int, other: Int) -> Bool {
  (a, b) = (@slots[party], @slots[other])
  not (a.is_called_off or b.is_called_off) and max(a.from, b.from) < min(a.until, b.until)
}

fn Model.jobs_during(self, name: Str, party: Int) -> Int {
  @jobs.count(it => it.holder == name and @share_an_hour(it.party, party))
}

fn Model.is_free(self, name: Str, party: Int) -> Bool {
  @listed.has(name) and @jobs_during(name, party) == 0
}

fn Model.last_three(self, name: Str) -> List<Bool> {
  marked = @jobs.filter(it => it.sponsor == name and it.mark is not none)
  latest_first = marked.map(it => (-@slots[it.party].from, it.mark == :came)).sorted()
  latest_first[..min(3, marked.size)].map(it => it.1)
}

fn Model.actor(self, kind: Kind, place: Int) -> Text? {
  match kind.actor {
    :caterer => "caterer"
    :holder => @jobs[place].holder
    :stand_in => @jobs[place].stand_in
  }
}

// Returns none if the step isn't allowed.
fn Model.after(self, step: Step) -> Model? {
  Step { kind, by, party, place, name, slot, mark } = step
  if by != @actor(kind, place) { return none }

  var next = copy self
  match kind {
    :add_party if slot.from > @now => next.slots.push(slot)
    :move_party if slot.from > @now and @is_to_come(party) => {
      next.slots[party] = slot
      for edit job in next.jobs {
        if job.party == party and slot.is_move_from(@slots[party]) { job.is_accepted = false }
      }
    }
    :edit_party if @is_to_come(party) => next.slots[party] = slot
    :call_off if @jobs.all(it => it.party != party or it.mark is none) =>
      next.slots[party].is_called_off = true
    :put_back if not @slots[party].is_called_off => {}
    :put_back if @slots[party].from > @now => {
      next.slots[party].is_called_off = false
      for edit job in next.jobs {
        if job.party != party { continue }
        if not @listed.has(job.holder) { return none }
        job.is_accepted = false
        if not @listed.has(job.stand_in else "") { job.stand_in = none }
      }
    }
    :book if @is_to_come(party) and @is_free(name, party) =>
      next.jobs.push(Job { party, holder: name })
    :take_off if @jobs.all(it => it.holder != name or not @is_to_come(it.party)) => {
      _ = next.listed.swap_remove(name)
      for edit job in next.jobs {
        if job.stand_in == name and @is_to_come(job.party) { job = job.unoffered() }
      }
    }
    :admit => _ = next.listed.add(name)
    :mark if @has_begun(party) and not @jobs[place].is_late => next.jobs[place].mark = mark
    :came_instead | :call_in | :take_back | :mark_rest => next = try @after_late(step)
    :remove if @slots[party].from > @now => _ = next.jobs.remove(place)
    _ if @is_to_come(party) => next.jobs[place] = try @job_after(step)
    else => return none
  }

  if next.jobs.any(it => next.jobs_during(it.holder, it.party) > 1) { none } else { next }
}

fn Model.after_late(self, step: Step) -> Model? {
  Step { kind, party, place, name, .. } = step
  if not @has_begun(party) { return none }

  var next = copy self
  job = @jobs[place]
  stand_in = job.stand_in else ""
  match kind {
    :came_instead if job.is_accepted and job.mark is none and @is_free(stand_in, party) => {
      next.replaced[(party, stand_in)] = job
      next.jobs[place] = Job {
        party,
        holder: stand_in,
        sponsor: job.holder,
        mark: :came,
        is_late: true,
      }
    }
    :call_in if @is_free(name, party) =>
      next.jobs.push(Job { party, holder: name, mark: :came, is_late: true })
    :take_back if job.is_late => match next.replaced.swap_remove((party, job.holder)) {
      some(earlier) if @is_free(earlier.holder, party) => next.jobs[place] = earlier
      some(_) => return none
      none => _ = next.jobs.remove(place)
    }
    :mark_rest => {
      for edit other in next.jobs {
        if other.party == party and other.mark is none and not other.is_accepted {
          other.mark = :came
        }
      }
    }
    else => return none
  }

  next
}

fn Model.job_after(self, step: Step) -> Job? {
  (job, name, party) = (@jobs[step.place], step.name, step.party)
  stand_in = job.stand_in else ""
  passed = Job { party, holder: stand_in, sponsor: job.holder }
  has_promised = @jobs.any(it => {
    it.stand_in == stand_in
      and it.is_accepted
      and @is_to_come(it.party)
      and @share_an_hour(it.party, party)
  })

  match step.kind {
    :give_to if job.is_accepted and name == stand_in => none
    :give_to if @is_free(name, party) => Job { party, holder: name }
    :offer if job.stand_in is none and @is_free(name, party) => Job { ..job, stand_in: name }
    :withdraw | :decline | :refuse if job.stand_in is not none => job.unoffered()
    :accept if job.is_accepted => job
    :accept if @is_free(stand_in, party) and not has_promised => if @last_three(job.holder)
        == [true, true, true] {
      passed
    } else {
      Job { ..job, is_accepted: true }
    }
    :approve if job.is_accepted and @is_free(stand_in, party) => passed
    else => none
  }
}

fn Job.unoffered(self) -> Job { Job { ..self, stand_in: none, is_accepted: false } }

// How many lines of news someone gets from editing a party, or putting it back on.
fn Model.lines_for(self, name: Str, step: Step) -> Int {
  jobs = @jobs.filter(it => it.party == step.party)
  is_due_or_asked = jobs.any(it => it.holder == name or it.stand_in == name)
  if step.kind is :put_back {
    if not @slots[step.party].is_called_off { return 0 }
  } else if not step.slot.is_move_from(@slots[step.party]) {
    return if is_due_or_asked and step.slot != @slots[step.party] { 1 } else { 0 }
  }

  changed_offers = jobs.filter(it => it.is_accepted or not @listed.has(it.stand_in else it.holder))
  changed_offers.count(it => it.holder == name or it.stand_in == name)
    + if is_due_or_asked or jobs.any(it => it.sponsor == name) { 1 } else { 0 }
}

// Why a holder can't count on their stand-in, and the words by which their news says so.
table Setback | words: Str {
  withdrawn   | "withdrew"
  declined    | "declined"
  refused     | "refused"
  overtaken   | "changed the booking"
  left        | "no longer on the list"
  not_free    | "no longer free"
}

// What a step that's allowed does to this job's offer, if that's a setback.
fn Model.setback(self, job: Job, step: Step) -> Setback? {
  stand_in = try job.stand_in
  is_chosen = job == @jobs[step.place]
  is_put_back = job.party == step.party and @slots[job.party].is_called_off
  match step.kind {
    :withdraw if is_chosen => :withdrawn
    :decline if is_chosen => :declined
    :refuse if is_chosen => :refused
    :give_to | :remove if is_chosen => :overtaken
    :take_off if stand_in == step.name and @is_to_come(job.party) => :left
    :put_back if is_put_back and not @listed.has(stand_in) => :left
    else => none
  }
}

// The places of this holder's whose stand-in has a yes waiting, and another place at that time.
fn Model.blocked_jobs(self, name: Str) -> List<Job> {
  @jobs.filter(it => {
    it.holder == name
      and it.is_accepted
      and @is_to_come(it.party)
      and @jobs_during(it.stand_in else "", it.party) > 0
  })
}

fn Model.setbacks_for(self, name: Str, step: Step, next: Model) -> List<Setback> {
  newly_blocked = next.blocked_jobs(name).filter(it => not @blocked_jobs(name).has(it))
  @jobs.filter(it => it.holder == name or it.stand_in == name).filter_map(it => @setback(it, step))
    + newly_blocked.map(_ => Setback.not_free)
}

// A yes is usually settled within the hour, so few would lapse if the clock never jumped.
fn Model.hours_until_a_lapse(self) -> Int? {
  waiting = @jobs.filter(it => it.is_accepted and @is_to_come(it.party))
  waiting.map(it => @slots[it.party].from - @now).min()
}

// Few steps are allowed by chance, so this often draws again.
fn Model.next_step(self, edit dice: Rng) -> Step {
  for _ in 0..20 * dice.below(3) {
    step = @draw_step(edit dice)
    if @after(step) is some(next) and next != self { return step }
  }

  @draw_step(edit dice)
}

// Most steps are taken by the right person, and are about one of the latest parties or places.
fn Model.draw_step(self, edit dice: Rng) -> Step {
  kinds = Kind.all.flat_map(it => List.filled(it.weight, it))
  kind = kinds[dice.below(kinds.size)]
  place = @draw_place(kind, edit dice)
  (anyone, from) = ((names + ["caterer"])[dice.below(names.size + 1)], @now + dice.below(9))
  is_about_party =
    kind is (:call_off | :book) or (kind is (:move_party | :edit_party) and dice.below(2) == 0)
  off = List.filled_by(@slots.size, i => i).filter(i => @slots[i].is_called_off)
  party = if kind is :put_back and not off.is_empty() and dice.below(4) > 0 {
    off[off.size - 1 - dice.below(min(3, off.size))]
  } else if is_about_party {
    @slots.size - 1 - dice.below(3)
  } else {
    @jobs[place].party
  }

  until = from + if dice.below(20) == 0 { 24 } else { 1 + dice.below(3) }
  hours = if kind is :edit_party { @slots[party] } else { Slot { from, until } }
  Step {
    kind,
    by: if dice.below(8) == 0 { anyone } else { @actor(kind, place) else anyone },
    party,
    place,
    name: names[dice.below(names.size)],
    slot: Slot { ..hours, pay: dice.below(2) },
    mark: [none, some(Mark.no_show), some(Mark.came), some(Mark.came)][dice.below(4)],
  }
}

fn Model.draw_place(self, kind: Kind, edit dice: Rng) -> Int {
  if kind is :came_instead and dice.below(4) > 0 {
    if @jobs.find_last_where(it => it.is_accepted and @has_begun(it.party)) is some(place) {
      return place
    }
  }

  is_on_the_day = kind is (:mark | :came_instead | :call_in | :take_back | :mark_rest)
  @jobs.size - 1 - dice.below(if is_on_the_day { @jobs.size } else { min(5, @jobs.size) })
}

// ## The server

data Real { team: Team, party_ids: List<Text> }

fn Real.job_of(self, place: PlaceView) -> Job {
  Job {
    party: @party_ids.find(place.party.id) else never,
    holder: place.holder.name,
    sponsor: place.sponsor?.name,
    stand_in: place.offer?.stand_in.name,
    is_accepted: place.offer?.is_accepted == true,
    mark: place.mark,
    is_late: place.late_step is not none,
  }
}

fn Real.places_at(self, party: Int) -> List<PlaceView> {
  @team.caterer.send(Server.parties.get(@party_ids[party])).places
}

fn Real.seen(self, job: Job) -> Seen<PlaceView> {
  Seen.of(@places_at(job.party).first_where(it => it.holder.name == job.holder) else never)
}

fn Slot.plan(self) -> Plan {
  Plan { ..plan("Party", 1 + @from / 24, from: @from % 24, until: @until % 24), pay: @pay }
}

fn Real.send(edit self, step: Step, job: Job) {
  (caterer, party_id, id) = (@team.caterer, @party_ids[step.party], @team.id(step.name))
  user = if step.by == "caterer" { copy caterer } else { @team.client(step.by) }
  match step.kind {
    :add_party => @party_ids.push(user.send(Server.parties.add(step.slot.plan())))
    :move_party | :edit_party => {
      saved = caterer.send(Server.parties.plan_of(party_id))
      _ = user.send(Server.parties.update(party_id, Edit.of(saved, step.slot.plan())))
    }
    :call_off => user.send(Server.parties.call_off(seen_party(caterer, party_id)))
    :put_back => user.send(Server.parties.put_back(seen_party(caterer, party_id)))
    :book => user.send(Server.bookings.book(party_id, [id]))
    :take_off => user.send(Server.people.take_off(account_of(caterer, step.name)))
    :admit => {
      account = account_of(caterer, step.name)
      user.send(Server.people.admit(account, :server))
      if account.value.status is :left { @team.servers[step.name] = (signed_in(step.name), id) }
    }
    :mark => user.send(Server.attendance.set_mark(@seen(job), step.mark))
    :give_to => user.send(Server.bookings.give_to(@seen(job), id))
    :remove => user.send(Server.bookings.remove(@seen(job)))
    :offer => user.send(Server.handovers.offer(@seen(job), id, ""))
    :withdraw => user.send(Server.handovers.withdraw(@seen(job)))
    :accept => _ = user.send(Server.handovers.accept(@seen(job)))
    :decline => user.send(Server.handovers.decline(@seen(job)))
    :approve => user.send(Server.handovers.approve(@seen(job)))
    :refuse => user.send(Server.handovers.refuse(@seen(job)))
    :came_instead => user.send(Server.late_steps.came_instead(@seen(job)))
    :call_in => user.send(Server.late_steps.call_in(party_id, id))
    :take_back => user.send(Server.late_steps.take_back(@seen(job)))
    :mark_rest =>
      _ = user.send(Server.attendance.mark_rest(party_id, @places_at(step.party).map(it => it.id)))
  }
}

fn Real.news(self, name: Str) -> List<News> { @team.client(name).send(Server.places.mine()).news }

// Takes a step that's allowed, and compares the setbacks that each server is told of. If it edits a
// party or puts it back, this also compares who hears of that.
fn Real.take_step(edit self, model: Model, step: Step, next: Model) {
  readers = names.filter(it => model.listed.has(it) and next.listed.has(it))
  earlier = Map.of(readers, name => (name, @news(name).map(it => it.id)))
  @send(step, model.jobs[step.place])
  for name, ids in earlier {
    lines = @news(name).filter(it => not ids.has(it.id))
    told = lines.flat_map(line => Setback.all.filter(it => line.text.contains(it.words)))
    expect told.sorted_by(it => Int(it))
      == model.setbacks_for(name, step, next).sorted_by(it => Int(it))
    if step.kind is (:move_party | :edit_party | :put_back) {
      expect lines.size == model.lines_for(name, step) + told.count(it => it == :not_free)
    }
  }
}

fn Real.expect_same(self, places: [PlaceView], jobs: [Job]) {
  expect places.map(it => @job_of(it)).sorted_by(it => (it.party, it.holder[..]))
    == jobs.sorted_by(it => (it.party, it.holder[..]))
}

// Compares the step's party as the caterer sees it, and one server's first screen.
fn Real.expect_agreement(self, model: Model, party: Int, name: Str) {
  @expect_same(@places_at(party), model.jobs.filter(it => it.party == party))
  if model.is_to_come(party) {
    free = @team.caterer.send(Server.places.candidates(@party_ids[party]))
    expect free.map(it => it.person.name) == names.filter(it => model.is_free(it, party))
  }

  if model.has_begun(party) {
    free = @team.caterer.send(Server.late_steps.reserves(@party_ids[party]))
    expect free.map(it => it.candidate.person.name) == names.filter(it => model.is_free(it, party))
  }

  marks = model.jobs.filter(it => it.holder == name).filter_map(it => it.mark)
  expect @team.turnout(name)
    == Turnout { came: marks.count(it => it == :came), missed: marks.count(it => it == :no_show) }
  if not model.listed.has(name) { return }
  mine = @team.client(name).send(Server.places.mine())
  current = model.jobs.filter(it => model.slots[it.party].until > model.now)
  due_at = current.filter(it => it.holder == name).map(it => it.party)
  offered = current.filter(
    it => it.stand_in == name and not (model.has_begun(it.party) and due_at.has(it.party))
  )
  sent = current.filter(it => it.sponsor == name and not offered.has(it))
  @expect_same(mine.held, current.filter(it => it.holder == name))
  @expect_same(mine.offered, offered.map(it => Job { ..it, sponsor: none, mark: none }))
  @expect_same(mine.passed_on, sent.map(it => it.unoffered()))
  expect mine.standing.last_three == model.last_three(name)
}

test "the server allows just what the model does, and ends up the same" with scenarios {
  set_time_limit(5m)
  var dice = random.new(each(1..=6))
  play(() => {
    // Ada begins as a trusted sponsor.
    team = Team(["Ada", "Bisi", "Chidi", "Dayo", "Efe"])
    var real = Real { party_ids: team.build_record("Ada", "Bisi", [:came, :came, :came]), team }
    var model = Model {
      now: 4 * 24 + 10,
      listed: Set.of(names),
      slots: List.filled_by(3, day => Slot { from: 24 * day + 12, until: 24 * day + 18 }),
      jobs: List.filled_by(3, party => Job { party, holder: "Bisi", sponsor: "Ada", mark: :came }),
    }

    var saved = Set<Kind>()
    for turn in 1..=500 {
      step = model.next_step(edit dice)
      if model.after(step) is some(next) {
        real.take_step(model, step, next)
        if next != model { _ = saved.add(step.kind) }
        model = next
      } else {
        expect real.send(step, model.jobs[step.place]) fails e
          and e.kind is (:invalid | :forbidden | :not_found | :signed_out)
      }

      real.expect_agreement(model, step.party, step.name)
      if turn % 15 == 0 {
        hours = if turn % 30 == 0 { model.hours_until_a_lapse() else 1 } else { 1 }
        move_clock(1h * hours)
        model.now += hours
      }
    }

    // Otherwise the run was too quiet to have tested them.
    expect Kind.all.filter(it => not saved.has(it)) == []
  })
}
