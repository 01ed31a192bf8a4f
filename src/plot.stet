// Plots a trip. This code only proposes events, and the Trip decides which of them can happen.
//
// A story's number seeds one stream of random draws, so the order of the draws fixes what each
// number tells. Adding, dropping or moving one changes stories that families remember, even if its
// result isn't used. `candidates` and `find_solution` both draw. The last tests in story.tests pin
// the stories.
import random
import ./choices { Choice, Problem, Question }
import ./consequences {
  all_earned, carried_count, changes_only, gains_nothing, is_carrying, is_earned, is_for_tent,
  is_left_in_camp, is_ours, is_pitch, is_raft, leaves_no_more, may_give_up, may_move_on,
  nothing_would_do, overlooks_nothing,
}
import ./events { Event, Item, Loss, Scene, item_count }
import ./facts { Facts }
import ./fairness
import ./jobs { Job, is_up_to }
import ./trip { Trip }

part plot_camp, plot_picks, plot_tide

// The trip in which the game decides everything. The same things and seed always give the same one.
pub fn plot(things: [Facts; item_count], seed: u32) -> Trip {
  // The plot is judged by the facts that it was given.
  claim result.things == things

  // We give up on a job only if nothing at hand would do it, the tide and the tent keep to their
  // rules, and no rescue comes for free.
  claim all_earned(result) and overlooks_nothing(result.events)

  plot_with(things, seed, []).trip
}

// A question, and how many of the trip's events come before it.
pub data Stop { question: Question, after: Size }

pub data Plot { trip: Trip, stops: List<Stop> }

// The choices answer the stops in order, and any stops that are left over are up to the game. A
// choice isn't looked at before its stop, so adding one changes nothing that comes earlier.
pub fn plot_with(things: [Facts; item_count], seed: u32, choices: [Choice]) -> Plot {
  claim result.trip.things == things
  claim all_earned(result.trip)

  // Only the family can let a problem win while something would do.
  claim overlooks_nothing(result.trip.events) or has_a_say(choices)

  var plotter = Plotter { trip: Trip.new(things), rng: random.new(seed), choices: copy choices }
  plotter.camp()
  plotter.tide()
  plotter.wait_on_rock()
  plotter.escape()
  Plot { trip: plotter.trip, stops: plotter.stops }
}

spec fn has_a_say(choices: [Choice]) -> Bool {
  any choice in choices { choice != :up_to_game }
}

type Plotter {
  trip: Trip,
  rng: random.Rng,
  choices: List<Choice>,
  stops: List<Stop> = [],
  raft: Item? = none,      // What we're sitting on, once we've put to sea.
  has_fled: Bool = false,  // Whether we've run from the tide, which we do only once.
}
  claim all_earned(@trip)
  claim overlooks_nothing(@trip.events) or has_a_say(@choices)
  claim if @raft is some(item) { is_raft(@trip.events, item) }
  claim @has_fled
    or (carried_count(@trip.events) == 0 and not @trip.events.has(:scene(:tide_comes_in)))

// Whether the tent is in a state for the job to come up.
spec fn Plotter.may_face(self, job: Job) -> Bool {
  if is_pitch(job) {
    @trip.tent is :flat | :fallen and not @has_fled
  } else {
    not is_for_tent(job) or @trip.tent != :gone
  }
}

spec fn Plotter.latest_choice(self) -> Choice { @choices.get(@stops.size - 1) else :up_to_game }

// Every event goes through here, so each caller has to show that its event is earned.
fn Plotter.offer(edit self, event: Event) -> Bool {
  proved require is_earned(@trip.things, @trip.events, event)
  proved require @has_fled or not (is_carrying(event) or event == :scene(:tide_comes_in))
  proved require event is not :overlooked(_, _) or has_a_say(@choices)
  claim result == fairness.is_fair(old @trip.things, old @trip.events, event)
  claim @trip.events == if result { old @trip.events + [event] } else { old @trip.events }
  claim @trip.things == old @trip.things
  claim @trip.tent != :gone
    or old @trip.tent == :gone
    or event is :scene(:tent_blows_away | :tide_takes_camp)
  claim event is :recovered(_, _) or gains_nothing(old @trip.events, @trip.events)
  claim event is :recovered(_, _) or leaves_no_more(old @trip.events, @trip.events)
  claim carried_count(@trip.events)
    == carried_count(old @trip.events) + if result and is_carrying(event) { 1 } else { 0 }

  @trip.offer(event)
}

fn Plotter.scene(edit self, scene: Scene) {
  proved require is_earned(@trip.things, @trip.events, :scene(scene))
  proved require @has_fled or scene != :tide_comes_in

  _ = @offer(:scene(scene))
}

fn Plotter.ask(edit self, question: Question) -> Choice {
  claim result == :up_to_game or has_a_say(@choices)
  claim @stops.size == old @stops.size + 1 and result == @latest_choice()

  choice = @choices.get(@stops.size) else :up_to_game
  if not question.allows(choice) { panic("a choice is one that its question allows") }
  @stops.push(Stop { question, after: @trip.events.size })
  choice
}

// Every thing but the raft, with those that have had the least to do first, and the tent's pole
// last.
fn Plotter.candidates(edit self) -> List<Item> {
  claim every item in 0..item_count { item == @raft or result.has(item) }
  claim every at in 0..result.size {
    if result[at] == @trip.pole() {
      every later in at..result.size { result[later] == @trip.pole() }
    }
  }

  var items = events.every_item().filter(item => item != @raft)
  @rng.shuffle(edit items)
  items.sorted_by(item => (item == @trip.pole(), @parts_played(item)))
}

fn Plotter.parts_played(self, item: Item) -> Int {
  @trip.events.count(event => event.item() == item and event is not :appeared(_, _))
}

// The game's own way with a problem, which often has a false start. Returns what solved it, or none
// if nothing at hand can.
fn Plotter.settle(edit self, problem: Problem, may_flop: Bool) -> (Job, Item)? {
  proved require every job in problem.jobs() { @may_face(job) }
  claim @trip.tent != :gone or old @trip.tent == :gone
  claim if result is some((job, item)) {
    problem.jobs().has(job) and @trip.events.has(:solved(job, item))
  }

  claim if result is none {
    every job in problem.jobs() { nothing_would_do(@trip.things, @trip.events, job) }
  }

  claim if result is none { @trip.tent == old @trip.tent or problem == :rock }
  claim if result is some((_, item)) and problem == :tent { @trip.tent == :up(item) }

  jobs = problem.jobs()

  // Pulling out the pole to catch the drips would only make us wetter. One search would find
  // that out, but each search draws, so the numbered stories depend on there being two.
  if problem == :drip and @find_solution(jobs) is some((_, item)) and item == @trip.pole() {
    return none
  }

  solution = @find_solution(jobs)
  if may_flop and (solution is none or @rng.chance(0.4)) { @flop(jobs) }
  (job, item) = solution else {
    @regret(jobs)
    return none
  }

  @employ(job, item)
  (job, item)
}

fn Plotter.find_solution(edit self, jobs: [Job]) -> (Job, Item)? {
  claim if result is some((job, _)) { jobs.has(job) }
  claim if result is none {
    every job in jobs { nothing_would_do(@trip.things, @trip.events, job) }
  }

  claim if jobs.has(:catch_drips) and result is some((_, item)) and item == @trip.pole() {
    nothing_would_do(@trip.things, @trip.events, :catch_drips)
  }

  items = @candidates()
  for at, item in items {
    invariant every tried in items[..at] {
      every job in jobs {
        not fairness.is_fair(@trip.things, @trip.events, :solved(job, tried))
      }
    }

    suited = jobs.filter(job => @trip.allows(:solved(job, item)))
    if @rng.choice(suited) is some(job) { return (job, item) }
  }

  none
}

// The pole can weigh the tent down from where it is, but any other job costs us the tent.
fn Plotter.employ(edit self, job: Job, item: Item) {
  proved require @may_face(job)

  if job != :weigh_tent { @pull_from_tent(item) }
  if not @offer(:solved(job, item)) { panic("the thing was at hand and suited the job") }
}

fn Plotter.pull_from_tent(edit self, item: Item) {
  if item == @trip.pole() { _ = @offer(:appeared(:pulled_from_tent, item)) }
}

// Tries something that's no good for any of the jobs. No thing flops twice.
fn Plotter.flop(edit self, jobs: [Job]) {
  proved require every job in jobs { @may_face(job) }
  claim gains_nothing(old @trip.events, @trip.events) and @trip.tent == old @trip.tent

  job = @rng.choice(jobs) else return
  for item in @candidates() {
    has_flopped = @trip.events.any(event => event is :flopped(_, _) and event.item() == item)
    is_useful = jobs.any(other => other.suits(@trip.things[item]))
    if item == @trip.pole() or has_flopped or is_useful { continue }
    if not @offer(:flopped(job, item)) { continue }

    // A raft that doesn't float is a costly mistake.
    if job == :be_raft { _ = @lose(:launched, item) }
    return
  }
}

// Remembers a thing that would have done one of the jobs, if it weren't gone.
fn Plotter.regret(edit self, jobs: [Job]) {
  proved require every job in jobs { @may_face(job) }
  claim gains_nothing(old @trip.events, @trip.events) and @trip.tent == old @trip.tent

  for item in @candidates() {
    for job in jobs {
      if @offer(:missed(job, item)) { return }
    }
  }
}

// Returns whether the loss could befall the thing. If that was the pole, the tent goes too.
fn Plotter.lose(edit self, loss: Loss, item: Item) -> Bool {
  proved require is_earned(@trip.things, @trip.events, :lost(loss, item))
  claim gains_nothing(old @trip.events, @trip.events)
  claim leaves_no_more(old @trip.events, @trip.events)
  claim changes_only(old @trip.events, @trip.events, item)
  claim result == fairness.is_fair(old @trip.things, old @trip.events, :lost(loss, item))
  claim if result {
    fairness.fate_after(@trip.events, item) == loss.fate
  } else {
    @trip.events == old @trip.events
  }

  claim @trip.things == old @trip.things
  claim @trip.tent == if result and old @trip.tent == :up(item) { :fallen } else { old @trip.tent }

  if not @offer(:lost(loss, item)) { return false }
  if item == @trip.pole() { @scene(:tent_falls) }
  true
}
