// Checks plots with choices against the rules as a player was told them.
import ./events { Event, every_item, item_count }
import ./family
import ./packing { facts_of, made_up_facts }
import ./plot { Plot, plot_with }
import ./trip { Trip }

fn replay(trip: Trip, until: Int) -> Trip {
  var so_far = Trip.new(trip.things)
  for event in trip.events[..until] { expect so_far.offer(event) }
  so_far
}

// The problem that the event has just shown us.
fn problem_shown(event: Event, trip: Trip) -> Problem? {
  match event {
    :scene(:pitching) => :tent
    :scene(:gull_arrives) => :gull
    :scene(:wind_rises) => :wind
    :scene(:suppertime) => :supper
    :scene(:darkness) => :dark
    :scene(:rain_on_tent) => :drip
    :scene(:shivering) => :cold
    :scene(:stranded) => :rock
    :solved(:be_raft, raft) if trip.things[raft].creature != :yes => :paddling
    else => none
  }
}

fn should_list(so_far: Trip, problem: Problem) -> List<Item> {
  every_item().filter(item => {
    is_creature = so_far.things[item].creature == :yes
    so_far.fate(item) == :at_hand and match problem {
      :supper => not is_creature
      :drip => not is_creature and so_far.tent != :up(item)
      :paddling => not is_creature and not so_far.events.has(:solved(:be_raft, item))
      else => true
    }
  })
}

// Whether the event is the first thing that comes of the problem's winning.
fn is_defeat(event: Event, problem: Problem) -> Bool {
  match problem {
    :tent => event is :scene(:tent_stays_flat)
    :gull => event is :lost(:gull_ate, _) | :scene(:gull_stays)
    :wind => event is :lost(:snapped, _) | :scene(:tent_blows_away)
    :supper => event is :scene(:no_supper)
    :dark => event is :scene(:stumble)
    :drip => event is :scene(:soaked_in_tent)
    :cold => event is :scene(:stays_cold)
    :rock => event is :scene(:long_night)
    :paddling => event is :scene(:drifted_ashore)
  }
}

// Goes through a plot, and keeps count of the events and the stops that have been accounted for.
type Checker { plot: Plot, made: List<Choice>, at: Int = 0, asked: Int = 0 }

fn Checker.so_far(self) -> Trip { replay(@plot.trip, @at) }

fn Checker.next_event(edit self) -> Event {
  @at += 1
  @plot.trip.events[@at - 1]
}

fn Checker.expect_question(edit self, question: Question) -> Choice {
  expect @plot.stops.get(@asked) == plot.Stop { question, after: @at }
  @asked += 1
  @made[@asked - 1]
}

// The listed things that would solve the problem, each with a way in which it would.
fn Checker.solutions(self, problem: Problem) -> List<(Job, Item)> {
  so_far = @so_far()
  should_list(so_far, problem).flat_map(item => {
    problem.jobs().filter(job => job.suits(so_far.things[item])).map(job => (job, item))
  })
}

// Returns whether the thing solved the problem.
fn Checker.check_try(edit self, problem: Problem, item: Item, way: Job?) -> Bool {
  thing = @plot.trip.things[item]
  ways = problem.jobs().filter(job => way is none or job == way)
  if ways.any(job => job.suits(thing)) {
    is_pulled = @so_far().tent == :up(item) and problem != :wind
    if is_pulled { expect @next_event() == :appeared(:pulled_from_tent, item) }
    expect @next_event() is :solved(job, by) and by == item and ways.has(job)
    return true
  }

  expect @next_event() is :flopped(job, tried) | :doubted(job, tried)
    and tried == item
    and ways.has(job)
  if way == :be_raft and thing.floats == :no and thing.creature != :yes {
    expect @next_event() == :lost(:launched, item)
  }

  false
}

// The game solves the problem if it can. It has a false start only if we haven't had one.
fn Checker.check_settling(edit self, problem: Problem, may_flop: Bool) {
  can_solve = not @solutions(problem).is_empty()
  var event = @next_event()
  if may_flop and event is :flopped(_, _) { event = @next_event() }
  if may_flop and event is :lost(:launched, _) { event = @next_event() }
  if event is :missed(_, _) | :appeared(:pulled_from_tent, _) { event = @next_event() }
  expect if can_solve { event is :solved(_, _) } else { is_defeat(event, problem) }
}

fn Checker.check_problem(edit self, problem: Problem) {
  var tried = List<Item>()
  while tried.size < 2 {
    listed = should_list(@so_far(), problem).filter(item => not tried.has(item))
    if listed.is_empty() and tried.is_empty() { return @check_settling(problem, may_flop: true) }
    if listed.is_empty() { break }
    choice = @expect_question(:what_to_try(problem, listed))
    if choice == :up_to_game { return @check_settling(problem, may_flop: tried.is_empty()) }
    :try_out(item, way) = choice else break
    if @check_try(problem, item, way) { return }
    tried.push(item)
  }

  solutions = @solutions(problem)
  if not solutions.is_empty() {
    expect @next_event() is :overlooked(job, item) and solutions.has((job, item))
  }

  var event = @next_event()
  if solutions.is_empty() and event is :missed(_, _) { event = @next_event() }
  expect is_defeat(event, problem)
}

fn Checker.check_tide(edit self) {
  so_far = @so_far()
  in_camp = every_item().filter(item => so_far.fate(item) is :at_hand | :broken)
  objects = in_camp.filter(item => so_far.things[item].creature != :yes)
  listed = objects.filter(
    item => so_far.things[item] is not Facts { big: :yes, heavy: :yes, floats: :no | :unsure, .. }
  )

  limit = max(min(2, min(objects.size - 1, listed.size)), 0)
  choice = if limit == 0 { Choice.nothing } else { @expect_question(:what_to_save(limit, listed)) }
  var carried = List<Item>()
  loop {
    match @next_event() {
      :appeared(:carried, item) | :pieces_saved(item) => carried.push(item)
      :scene(:on_the_rock) => break
      else => {}
    }
  }

  match choice {
    :up_to_game => expect carried.size == limit
    :save(items) => expect carried == items
    else => expect carried.is_empty()
  }

  on_rock = @so_far()
  for item in every_item() {
    is_saved = carried.has(item) or so_far.things[item].creature == :yes
    expect (on_rock.fate(item) is :at_hand | :broken) == is_saved
  }
}

// Returns the questions that were asked.
fn check_choices(things: [Facts; item_count], seed: u32) -> List<Question> {
  made = family.random_choices(things, seed)
  plotted = plot_with(things, seed, made)
  var checker = Checker { plot: plotted, made }
  while checker.at < plotted.trip.events.size {
    if checker.next_event() == :scene(:tide_comes_in) { checker.check_tide() }

    // Solving one problem can pose the next.
    while problem_shown(plotted.trip.events[checker.at - 1], plotted.trip) is some(problem) {
      checker.check_problem(problem)
    }
  }

  expect checker.asked == plotted.stops.size
  plotted.stops.map(stop => stop.question)
}

test "we're asked just when we should be, and what we pick is what happens" (
  things: [Facts; item_count],
  seed: u32,
) {
  _ = check_choices(things, seed)
}

test "every question is asked on the made-up trips, and goes as we choose" {
  var asked = List<Question>()
  for seed in 0..1500 { asked += check_choices(made_up_facts(seed), u32(seed)) }
  for problem in Problem.all {
    expect asked.any(question => question is :what_to_try(which, _) and which == problem)
  }

  for limit in 1..=2 {
    expect asked.any(question => question is :what_to_save(most, _) and most == limit)
  }
}

test "a choice changes nothing that comes before its question" (
  things: [Facts; item_count],
  seed: u32,
) {
  made = family.random_choices(things, seed)
  whole = plot_with(things, seed, made)
  for count, stop in whole.stops {
    partial = plot_with(things, seed, made[..count])
    expect partial.stops[..count + 1] == whole.stops[..count + 1]
    expect partial.trip.events[..stop.after] == whole.trip.events[..stop.after]
  }
}

test "a failed try is told of the way that came nearest to working" {
  [ladder, bucket, _, _, _, _] = facts_of(["ladder", "bucket", "pen", "sock", "key", "leaf"])
  expect Problem.wind.likeliest_job(ladder) == :weigh_tent
  expect Problem.wind.likeliest_job(Facts { heavy: :no, long: :yes }) == :tie_tent
  expect Problem.wind.likeliest_job(Facts { heavy: :no, long: :yes, creature: :yes }) == :weigh_tent
  expect Problem.tent.likeliest_job(Facts { long: :no }) == :drape_tent
  expect Problem.tent.likeliest_job(bucket) == :prop_tent
}

test "the tide's question lists pieces, and offers no more things than it lists" {
  things = facts_of(["egg", "piano", "fridge", "bike", "scooter", "plate"])
  var has_saved_pieces = false
  for seed in 0..100 {
    expect check_choices(things, u32(seed)).has(:what_to_save(1, [5]))
      or check_choices(things, u32(seed)).has(:what_to_save(2, [0, 5]))
    trip = plot_with(things, u32(seed), family.random_choices(things, u32(seed))).trip
    has_saved_pieces = has_saved_pieces or trip.events.has(:pieces_saved(5))
  }

  expect has_saved_pieces
}

test "there's no question at the tide if we may take nothing" {
  things = facts_of(
    each(
      ["dog", "cat", "horse", "Dad", "frog", "spoon"],
      ["car", "piano", "fridge", "bike", "scooter", "bus"],
    )
  )

  expect not check_choices(things, 1).any(question => question is :what_to_save(_, _))
}
