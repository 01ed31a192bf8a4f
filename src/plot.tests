import ./family
import ./packing { facts_of, made_up_facts }

const seeds = 200

// The trips of stories 0 to 199, with these familiar things.
fn numbered_trips(words: [Str; item_count]) -> List<Trip> {
  things = facts_of(words)
  List.filled_by(seeds, seed => plot(things, u32(seed)))
}

fn made_up_trips() -> List<Trip> {
  List.filled_by(600, seed => plot(made_up_facts(seed), u32(seed)))
}

// The same things again, with a family that chooses at random.
fn chosen_trips() -> List<Trip> {
  List.filled_by(600, seed => {
    things = made_up_facts(seed)
    plot_with(things, u32(seed), family.random_choices(things, u32(seed))).trip
  })
}

fn follows(trip: Trip, first: Event, second: Event) -> Bool {
  trip.events.find(first) is some(at) and trip.events.get(at + 1) == second
}

test "if the only food is the tent pole, supper costs us the tent" {
  for trip in numbered_trips(["baguette", "brick", "bell", "spoon", "sock", "key"]) {
    expect trip.events.has(:solved(:prop_tent, 0))
    expect follows(trip, :appeared(:pulled_from_tent, 0), :solved(:be_supper, 0))
  }
}

test "if the gull gets the only food, we go hungry and remember it" {
  trips = numbered_trips(["sausage", "brick", "pen", "spoon", "sock", "key"])
  expect trips.any(trip => trip.has_scene(:gull_arrives))
  for trip in trips {
    has_gull = trip.has_scene(:gull_arrives)
    expect trip.events.has(:lost(:gull_ate, 0)) == has_gull
    expect follows(trip, :missed(:be_supper, 0), :scene(:no_supper)) == has_gull
  }
}

// Each of these events says that nothing could do any of its jobs.
fn jobs_given_up(event: Event) -> List<Job> {
  match event {
    :scene(:tent_stays_flat) => [:prop_tent, :drape_tent]
    :scene(:gull_stays) | :lost(:gull_ate, _) => [:scare_gull]
    :scene(:tent_blows_away) | :lost(:snapped, _) => [:weigh_tent, :tie_tent]
    :scene(:no_supper) => [:be_supper]
    :scene(:stumble) | :lost(:sat_on, _) => [:light_way]
    :scene(:soaked_in_tent) => [:catch_drips]
    :scene(:stays_cold) => [:keep_warm]
    :scene(:long_night) => [:be_raft, :call_help, :signal_help]
    :scene(:drifted_ashore) => [:paddle]
    else => []
  }
}

// The last thing to have held the tent up, which is the pole for as long as the tent stands.
fn last_pole(trip: Trip) -> Item? {
  trip.events.last_where(event => event is :solved(:prop_tent | :drape_tent, _))?.item()
}

// Whether a thing at hand suits the job. The pole can't also catch drips, or the raft paddle.
fn could_do(trip: Trip, job: Job) -> Bool {
  events.every_item().any(item => {
    is_raft = trip.events.has(:solved(:be_raft, item))
    is_busy = (job == :catch_drips and item == last_pole(trip)) or (job == :paddle and is_raft)
    trip.allows(:solved(job, item)) and not is_busy
  })
}

fn has_fate(trip: Trip, fate: events.Fate) -> Bool {
  events.every_item().any(item => trip.fate(item) == fate)
}

// Returns the jobs that were left undone. With choices, only gluing and hooking are up to the game.
fn check_giving_up(trip: Trip, has_choices: Bool = false) -> List<Job> {
  var replay = Trip.new(trip.things), undone = List<Job>()
  for event in trip.events {
    var jobs = if has_choices { List<Job>() } else { jobs_given_up(event) }

    // No scene marks these two, so we've given up if the story moves on. We hook one thing at most.
    if event is :scene(scene) {
      has_hooked = replay.events.any(earlier => earlier is :recovered(:hooked, _))
      if scene != :tent_falls and has_fate(replay, :broken) { jobs.push(:glue) }
      if scene == :stranded and has_fate(replay, :adrift) and not has_hooked { jobs.push(:hook) }
    }

    expect jobs.filter(job => could_do(replay, job)).is_empty()
    expect replay.offer(event)
    undone += jobs
  }

  undone
}

test "we give up only if nothing at hand would do" (things: [Facts; item_count], seed: u32) {
  _ = check_giving_up(plot(things, seed))
}

test "every job is sometimes done, and sometimes rightly given up" {
  trips = made_up_trips()
  undone = trips.flat_map(trip => check_giving_up(trip))
  for job in Job.all {
    expect undone.has(job)
    expect trips.any(trip => trip.events.any(event => event is :solved(done, _) and done == job))
  }
}

test "whatever we choose, the game still glues, hooks and puts a fallen tent up again" {
  for trip in chosen_trips() {
    _ = check_giving_up(trip, has_choices: true)

    // A tent that we left flat has never fallen.
    if trip.has_scene(:tent_stays_flat) {
      expect last_pole(trip) is none
    } else {
      _ = check_pitching(trip)
    }
  }
}

test "the tent's pole isn't pulled out to catch the drips" {
  trips = numbered_trips(["umbrella", "brick", "sausage", "spoon", "sock", "bell"])
  expect trips.any(trip => trip.has_scene(:soaked_in_tent))
  expect not trips.any(trip => trip.events.has(:solved(:catch_drips, 0)))
}

// Returns the scene that poses the problem, if the event solves one or gives it up.
fn problem_settled_by(event: Event) -> Scene? {
  match event {
    :solved(:prop_tent | :drape_tent, _) | :scene(:tent_stays_flat) => :pitching
    :solved(:scare_gull, _) | :scene(:gull_stays) => :gull_arrives
    :solved(:weigh_tent | :tie_tent, _) | :scene(:tent_blows_away) => :wind_rises
    :lost(:snapped, _) => :wind_rises
    :solved(:be_supper, _) | :scene(:no_supper) => :suppertime
    :solved(:light_way, _) | :scene(:stumble) => :darkness
    :solved(:catch_drips, _) | :scene(:soaked_in_tent) => :rain_on_tent
    :solved(:keep_warm, _) | :scene(:stays_cold) => :shivering
    :solved(:be_raft | :call_help | :signal_help, _) | :scene(:long_night) => :stranded
    else => none
  }
}

test "each problem is solved or given up before the next" {
  for trip in made_up_trips() + chosen_trips() {
    var open: Scene? = none, was_pitched = false
    for event in trip.events {
      if event is :scene(scene)
          and scene is :pitching | :gull_arrives | :wind_rises | :suppertime | :darkness
            | :rain_on_tent | :shivering | :stranded {
        expect replace(edit open, scene) is none
      }

      if problem_settled_by(event) is some(problem) {
        // The tent goes up again only between one problem and the next.
        is_again = problem == :pitching and replace(edit was_pitched, true)
        expect open.take() == if is_again { none } else { some(problem) }
      }
    }

    expect open is none
  }
}

test "how we get ashore, and what the sea gives back, follow from what we did" {
  for trip in made_up_trips() + chosen_trips() {
    has_summoned = trip.events.any(event => event is :solved(:call_help | :signal_help, _))
    has_sailed = trip.events.any(event => event is :solved(:be_raft, _))
    has_paddled = trip.events.any(event => event is :solved(:paddle, _))
    has_ridden = trip.events.any(
      event => event is :solved(:be_raft, raft) and trip.things[raft].creature == :yes
    )
    expect trip.has_scene(:lifeboat) == has_summoned
    expect trip.has_scene(:paddled_ashore) == has_paddled and (has_sailed or not has_paddled)
    expect trip.has_scene(:ridden_ashore) == has_ridden
    expect trip.has_scene(:drifted_ashore) == (has_sailed and not has_paddled and not has_ridden)
    for event in trip.events {
      match event {
        :solved(:paddle, item) => expect not trip.events.has(:solved(:be_raft, item))
        :recovered(:picked_up, _) => expect has_summoned
        :recovered(:washed_ashore, _) => expect has_sailed
        :recovered(:low_tide, _) => expect trip.has_scene(:long_night)
        else => {}
      }
    }
  }
}

fn check_tent(trip: Trip, has_choices: Bool = false) {
  var pole: Item? = none
  for at, event in trip.events {
    match event {
      :solved(:prop_tent | :drape_tent, item) => pole = item
      :scene(:tent_falls | :tent_blows_away | :tide_takes_camp) => pole = none
      :appeared(:pulled_from_tent, _) => pole = none
      :scene(:rain_on_tent | :soaked_in_tent) => expect pole is not none
      :scene(:soaked_in_the_open) => expect pole is none
      :lost(_, item) if item == pole => expect trip.events.get(at + 1) == :scene(:tent_falls)
      :solved(:weigh_tent, _) | :scene(_) => {}

      // The family may try the pole in vain, or pass it over, and it stays where it is.
      :flopped(_, _) | :doubted(_, _) | :overlooked(_, _) if has_choices => {}
      else => expect event.item() != pole
    }
  }
}

test "the tent is up only while its pole is in it" (things: [Facts; item_count], seed: u32) {
  check_tent(plot(things, seed))
}

test "the tent is up only while its pole is in it, on the made-up trips too" {
  for trip in made_up_trips() { check_tent(trip) }
  for trip in chosen_trips() { check_tent(trip, has_choices: true) }
}

// Whether the event starts one of the camp's troubles, or the tide.
fn moves_on(event: Event) -> Bool {
  event is :scene(
    :gull_arrives | :wind_rises | :suppertime | :darkness | :rain_on_tent | :soaked_in_the_open
      | :tide_comes_in
  )
}

// Returns how many times the tent went up.
fn check_pitching(trip: Trip) -> Int {
  var replay = Trip.new(trip.things), is_up = false, is_too_late = false, count = 0
  for at, event in trip.events {
    if moves_on(event) and not is_up and not is_too_late {
      expect not could_do(replay, :prop_tent) and not could_do(replay, :drape_tent)
    }

    match event {
      :solved(:prop_tent | :drape_tent, _) => {
        expect not is_up and not is_too_late

        // Nothing is left to do of the last trouble, or of the mending.
        expect moves_on(trip.events[at + 1])
        is_up = true
        count += 1
      }
      :scene(:tent_falls) | :appeared(:pulled_from_tent, _) => expect replace(edit is_up, false)
      :scene(:tent_blows_away | :tide_comes_in) => is_too_late = true
      else => {}
    }

    expect replay.offer(event)
  }

  count
}

test "a fallen tent goes up again if it can, until the wind takes it or the tide comes" (
  things: [Facts; item_count],
  seed: u32,
) {
  _ = check_pitching(plot(things, seed))
}

test "the tent may go up never, once or several times" {
  expect Set.of(made_up_trips().map(trip => check_pitching(trip))).has_all(Set.of([0, 1, 2, 3]))
}

// What happens after the event, as far as the next trouble or the tide.
fn sequel(trip: Trip, event: Event) -> List<Event>? {
  rest = trip.events[(try trip.events.find(event)) + 1..]
  copy rest[..rest.find_where(later => moves_on(later)) else rest.size]
}

test "the tent goes up again on a trombone that was mended or borrowed" {
  trips = numbered_trips(["trombone", "sausage", "bucket", "scissors", "pillow", "jam"])
  cause = each(Event.recovered(:glued, 0), :solved(:scare_gull, 0))
  sequels = trips.filter_map(trip => sequel(trip, cause))
  expect not sequels.is_empty() and sequels.all(events => events == [:solved(:prop_tent, 0)])
}

test "the broom takes the place of a broken umbrella, and keeps the rain off" {
  trips = numbered_trips(["umbrella", "broom", "key", "spoon", "pillow", "sock"])
  broken = trips.filter(trip => trip.events.has(:lost(:snapped, 0)))
  expect broken.any(trip => trip.has_scene(:rain_on_tent))
  for trip in broken {
    expect sequel(trip, :lost(:snapped, 0)) == [:scene(:tent_falls), :solved(:prop_tent, 1)]
    expect not trip.events.has(:recovered(:glued, 0)) and not trip.has_scene(:soaked_in_the_open)
  }

  expect trips.any(trip => trip.has_scene(:tent_blows_away))
  for trip in trips {
    at = trip.events.find(:scene(:tent_blows_away)) else continue
    expect not trip.events[at..].any(event => event is :solved(:prop_tent | :drape_tent, _))
  }
}

test "the tent stays down if its only pole is broken for good" {
  trips = numbered_trips(["trombone", "sausage", "spoon", "scissors", "pillow", "sock"])
  broken = trips.filter(trip => trip.events.has(:lost(:snapped, 0)))
  expect broken.any(trip => trip.has_scene(:soaked_in_the_open))
  for trip in broken {
    at = trip.events.find(:lost(:snapped, 0)) else panic("it broke")
    expect not trip.events[at..].any(
      event => event is :solved(:prop_tent, _) | :scene(:rain_on_tent)
    )
  }
}

test "an umbrella that's no longer the pole catches the drips" {
  trips = numbered_trips(["umbrella", "broom", "glue", "spoon", "pillow", "sock"])
  relieved =
    trips.filter(trip => trip.events.has(:recovered(:glued, 0)) and trip.has_scene(:rain_on_tent))

  expect not relieved.is_empty()
  for trip in relieved {
    expect follows(trip, :solved(:prop_tent, 1), :scene(:suppertime))
  }

  expect relieved.all(trip => trip.events.has(:solved(:catch_drips, 0)))
}

test "a trombone may hold up the tent, summon help or sink" {
  trips = numbered_trips(["trombone", "sausage", "sock", "bucket", "brick", "pencil"])
  expect trips.all(trip => trip.events.has(:solved(:prop_tent, 0)))
  expect trips.any(trip => follows(trip, :solved(:call_help, 0), :scene(:lifeboat)))
  expect trips.any(trip => trip.events.has(:lost(:sank, 0)))

  // Nothing else that we packed can get us off the rock.
  for trip in trips.filter(trip => trip.events.has(:lost(:sank, 0))) {
    expect trip.has_scene(:long_night)
  }
}

test "a raft isn't its own paddle" {
  trips = numbered_trips(["surfboard", "sausage", "sock", "ball", "brick", "pencil"])
  expect trips.any(trip => trip.has_scene(:drifted_ashore))
  expect not trips.any(trip => trip.has_scene(:paddled_ashore))
}

// Returns how many things were carried to the rock, whole or in pieces.
fn check_tide(trip: Trip) -> Int {
  endings = [Scene.lifeboat, :paddled_ashore, :ridden_ashore, :drifted_ashore, :long_night]
  expect endings.count(ending => trip.has_scene(ending)) == 1

  var replay = Trip.new(trip.things), in_camp = List<Item>()
  var saved = List<Item>(), saved_in_pieces = List<Item>()
  for event in trip.events {
    expect replay.offer(event)
    match event {
      :scene(:tide_comes_in) => {
        in_camp = events.every_item().filter(item => replay.fate(item) is :at_hand | :broken)
      }
      :appeared(:carried | :climbed | :swam, item) => saved.push(item)
      :pieces_saved(item) => saved_in_pieces.push(item)
      :scene(:on_the_rock) => for item in 0..item_count {
        expect (replay.fate(item) == :at_hand) == saved.has(item)
        expect (replay.fate(item) == :broken) == saved_in_pieces.has(item)
      }
      else => {}
    }
  }

  expect trip.has_scene(:on_the_rock)
  objects = in_camp.filter(item => trip.things[item].creature != :yes)
  expect in_camp.all(item => objects.has(item) or saved.has(item))

  // We save as many as the rules allow: two at most, never the last, and none that's too bulky.
  bulky = objects.filter(
    item => trip.things[item] is Facts { big: :yes, heavy: :yes, floats: :no | :unsure, .. }
  )
  carried = (saved + saved_in_pieces).filter(item => objects.has(item))
  expect not carried.any(item => bulky.has(item))
  expect carried.size == min(2, min(max(objects.size - 1, 0), objects.size - bulky.size))
  carried.size
}

test "the tide deals with every thing, and the trip has one ending" (
  things: [Facts; item_count],
  seed: u32,
) {
  _ = check_tide(plot(things, seed))
}

test "we save two things from the tide, or fewer if we must" {
  expect Set.of(made_up_trips().map(trip => check_tide(trip))) == Set.of([0, 1, 2])
}

test "the sea gets the only thing that isn't a creature" {
  for trip in numbered_trips(["dog", "cat", "horse", "Dad", "frog", "spoon"]) {
    expect trip.events.has(:lost(:sank, 5))
  }
}

test "any of the things may be saved from the tide, and any may be left" {
  trips = numbered_trips(["spoon", "fork", "knife", "key", "coin", "crown"])
  for item in events.every_item() {
    expect seeds / 5 < trips.count(trip => trip.events.has(:appeared(:carried, item))) < seeds / 2
  }
}
