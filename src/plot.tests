import ./packing { facts_of, made_up_facts }

const seeds = 200

fn made_up_trips() -> List<Trip> {
  List.filled_by(600, seed => plot(made_up_facts(seed), u32(seed)))
}

fn follows(trip: Trip, first: Event, second: Event) -> Bool {
  trip.events.find(first) is some(at) and trip.events.get(at + 1) == second
}

test "if the only food is the tent pole, supper costs us the tent" {
  things = facts_of(["baguette", "brick", "bell", "spoon", "sock", "key"])
  for seed in 0..seeds {
    trip = plot(things, u32(seed))
    expect trip.events.has(:solved(:prop_tent, 0))
    expect follows(trip, :appeared(:pulled_from_tent, 0), :solved(:be_supper, 0))
  }
}

test "if the gull gets the only food, we go hungry and remember it" {
  things = facts_of(["sausage", "brick", "pen", "spoon", "sock", "key"])
  trips = List.filled_by(seeds, seed => plot(things, u32(seed)))
  expect trips.any(trip => trip.has_scene(:gull_arrives))
  for trip in trips {
    has_gull = trip.has_scene(:gull_arrives)
    expect trip.events.has(:lost(:gull_ate, 0)) == has_gull
    expect follows(trip, :missed(:be_supper, 0), :scene(:no_supper)) == has_gull
  }
}

// Each of these scenes says that nothing could do any of its jobs.
fn jobs_given_up(scene: Scene) -> List<Job> {
  match scene {
    :tent_stays_flat => [:prop_tent, :drape_tent]
    :gull_stays => [:scare_gull]
    :tent_blows_away => [:weigh_tent, :tie_tent]
    :no_supper => [:be_supper]
    :stumble => [:light_way]
    :stays_cold => [:keep_warm]
    :long_night => [:be_raft, :call_help, :signal_help]
    else => []
  }
}

test "we give up only if nothing at hand would do" (things: [Facts; item_count], seed: u32) {
  var replay = Trip.new(things)
  for event in plot(things, seed).events {
    expect replay.offer(event)
    :scene(scene) = event else continue
    for job in jobs_given_up(scene) {
      for item in 0..item_count { expect not replay.allows(:solved(job, item)) }
    }
  }
}

test "the tent is up only while its pole is in it" (things: [Facts; item_count], seed: u32) {
  trip = plot(things, seed)
  var pole: Item? = none
  for at, event in trip.events {
    match event {
      :solved(:prop_tent | :drape_tent, item) => pole = item
      :scene(:tent_falls | :tent_blows_away) | :appeared(:pulled_from_tent, _) => pole = none
      :scene(:rain_on_tent | :soaked_in_tent) => expect pole is not none
      :scene(:soaked_in_the_open) => expect pole is none
      :lost(_, item) if item == pole => expect trip.events.get(at + 1) == :scene(:tent_falls)
      :solved(:weigh_tent, _) | :scene(_) => {}
      else => expect event.item() != pole
    }
  }
}

test "a trombone may hold up the tent, summon help or sink" {
  things = facts_of(["trombone", "sausage", "sock", "bucket", "brick", "pencil"])
  trips = List.filled_by(seeds, seed => plot(things, u32(seed)))
  expect trips.all(trip => trip.events.has(:solved(:prop_tent, 0)))
  expect trips.any(trip => follows(trip, :solved(:call_help, 0), :scene(:lifeboat)))
  expect trips.any(trip => trip.events.has(:lost(:sank, 0)))

  // Nothing else that we packed can get us off the rock.
  for trip in trips.filter(trip => trip.events.has(:lost(:sank, 0))) {
    expect trip.has_scene(:long_night)
  }
}

test "a raft isn't its own paddle" {
  things = facts_of(["surfboard", "sausage", "sock", "ball", "brick", "pencil"])
  trips = List.filled_by(seeds, seed => plot(things, u32(seed)))
  expect trips.any(trip => trip.has_scene(:drifted_ashore))
  expect not trips.any(trip => trip.has_scene(:paddled_ashore))
}

// Returns how many things were carried to the rock, whole or in pieces.
fn check_tide(trip: Trip) -> Int {
  endings = [Scene.lifeboat, :paddled_ashore, :ridden_ashore, :drifted_ashore, :long_night]
  expect endings.count(ending => trip.has_scene(ending)) == 1

  var replay = Trip.new(trip.things), in_camp = List<Item>()
  var saved = List<Item>(), saved_in_pieces = List<Item>()
  for event in trip.events {
    expect replay.offer(event)
    match event {
      :scene(:tide_comes_in) => {
        in_camp = events.every_item().filter(item => replay.fate(item) is :at_hand | :broken)
      }
      :appeared(:carried | :climbed | :swam, item) => saved.push(item)
      :pieces_saved(item) => saved_in_pieces.push(item)
      :scene(:on_the_rock) => for item in 0..item_count {
        expect (replay.fate(item) == :at_hand) == saved.has(item)
        expect (replay.fate(item) == :broken) == saved_in_pieces.has(item)
      }
      else => {}
    }
  }

  expect trip.has_scene(:on_the_rock)
  objects = in_camp.filter(item => trip.things[item].creature != :yes)
  expect in_camp.all(item => objects.has(item) or saved.has(item))

  // We save as many as the rules allow: two at most, never the last, and none that's too bulky.
  bulky = objects.filter(
    item => trip.things[item] is Facts { big: :yes, heavy: :yes, floats: :no | :unsure, .. }
  )
  carried = (saved + saved_in_pieces).filter(item => objects.has(item))
  expect not carried.any(item => bulky.has(item))
  expect carried.size == min(2, min(max(objects.size - 1, 0), objects.size - bulky.size))
  carried.size
}

test "the tide deals with every thing, and the trip has one ending" (
  things: [Facts; item_count],
  seed: u32,
) {
  _ = check_tide(plot(things, seed))
}

test "we save two things from the tide, or fewer if we must" {
  expect Set.of(made_up_trips().map(trip => check_tide(trip))) == Set.of([0, 1, 2])
}

test "the sea gets the only thing that isn't a creature" {
  things = facts_of(["dog", "cat", "horse", "Dad", "frog", "spoon"])
  for seed in 0..seeds { expect plot(things, u32(seed)).events.has(:lost(:sank, 5)) }
}

test "any of the things may be saved from the tide, and any may be left" {
  things = facts_of(["spoon", "fork", "knife", "key", "coin", "crown"])
  trips = List.filled_by(seeds, seed => plot(things, u32(seed)))
  for item in events.every_item() {
    expect seeds / 5 < trips.count(trip => trip.events.has(:appeared(:carried, item))) < seeds / 2
  }
}
