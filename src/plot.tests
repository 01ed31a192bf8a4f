import ./packing { facts_of }

const seeds = 200

fn follows(trip: Trip, first: Event, second: Event) -> Bool {
  trip.events.find(first) is some(at) and trip.events.get(at + 1) == second
}

test "if the only food is the tent pole, supper costs us the tent" {
  things = facts_of(["baguette", "brick", "bell", "spoon", "sock", "key"])
  for seed in 0..seeds {
    trip = plot(things, u32(seed))
    expect trip.events.has(:solved(:prop_tent, 0))
    expect follows(trip, :appeared(:pulled_from_tent, 0), :solved(:be_supper, 0))
  }
}

test "if the gull gets the only food, we go hungry and remember it" {
  things = facts_of(["sausage", "brick", "pen", "spoon", "sock", "key"])
  trips = List.filled_by(seeds, seed => plot(things, u32(seed)))
  expect trips.any(trip => trip.has_scene(:gull_arrives))
  for trip in trips {
    has_gull = trip.has_scene(:gull_arrives)
    expect trip.events.has(:lost(:gull_ate, 0)) == has_gull
    expect follows(trip, :missed(:be_supper, 0), :scene(:no_supper)) == has_gull
  }
}

// Each of these scenes says that nothing could do any of its jobs.
fn jobs_given_up(scene: Scene) -> List<Job> {
  match scene {
    :tent_stays_flat => [:prop_tent, :drape_tent]
    :gull_stays => [:scare_gull]
    :tent_blows_away => [:weigh_tent, :tie_tent]
    :no_supper => [:be_supper]
    :stumble => [:light_way]
    :stays_cold => [:keep_warm]
    :long_night => [:be_raft, :call_help, :signal_help]
    else => []
  }
}

test "we give up only if nothing at hand would do" (things: [Facts; item_count], seed: u32) {
  var replay = Trip.new(things)
  for event in plot(things, seed).events {
    expect replay.offer(event)
    :scene(scene) = event else continue
    for job in jobs_given_up(scene) {
      for item in 0..item_count { expect not replay.allows(:solved(job, item)) }
    }
  }
}

test "the tent is up only while its pole is in it" (things: [Facts; item_count], seed: u32) {
  trip = plot(things, seed)
  var pole: Item? = none
  for at, event in trip.events {
    match event {
      :solved(:prop_tent | :drape_tent, item) => pole = item
      :scene(:tent_falls | :tent_blows_away) | :appeared(:pulled_from_tent, _) => pole = none
      :scene(:rain_on_tent | :soaked_in_tent) => expect pole is not none
      :scene(:soaked_in_the_open) => expect pole is none
      :lost(_, item) if item == pole => expect trip.events.get(at + 1) == :scene(:tent_falls)
      :solved(:weigh_tent, _) | :scene(_) => {}
      else => expect event.item() != pole
    }
  }
}

test "a trombone may hold up the tent, summon help or sink" {
  things = facts_of(["trombone", "sausage", "sock", "bucket", "brick", "pencil"])
  trips = List.filled_by(seeds, seed => plot(things, u32(seed)))
  expect trips.all(trip => trip.events.has(:solved(:prop_tent, 0)))
  expect trips.any(trip => follows(trip, :solved(:call_help, 0), :scene(:lifeboat)))
  expect trips.any(trip => trip.events.has(:lost(:sank, 0)))

  // Nothing else that we packed can get us off the rock.
  for trip in trips.filter(trip => trip.events.has(:lost(:sank, 0))) {
    expect trip.has_scene(:long_night)
  }
}

test "a raft isn't its own paddle" {
  things = facts_of(["surfboard", "sausage", "sock", "ball", "brick", "pencil"])
  trips = List.filled_by(seeds, seed => plot(things, u32(seed)))
  expect trips.any(trip => trip.has_scene(:drifted_ashore))
  expect not trips.any(trip => trip.has_scene(:paddled_ashore))
}

test "the tide deals with every thing, and the trip has one ending" (
  things: [Facts; item_count],
  seed: u32,
) {
  trip = plot(things, seed)
  endings = [Scene.lifeboat, :paddled_ashore, :ridden_ashore, :drifted_ashore, :long_night]
  expect endings.count(ending => trip.has_scene(ending)) == 1

  var replay = Trip.new(things), saved = List<Item>(), saved_in_pieces = List<Item>()
  for event in trip.events {
    expect replay.offer(event)
    if event is :appeared(:carried | :climbed | :swam, item) { saved.push(item) }
    if event is :pieces_saved(item) { saved_in_pieces.push(item) }
    if event != :scene(:on_the_rock) { continue }
    for item in 0..item_count {
      expect (replay.fate(item) == :at_hand) == saved.has(item)
      expect (replay.fate(item) == :broken) == saved_in_pieces.has(item)
    }
  }
}
