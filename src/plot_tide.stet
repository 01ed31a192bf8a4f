// The tide, the rock, and how we got off it.
part of plot

const armfuls = 2

fn Plotter.tide(edit self) {
  proved require @raft is none and not @has_fled
  proved require may_move_on(@trip.things, @trip.events)
  claim every item in 0..item_count { not is_left_in_camp(@trip.events, item) }

  // The objects that we picked are still ours, and the sea has all the others.
  claim if @stops.size > old @stops.size and @latest_choice() != :up_to_game {
    every item in 0..item_count {
      if @trip.things[item].creature != :yes {
        is_ours(@trip.events, item) == (@latest_choice() is :save(items) and items.has(item))
      }
    }
  }

  @has_fled = true
  @scene(:tide_comes_in)
  spec before = @trip.events
  in_turn = @candidates()
  var objects = @objects_in_camp(in_turn)
  picked = @ask_what_to_save(objects)
  @see_creatures_off(in_turn)

  // The shuffle decides what we grab unless the family has picked. It's needed after a pick too,
  // since it's the order in which the sea takes the rest, and every later draw follows on from it.
  @rng.shuffle(edit objects)
  prove every item in 0..item_count {
    objects.has(item) == (is_ours(before, item) and @trip.things[item].creature != :yes)
  }

  carried = picked else {
    portable = objects.filter(item => is_portable(@trip.things[item]))
    copy portable.first_items(most_to_carry(objects.size))
  }

  for at, item in carried {
    invariant carried_count(@trip.events) <= at
    invariant every other in 0..item_count {
      if is_left_in_camp(@trip.events, other) {
        objects.has(other) and not carried[..at].has(other)
      }
    }

    @carry(item)
  }

  @scene(:tide_takes_camp)
  for at, item in objects {
    invariant every other in 0..item_count {
      is_ours(@trip.events, other)
        == (is_ours(before, other) and (carried.has(other) or not objects[..at].has(other)))
    }

    if not carried.has(item) { @leave_to_sea(item) }
  }
}

// We always leave the sea at least one thing.
fn most_to_carry(object_count: Size) -> Size { min(armfuls, max(object_count - 1, 0)) }

// Those of the items that the tide could take, whole or in pieces.
fn Plotter.objects_in_camp(self, items: [Item]) -> List<Item> {
  claim every item in 0..item_count {
    result.has(item)
      == (items.has(item) and is_ours(@trip.events, item) and @trip.things[item].creature != :yes)
  }

  items.filter(item => {
    @trip.fate(item) is :at_hand | :broken and not @trip.things[item].has(:creature)
  })
}

// Returns none if it's up to the game.
fn Plotter.ask_what_to_save(edit self, objects: [Item]) -> List<Item>? {
  claim if result is some(items) {
    every item in items { objects.has(item) and is_portable(@trip.things[item]) }
  }

  listed = events.every_item().filter(item => objects.has(item) and is_portable(@trip.things[item]))
  limit = min(most_to_carry(objects.size), listed.size)
  if limit == 0 { return none }
  match @ask(:what_to_save(limit, listed)) {
    :up_to_game => none
    :save(items) => items
    :nothing | :try_out(_, _) => List<Item>()
  }
}

fn Plotter.see_creatures_off(edit self, items: [Item]) {
  claim every item in items {
    if is_left_in_camp(@trip.events, item) { @trip.things[item].creature != :yes }
  }

  claim changes_only(old @trip.events, @trip.events, none)
  claim carried_count(@trip.events) == carried_count(old @trip.events)
  claim @trip.things == old @trip.things

  for item in items {
    if @trip.things[item].has(:creature) { @leave_on_foot(item) }
  }
}

fn Plotter.carry(edit self, item: Item) {
  proved require @has_fled and carried_count(@trip.events) < armfuls
  proved require is_portable(@trip.things[item])
  claim not is_left_in_camp(@trip.events, item) and leaves_no_more(old @trip.events, @trip.events)
  claim carried_count(@trip.events) <= carried_count(old @trip.events) + 1
  claim changes_only(old @trip.events, @trip.events, none)
  claim @trip.things == old @trip.things

  @pull_from_tent(item)
  _ = @offer(:appeared(:carried, item)) or @offer(:pieces_saved(item))
}

fn Plotter.leave_to_sea(edit self, item: Item) {
  proved require @trip.things[item].creature != :yes
  claim not is_left_in_camp(@trip.events, item) and leaves_no_more(old @trip.events, @trip.events)
  claim not is_ours(@trip.events, item) and changes_only(old @trip.events, @trip.events, item)
  claim @trip.things == old @trip.things

  _ = @lose(:floated_off, item)
    or @lose(:sank, item)
    or @lose(:swept_off, item)
    or @offer(:pieces_lost(item))
}

// A boat can be towed, but a piano has to stay.
fn is_portable(thing: Facts) -> Bool {
  thing.has(:floats) or not (thing.has(:big) and thing.has(:heavy))
}

fn Plotter.leave_on_foot(edit self, creature: Item) {
  proved require @trip.things[creature].creature == :yes
  claim not is_left_in_camp(@trip.events, creature)
    and leaves_no_more(old @trip.events, @trip.events)
  claim carried_count(@trip.events) == carried_count(old @trip.events)
  claim changes_only(old @trip.events, @trip.events, none)
  claim @trip.things == old @trip.things

  proof fairness.creatures_come_home(@trip, creature, @trip.events.size)
  @pull_from_tent(creature)
  _ = @offer(:appeared(:swam, creature)) or @offer(:appeared(:climbed, creature))
}

fn Plotter.wait_on_rock(edit self) {
  proved require every item in 0..item_count { not is_left_in_camp(@trip.events, item) }

  @scene(:on_the_rock)
  @fish_something_out()
  is_wet = @trip.has_scene(:soaked_in_tent) or @trip.has_scene(:soaked_in_the_open)
  if is_wet or @rng.chance(0.4) {
    @scene(:shivering)
    if @attempt(:cold) is none { @scene(:stays_cold) }
  }

  // One thing that has had no part, and won't get us home, has a moment of its own.
  escapes = Problem.rock.jobs()
  for item in @candidates() {
    is_idle = @parts_played(item) == 0 and not escapes.any(job => job.suits(@trip.things[item]))
    if is_idle and @offer(:appeared(:idled, item)) { break }
  }
}

fn Plotter.fish_something_out(edit self) {
  adrift = @candidates().filter(item => @trip.fate(item) == :adrift)
  wanted = @rng.choice(adrift) else return
  (job, hook) = @find_solution([:hook]) else return
  @employ(job, hook)
  _ = @offer(:recovered(:hooked, wanted))
}

fn Plotter.escape(edit self) {
  @scene(:stranded)
  match @attempt(:rock) {
    some((:be_raft, raft)) => @put_to_sea(raft)
    some(_) => {
      @scene(:lifeboat)
      @recover_one(:picked_up)
    }
    none => {
      @scene(:long_night)
      @recover_one(:low_tide)
    }
  }
}

fn Plotter.put_to_sea(edit self, raft: Item) {
  proved require is_raft(@trip.events, raft)

  @raft = raft
  if @trip.things[raft].has(:creature) {
    @scene(:ridden_ashore)
  } else if @attempt(:paddling) is not none {
    @scene(:paddled_ashore)
  } else {
    @scene(:drifted_ashore)
  }

  @recover_one(:washed_ashore)
}

// The sea gives back one thing at most, and not always.
fn Plotter.recover_one(edit self, recovery: events.Recovery) {
  if @rng.chance(0.3) { return }
  for item in @candidates() {
    if @offer(:recovered(recovery, item)) { return }
  }
}
