// What a plot owes the family, beyond being fair: a thing that could help is used, or else named,
// and the tide overlooks nothing. The plotter is proved to keep to this, and none of it runs.
import ./events { Event, Item, item_count }
import ./facts { Facts }
import ./fairness { fate_after, tent_after }
import ./jobs { Job, is_up_to }
import ./trip { Trip }

pub spec fn is_raft(events: [Event], item: Int) -> Bool {
  any event in events { event is :solved(:be_raft, which) and which == item }
}

pub spec fn is_pole(events: [Event], item: Int) -> Bool {
  tent_after(events) is :up(pole) and pole == item
}

// We can't pick up the raft that we're sitting on.
pub spec fn is_in_reach(events: [Event], item: Int) -> Bool {
  fate_after(events, item) == :at_hand and not is_raft(events, item)
}

// Nor can we take out the pole to keep the tent dry.
pub spec fn is_free(events: [Event], item: Int, job: Job) -> Bool {
  is_in_reach(events, item) and not (job == :catch_drips and is_pole(events, item))
}

pub spec fn nothing_would_do(things: [Facts; item_count], events: [Event], job: Job) -> Bool {
  every item in 0..item_count {
    not (is_free(events, item, job) and is_up_to(things[item], job))
  }
}

// Whether the jobs are ways of solving the same problem.
pub spec fn are_alternatives(job: Job, other: Job) -> Bool {
  match job {
    :prop_tent | :drape_tent => other is :prop_tent | :drape_tent
    :weigh_tent | :tie_tent => other is :weigh_tent | :tie_tent
    :be_raft | :call_help | :signal_help => other is :be_raft | :call_help | :signal_help
    else => other == job
  }
}

// Whether a thing has been named that would have solved the job's problem.
pub spec fn is_passed_up(events: [Event], job: Job) -> Bool {
  any event in events {
    event is :overlooked(other, _) and are_alternatives(job, other)
  }
}

pub spec fn overlooks_nothing(events: [Event]) -> Bool {
  every event in events { event is not :overlooked(_, _) }
}

pub spec fn may_give_up(things: [Facts; item_count], events: [Event], job: Job) -> Bool {
  nothing_would_do(things, events, job) or is_passed_up(events, job)
}

// Whether the event is what comes of failing to do the job.
pub spec fn gives_up(event: Event, job: Job) -> Bool {
  match job {
    :prop_tent | :drape_tent => event is :scene(:tent_stays_flat)
    :scare_gull => event is :scene(:gull_stays) | :lost(:gull_ate, _)
    :weigh_tent | :tie_tent => event is :scene(:tent_blows_away) | :lost(:snapped, _)
    :be_supper => event is :scene(:no_supper)
    :light_way => event is :scene(:stumble) | :lost(:sat_on, _)
    :catch_drips => event is :scene(:soaked_in_tent)
    :keep_warm => event is :scene(:stays_cold)
    :be_raft | :call_help | :signal_help => event is :scene(:long_night)
    :paddle => event is :scene(:drifted_ashore)
    :glue | :hook => false  // No event says that these weren't done.
  }
}

// Whether the event gets the thing, or its pieces, out of the tide's way.
pub spec fn saves(event: Event, item: Int) -> Bool {
  event is :appeared(:carried | :climbed | :swam, which) | :pieces_saved(which) and which == item
}

// Whether the thing is still ours, whole or in pieces.
pub spec fn is_ours(events: [Event], item: Int) -> Bool {
  fate_after(events, item) is :at_hand | :broken
}

pub spec fn is_left_in_camp(events: [Event], item: Int) -> Bool {
  is_ours(events, item) and not any event in events { saves(event, item) }
}

pub spec fn is_carrying(event: Event) -> Bool { event is :appeared(:carried, _) | :pieces_saved(_) }

// How many things we've carried to the rock.
pub spec fn carried_count(events: [Event]) -> Int {
  last = events.last() else return 0
  carried_count(events[..events.size - 1]) + if is_carrying(last) { 1 } else { 0 }
}

pub spec fn keeps_to_the_tide(things: [Facts; item_count], before: [Event], event: Event) -> Bool {
  match event {
    :appeared(:carried, item) | :pieces_saved(item) => {
      thing = things[item]
      carried_count(before) < 2
        and (thing.floats == :yes or thing.big != :yes or thing.heavy != :yes)
    }
    :scene(:on_the_rock) => every item in 0..item_count { not is_left_in_camp(before, item) }
    else => true
  }
}

pub spec fn is_done(events: [Event], job: Job) -> Bool {
  any event in events { event is :solved(done, _) and done == job }
}

// Unless we wait for the tide to go out, it takes one of our things to get us off the rock.
pub spec fn is_no_free_rescue(before: [Event], event: Event) -> Bool {
  match event {
    :scene(:lifeboat) => is_done(before, :call_help) or is_done(before, :signal_help)
    :scene(:paddled_ashore) => is_done(before, :be_raft) and is_done(before, :paddle)
    :scene(:ridden_ashore | :drifted_ashore) => is_done(before, :be_raft)
    else => true
  }
}

pub spec fn is_pitch(job: Job) -> Bool { job is :prop_tent | :drape_tent }

pub spec fn is_for_tent(job: Job) -> Bool {
  is_pitch(job) or job is :weigh_tent | :tie_tent | :catch_drips
}

// Whether the event makes sense only if we still have a tent, standing or not.
pub spec fn needs_tent(event: Event) -> Bool {
  match event {
    :scene(:pitching | :tent_stays_flat | :tent_falls | :wind_rises | :tent_blows_away) => true
    :scene(:rain_on_tent | :soaked_in_tent) => true
    :solved(job, _) | :flopped(job, _) | :doubted(job, _) => is_for_tent(job)
    :missed(job, _) | :overlooked(job, _) => is_for_tent(job)
    :appeared(:pulled_from_tent, _) | :lost(:snapped, _) => true
    else => false
  }
}

// Whether the event starts one of the camp's troubles, or the tide.
pub spec fn moves_on(event: Event) -> Bool {
  event is :scene(:gull_arrives | :wind_rises | :suppertime | :darkness)
    or event is :scene(:rain_on_tent | :soaked_in_the_open | :tide_comes_in)
}

// Whether we've done all that we can about a fallen tent.
pub spec fn may_move_on(things: [Facts; item_count], events: [Event]) -> Bool {
  tent_after(events) != :fallen
    or (nothing_would_do(things, events, :prop_tent)
      and nothing_would_do(things, events, :drape_tent))
}

pub spec fn may_pitch(events: [Event]) -> Bool {
  tent_after(events) is :flat | :fallen and not events.has(:scene(:tide_comes_in))
}

pub spec fn keeps_to_the_tent(things: [Facts; item_count], before: [Event], event: Event) -> Bool {
  (not needs_tent(event) or tent_after(before) != :gone)
    and (not moves_on(event) or may_move_on(things, before))
    and (event is not :solved(job, _) or not is_pitch(job) or may_pitch(before))
    and (event is not :scene(:soaked_in_the_open) or tent_after(before) is not :up(_))
}

// Whether the event may come next.
pub spec fn is_earned(things: [Facts; item_count], before: [Event], event: Event) -> Bool {
  keeps_to_the_tide(things, before, event)
    and keeps_to_the_tent(things, before, event)
    and is_no_free_rescue(before, event)
    and every job: Job {
      if gives_up(event, job) { may_give_up(things, before, job) }
    }
}

pub spec fn all_earned(trip: Trip) -> Bool {
  every at in 0..trip.events.size { is_earned(trip.things, trip.events[..at], trip.events[at]) }
}

// Whether the later events leave us with nothing that the earlier ones didn't.
pub spec fn gains_nothing(earlier: [Event], later: [Event]) -> Bool {
  every item in 0..item_count {
    if is_in_reach(later, item) { is_in_reach(earlier, item) }
  }
}

// Whether every thing that's left in the camp after the later events was there after the earlier.
pub spec fn leaves_no_more(earlier: [Event], later: [Event]) -> Bool {
  every item in 0..item_count {
    if is_left_in_camp(later, item) { is_left_in_camp(earlier, item) }
  }
}

// Whether every thing but one has the same fate after the later events as after the earlier.
pub spec fn changes_only(earlier: [Event], later: [Event], changed: Item?) -> Bool {
  every item in 0..item_count {
    item == changed or fate_after(later, item) == fate_after(earlier, item)
  }
}

// Once we're on the rock, a thing is ours, even in pieces, only if it was saved from the tide or
// has been recovered since.
pub proof fn nothing_escapes_the_tide(trip: Trip, item: Item, rock_at: Int, until: Int) {
  require all_earned(trip)
  require 0 <= rock_at <= until <= trip.events.size
    and trip.events.get(rock_at) == :scene(:on_the_rock)
  require every at in 0..rock_at { not saves(trip.events[at], item) }
  require every at in rock_at..until { not fairness.brings_back(trip.events[at], item) }
  claim not is_ours(trip.events[..until], item)

  if until > rock_at { nothing_escapes_the_tide(trip, item, rock_at, until - 1) }
}

// Once the wind or the sea has taken the tent, it doesn't go up, fall, flap or leak again.
pub proof fn taken_tent_stays_gone(trip: Trip, taken_at: Int, until: Int) {
  require all_earned(trip)
  require 0 <= taken_at < until <= trip.events.size
    and trip.events[taken_at] is :scene(:tent_blows_away | :tide_takes_camp)
  claim tent_after(trip.events[..until]) == :gone
  claim if until < trip.events.size { not needs_tent(trip.events[until]) }

  if until > taken_at + 1 { taken_tent_stays_gone(trip, taken_at, until - 1) }
}
