// What it means for a story to be fair, and proofs of what follows for every trip. None of this
// runs.
import ./events { Event, Fate, Item, Tent, item_count }
import ./facts { Facts }
import ./jobs { is_up_to }
import ./trip { Trip }

// Where a thing is once these events have happened.
pub spec fn fate_after(events: [Event], item: Int) -> Fate {
  last = events.last() else return :at_hand
  match last {
    :solved(:be_supper, which) if which == item => :eaten
    :lost(loss, which) if which == item => loss.fate
    :recovered(_, which) if which == item => :at_hand
    :pieces_lost(which) if which == item => :scattered
    else => fate_after(events[..events.size - 1], item)
  }
}

// What has become of the tent once these events have happened.
pub spec fn tent_after(events: [Event]) -> Tent {
  last = events.last() else return :flat
  match last {
    :solved(:prop_tent | :drape_tent, item) => :up(item)
    :scene(:tent_falls) | :appeared(:pulled_from_tent, _) => :fallen
    :scene(:tent_blows_away | :tide_takes_camp) => :gone
    else => tent_after(events[..events.size - 1])
  }
}

// Whether the event may come next.
pub spec fn is_fair(things: [Facts; item_count], before: [Event], event: Event) -> Bool {
  match event {
    :scene(_) => true
    :solved(job, item) | :overlooked(job, item) => {
      fate_after(before, item) == :at_hand and is_up_to(things[item], job)
    }
    :flopped(job, item) => {
      fate_after(before, item) == :at_hand
        and job.may_try(things[item])
        and job.flaw(things[item]) is not none
    }
    :doubted(job, item) => {
      fate_after(before, item) == :at_hand
        and job.may_try(things[item])
        and job.flaw(things[item]) is none
        and not is_up_to(things[item], job)
    }
    :missed(job, item) => fate_after(before, item) != :at_hand and is_up_to(things[item], job)
    :appeared(cameo, item) => {
      fate_after(before, item) == :at_hand
        and (cameo is not :swam | :climbed or things[item].creature == :yes)
        and (cameo is not :swam or things[item].floats == :yes)
    }
    :lost(loss, item) => {
      fate_after(before, item) == :at_hand and things[item].creature != :yes and match loss {
        :gull_ate => things[item].edible == :yes
        :snapped | :sat_on => things[item].breakable == :yes
        :sank | :launched => things[item].floats == :no
        :floated_off => things[item].floats == :yes
        :swept_off => things[item].floats == :unsure
      }
    }
    :recovered(recovery, item) => match recovery {
      :glued => fate_after(before, item) == :broken and before.last() is some(:solved(:glue, _))
      :hooked => fate_after(before, item) == :adrift and before.last() is some(:solved(:hook, _))
      :picked_up | :washed_ashore => fate_after(before, item) == :adrift
      :low_tide => fate_after(before, item) == :sunk
    }
    :pieces_saved(item) | :pieces_lost(item) => fate_after(before, item) == :broken
  }
}

spec fn eats(event: Event, item: Int) -> Bool {
  match event {
    :solved(:be_supper, which) | :lost(:gull_ate, which) => which == item
    else => false
  }
}

spec fn takes_away(event: Event, item: Int) -> Bool {
  eats(event, item) or (event is :lost(_, which) and which == item)
}

pub spec fn brings_back(event: Event, item: Int) -> Bool {
  event is :recovered(_, which) and which == item
}

// Whether the event shows the thing as present and whole.
spec fn shows(event: Event, item: Int) -> Bool {
  match event {
    :solved(_, which) | :flopped(_, which) | :doubted(_, which) => which == item
    :overlooked(_, which) => which == item
    :appeared(_, which) => which == item
    :lost(_, which) => which == item
    else => false
  }
}

// A thing that was taken away isn't seen again, or at hand in the end, without a recovery between.
pub proof fn lost_stays_lost(trip: Trip, item: Item, lost_at: Int, until: Int) {
  require 0 <= lost_at < until <= trip.events.size and takes_away(trip.events[lost_at], item)
  require every at in lost_at + 1..until { not brings_back(trip.events[at], item) }
  claim fate_after(trip.events[..until], item) != :at_hand
  claim if until < trip.events.size { not shows(trip.events[until], item) }

  if until > lost_at + 1 { lost_stays_lost(trip, item, lost_at, until - 1) }
}

// There's no recovery from being eaten.
pub proof fn eaten_stays_eaten(trip: Trip, item: Item, eaten_at: Int, until: Int) {
  require 0 <= eaten_at < until <= trip.events.size and eats(trip.events[eaten_at], item)
  claim fate_after(trip.events[..until], item) == :eaten
  claim if until < trip.events.size {
    not shows(trip.events[until], item) and not brings_back(trip.events[until], item)
  }

  if until > eaten_at + 1 { eaten_stays_eaten(trip, item, eaten_at, until - 1) }
}

// There's no recovery for pieces that the sea has taken.
pub proof fn scattered_stays_scattered(trip: Trip, item: Item, lost_at: Int, until: Int) {
  require 0 <= lost_at < until <= trip.events.size and trip.events[lost_at] == :pieces_lost(item)
  claim fate_after(trip.events[..until], item) == :scattered

  if until > lost_at + 1 { scattered_stays_scattered(trip, item, lost_at, until - 1) }
}

// A person or an animal is at hand from the start to the end.
pub proof fn creatures_come_home(trip: Trip, item: Item, until: Int) {
  require 0 <= until <= trip.events.size and trip.things[item].creature == :yes
  claim fate_after(trip.events[..until], item) == :at_hand

  if until > 0 { creatures_come_home(trip, item, until - 1) }
}
