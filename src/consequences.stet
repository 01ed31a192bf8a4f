// What a plot owes the family, beyond being fair: a thing that could help isn't overlooked. The
// plotter is proved to keep to this, and none of it runs.
import ./events { Event, item_count }
import ./facts { Facts }
import ./fairness { fate_after }
import ./jobs { Job, is_up_to }
import ./trip { Trip }

pub spec fn is_raft(events: [Event], item: Int) -> Bool {
  any event in events { event is :solved(:be_raft, which) and which == item }
}

pub spec fn is_pole(events: [Event], item: Int) -> Bool {
  any event in events {
    event is :solved(:prop_tent | :drape_tent, which) and which == item
  }
}

// We can't pick up the raft that we're sitting on, or take out the pole to keep the tent dry.
pub spec fn is_free(events: [Event], item: Int, job: Job) -> Bool {
  fate_after(events, item) == :at_hand
    and not is_raft(events, item)
    and not (job == :catch_drips and is_pole(events, item))
}

pub spec fn nothing_would_do(things: [Facts; item_count], events: [Event], job: Job) -> Bool {
  every item in 0..item_count {
    not (is_free(events, item, job) and is_up_to(things[item], job))
  }
}

// Whether the event is what comes of failing to do the job.
pub spec fn gives_up(event: Event, job: Job) -> Bool {
  match job {
    :prop_tent | :drape_tent => event is :scene(:tent_stays_flat)
    :scare_gull => event is :scene(:gull_stays) | :lost(:gull_ate, _)
    :weigh_tent | :tie_tent => event is :scene(:tent_blows_away) | :lost(:snapped, _)
    :be_supper => event is :scene(:no_supper)
    :light_way => event is :scene(:stumble) | :lost(:sat_on, _)
    :catch_drips => event is :scene(:soaked_in_tent)
    :keep_warm => event is :scene(:stays_cold)
    :be_raft | :call_help | :signal_help => event is :scene(:long_night)
    :paddle => event is :scene(:drifted_ashore)
    :glue | :hook => false  // No event says that these weren't done.
  }
}

// Whether the event may come next.
pub spec fn is_earned(things: [Facts; item_count], before: [Event], event: Event) -> Bool {
  every job: Job {
    if gives_up(event, job) { nothing_would_do(things, before, job) }
  }
}

pub spec fn all_earned(trip: Trip) -> Bool {
  every at in 0..trip.events.size { is_earned(trip.things, trip.events[..at], trip.events[at]) }
}

// Whether the later events leave us with nothing that the earlier ones didn't.
pub spec fn gains_nothing(earlier: [Event], later: [Event]) -> Bool {
  every item in 0..item_count {
    every job: Job {
      if is_free(later, item, job) { is_free(earlier, item, job) }
    }
  }
}
