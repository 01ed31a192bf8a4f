// The record of a trip. It accepts only events that are fair, so no plot can break the rules.
import ./events { Event, Fate, Item, Loss, Tent, item_count }
import ./facts { Facts }
import ./fairness

pub type Trip {
  pub readonly things: [Facts; item_count],
  pub readonly events: List<Event> = [],
  pub readonly tent: Tent = :flat,
  fates: [Fate; item_count] = [Fate.at_hand; item_count],
}
  claim every at in 0..@events.size { fairness.is_fair(@things, @events[..at], @events[at]) }
  claim every item in 0..item_count { @fates[item] == fairness.fate_after(@events, item) }
  claim @tent == fairness.tent_after(@events)

pub fn Trip.new(things: [Facts; item_count]) -> Trip {
  claim result.things == things and result.events.is_empty()

  Trip { things }
}

pub fn Trip.fate(self, item: Item) -> Fate {
  claim result == fairness.fate_after(@events, item)

  @fates[item]
}

// What's holding up the tent, if it's up.
pub fn Trip.pole(self) -> Item? {
  if @tent is :up(pole) { pole } else { none }
}

// Records the event if it's fair, and returns whether it was.
pub fn Trip.offer(edit self, event: Event) -> Bool {
  claim result == fairness.is_fair(old @things, old @events, event)
  claim @events == if result { old @events + [event] } else { old @events }
  claim @things == old @things

  if not @allows(event) { return false }
  @events.push(event)
  match event {
    :solved(:be_supper, item) => @fates[item] = :eaten
    :lost(loss, item) => @fates[item] = loss.fate
    :recovered(_, item) => @fates[item] = :at_hand
    :pieces_lost(item) => @fates[item] = :scattered
    :solved(:prop_tent | :drape_tent, item) => @tent = :up(item)
    :scene(:tent_falls) | :appeared(:pulled_from_tent, _) => @tent = :fallen
    :scene(:tent_blows_away | :tide_takes_camp) => @tent = :gone
    else => {}
  }

  true
}

pub fn Trip.allows(self, event: Event) -> Bool {
  claim result == fairness.is_fair(@things, @events, event)

  item = event.item() else return true
  thing = @things[item]
  is_here = @fates[item] == :at_hand
  match event {
    :scene(_) => true
    :solved(job, _) | :overlooked(job, _) => is_here and job.suits(thing)
    :flopped(job, _) => is_here and job.may_try(thing) and job.flaw(thing) is not none
    :doubted(job, _) => {
      is_here and job.may_try(thing) and job.flaw(thing) is none and not job.suits(thing)
    }
    :missed(job, _) => not is_here and job.suits(thing)
    :appeared(:swam, _) => is_here and thing.has(:creature) and thing.has(:floats)
    :appeared(:climbed, _) => is_here and thing.has(:creature)
    :appeared(_, _) => is_here
    :lost(loss, _) => is_here and can_befall(loss, thing)
    :recovered(recovery, _) => {
      @fates[item] == recovery.undoes
        and (recovery.job is not some(job)
          or (@events.last() is some(:solved(done, _)) and done == job))
    }
    :pieces_saved(_) | :pieces_lost(_) => @fates[item] == :broken
  }
}

fn can_befall(loss: Loss, thing: Facts) -> Bool {
  if thing.has(:creature) { return false }
  match loss.fate {
    :eaten => thing.has(:edible)
    :broken => thing.has(:breakable)
    :sunk => thing.floats == :no
    :adrift => thing.floats == :yes
    :vanished => thing.floats == :unsure
    :at_hand | :scattered => false
  }
}

pub fn Trip.has_scene(self, scene: events.Scene) -> Bool { @events.has(:scene(scene)) }
