// What can happen on a trip. A plot is a list of these events, with no words in it yet.
import ./jobs { Job }

pub const item_count = 6

// One of the things that were packed, by its place in the packing list.
pub type Item = Int where 0 <= it < item_count

pub fn every_item() -> List<Item> { List.filled_by(item_count, item => Item(item)) }

pub fn one_per_item<T: Owned>(make: fn(Item) -> T) -> [T; item_count] {
  [make(0), make(1), make(2), make(3), make(4), make(5)]
}

// A thing is scattered if it was broken, and then the sea took the pieces.
pub type Fate = at_hand | eaten | broken | sunk | adrift | vanished | scattered

// The tent is flat until it's first put up, and gone once the wind or the sea has taken it.
pub type Tent = flat | up(pole: Item) | fallen | gone

pub type Event =
  | scene(Scene)
  | solved(Job, Item)
  | flopped(Job, Item)     // It was tried, and is known to be no good.
  | doubted(Job, Item)     // It was tried, but nobody is sure enough of it.
  | missed(Job, Item)      // It would have done the job, but it's gone.
  | overlooked(Job, Item)  // It's at hand and would have done the job, but we didn't pick it.
  | appeared(Cameo, Item)
  | lost(Loss, Item)
  | recovered(Recovery, Item)
  | pieces_saved(Item)  // It's carried out of the tide's way, still broken.
  | pieces_lost(Item)

// Something that happens to the family, and involves none of the things.
pub type Scene =
  | pitching
  | tent_stays_flat
  | tent_falls
  | gull_arrives
  | gull_stays
  | wind_rises
  | tent_blows_away
  | suppertime
  | no_supper
  | darkness
  | stumble
  | stubbed_toe
  | rain_on_tent
  | soaked_in_tent
  | soaked_in_the_open
  | tide_comes_in
  | tide_takes_camp
  | on_the_rock
  | shivering
  | stays_cold
  | stranded
  | lifeboat
  | paddled_ashore
  | ridden_ashore
  | drifted_ashore
  | long_night

// A moment in which a thing is present, but solves nothing and stays as it is.
pub type Cameo = pulled_from_tent | carried | climbed | swam | idled

pub table Loss | fate: Fate {
  gull_ate     | :eaten
  snapped      | :broken
  sat_on       | :broken
  sank         | :sunk
  launched     | :sunk
  floated_off  | :adrift
  swept_off    | :vanished  // Nobody knows whether it floats, so nobody sees which way it goes.
}

// A recovery that has a job has to come straight after that job is done.
pub table Recovery | undoes: Fate | job: Job? {
  glued            | :broken      | :glue
  hooked           | :adrift      | :hook
  picked_up        | :adrift      | none
  washed_ashore    | :adrift      | none
  low_tide         | :sunk        | none
}

// Returns the thing that the event is about.
pub fn Event.item(self) -> Item? {
  match self {
    :scene(_) => none
    :solved(_, item) | :flopped(_, item) | :doubted(_, item) => item
    :missed(_, item) | :overlooked(_, item) => item
    :appeared(_, item) => item
    :lost(_, item) => item
    :recovered(_, item) => item
    :pieces_saved(item) | :pieces_lost(item) => item
  }
}
