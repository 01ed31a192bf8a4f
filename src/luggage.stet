// What has been packed so far, and the rule for what may join it.
import ./blanks
import ./nouns { Noun }
import ./things { Found, Thing }

pub type Luggage { packed: List<Found> = [] }

pub fn Luggage.new() -> Luggage { Luggage {} }

// Either of these would make it look as though a lost thing had come back.
pub type Clash =
  | same_words  // The story would call it what it calls a packed thing.
  | same_thing  // It's packed already, in other words, as a zorp is if some zorps are.

// Why a noun may not be packed. `entry` is its wording as it's stored, which differs from
// `as_given` if it was given in the plural.
fn Luggage.clash_of(self, as_given: Noun, entry: Noun, taught: [Thing]) -> Clash? {
  if @packed.any(other => blanks.are_called_alike(as_given, other.as_given.noun)) {
    return :same_words
  }

  if @packed.any(other => things.is_same_thing(entry, other.entry.noun, taught)) {
    return :same_thing
  }

  none
}

// Why a new thing with this wording would be refused. If both reasons hold, it's `same_words`.
pub fn Luggage.clash_with(self, noun: Noun, taught: [Thing]) -> Clash? {
  @clash_of(noun, noun, taught)
}

// Packs the thing if it may be, and returns whether it was.
pub fn Luggage.pack(edit self, thing: Found, taught: [Thing]) -> Bool {
  if @clash_of(thing.as_given.noun, thing.entry.noun, taught) is not none { return false }
  @packed.push(thing)
  true
}
