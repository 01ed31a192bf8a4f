// How a lesson changes what's taught, and the proof that it leaves other things alone.
part of things

// What's taught once the family has described this thing.
pub fn after_lesson(taught: [Thing], thing: Thing) -> List<Thing> {
  claim every key: Text { searches_agree(key, taught, result, thing) }

  var after = with_entry(taught, thing)
  proof searches_survive(
    after,
    thing,
    other => other == thing or not replaces(thing, other, taught),
  )
  after.retain(other => other == thing or not replaces(thing, other, taught))
  after
}

fn replaces(described: Thing, other: Thing, taught: [Thing]) -> Bool {
  claim if are_different(other.noun, described.noun) { not result }

  match kinship(other.noun, described.noun, taught) {
    :same_thing => true
    :namesakes => not has_room_for_namesakes(described.noun.word, taught)
    :unrelated => false
  }
}

// A name can be kept beside a plural, as "Socks" is beside "socks", and once both are kept they
// stay so. Any other word has one meaning, so a dog called Cookie takes the cookie's place.
fn has_room_for_namesakes(word: Str, taught: [Thing]) -> Bool {
  key = key_of(word)
  usual = look_up(word, taught)?.as_given.noun else return false
  usual.form is not :name
    and (is_plural(usual) or taught.any(thing => thing.noun.form is :name and thing.key() == key))
}

// A thing keeps its place in the list for as long as it keeps its plural.
fn with_entry(taught: [Thing], thing: Thing) -> List<Thing> {
  claim every key: Text { searches_agree(key, taught, result, thing) }

  own_key = thing.key()
  var placed = copy taught
  if plural_key(thing.noun) is some(plural)
      and taught.find_where(other => other.key() == own_key and plural_key(other.noun) == plural)
        is some(place) {
    placed[place] = thing
  } else {
    placed.push(thing)
  }

  placed
}

// Describing one thing leaves what's found under the name of any other, taught or familiar.
pub proof fn lesson_leaves_own_word(word: Str, taught: [Thing], thing: Thing) {
  claim if named(word, taught) is some(other) and are_different(other.noun, thing.noun) {
    named(word, after_lesson(taught, thing)) == other
  }

  if key_of(word) returns key and after_lesson(taught, thing) returns after {
    prove searches_agree(key, taught, after, thing)
  }
}

// Nor does it change what another's singular or plural means. This leaves out a name, which gives
// way to a plural, and the lesson's own word unless that's a name.
pub proof fn lesson_leaves_meaning(word: Str, taught: [Thing], thing: Thing) {
  claim if look_up(word, taught) is some(other)
      and are_different(other.entry.noun, thing.noun)
      and other.as_given.noun.form is not :name
      and (thing.noun.form is :name or key_of(word) != thing.key()) {
    look_up(word, after_lesson(taught, thing)) == other
  }

  if key_of(word) returns key and after_lesson(taught, thing) returns after {
    prove searches_agree(key, taught, after, thing)
    if first_with_plural(key, familiar) returns some(listed) and listed.key() returns singular {
      prove searches_agree(singular, taught, after, thing)
    }
  }
}

// Each of look_up's searches finds what it did, unless that's the thing that was described.
spec fn searches_agree(key: Str, before: [Thing], after: [Thing], described: Thing) -> Bool {
  (key == described.key() or agree(before, after, described, thing => thing.key() == key))
    and ((key == described.key() and described.noun.form is not :name)
      or agree(
        before,
        after,
        described,
        thing => thing.noun.form is not :name and thing.key() == key,
      ))
    and (before.first_where(thing => plural_key(thing.noun) == key) is none
      or agree(before, after, described, thing => plural_key(thing.noun) == key))
}

spec fn agree(
  before: [Thing],
  after: [Thing],
  described: Thing,
  is_sought: fn(Thing) -> Bool,
) -> Bool {
  first = before.first_where(is_sought)
  (first is some(other) and not are_different(other.noun, described.noun))
    or after.first_where(is_sought) == first
}

proof fn searches_survive(things: [Thing], described: Thing, is_kept: fn(Thing) -> Bool) {
  require every other in things {
    if are_different(other.noun, described.noun) { is_kept(other) }
  }

  claim every key: Text {
    searches_agree(key, things, things.filter(is_kept), described)
  }
}
