// The things that the game knows, from its own list or because a family taught it.
import unicode
import ./facts { Facts }
import ./nouns { Noun }

pub data Thing { noun: Noun, facts: Facts }

// Two spellings are the same word if they have the same key. A name is saved with a capital, and
// the capital of a Turkish ı is I, so that has to count as an i.
pub fn key_of(word: Str) -> Text { unicode.name_key(word).replace("ı", "i") }

pub fn Thing.key(self) -> Text { key_of(@noun.word) }

// They're different words, and neither is the other's plural. It's what the proofs go by.
pub spec fn are_different(one: Noun, other: Noun) -> Bool {
  key_of(one.word) != key_of(other.word)
    and not (one.form is :countable(_, plural) and key_of(plural) == key_of(other.word))
    and not (other.form is :countable(_, plural) and key_of(plural) == key_of(one.word))
}

// A family may teach "zorps" before "zorp", so a thing's entry can be either.
pub fn is_same_thing(one: Noun, other: Noun) -> Bool {
  claim if are_different(one, other) { not result }

  key_of(one.word) == key_of(other.word) or is_plural_of(one, other) or is_plural_of(other, one)
}

// A name such as "Jaws", or a word on the game's own list such as "glasses", is a thing in its own
// right.
fn is_plural_of(several: Noun, one: Noun) -> Bool {
  if several.form is not :several { return false }
  key = key_of(several.word)
  one.form is :countable(_, plural) and key_of(plural) == key and find_word(key, familiar) is none
}

// `entry` is the thing as it's stored. `as_given` differs from it if the word was its plural.
pub data Found { entry: Thing, as_given: Thing }

// The thing that has this word as its own name, and not as its plural.
pub spec fn named(word: Str, taught: [Thing]) -> Thing? {
  taught.first_where(thing => thing.key() == key_of(word))
    else familiar.first_where(thing => thing.key() == key_of(word))
}

// What the family has taught comes before the game's own list. A word that's a thing in its own
// right, such as "glasses", comes before a plural.
pub fn look_up(word: Str, taught: [Thing]) -> Found? {
  claim if named(word, taught) is some(thing) { result == Found { entry: thing, as_given: thing } }

  key = key_of(word)
  find_word(key, taught)
    else find_word(key, familiar)
    else find_plural(key, taught)
    else find_plural(key, familiar).map(found => as_taught(found, taught))
}

// What's known of the thing, even if the family has taught only its plural.
pub fn facts_of(noun: Noun, taught: [Thing]) -> Facts? {
  if look_up(noun.word, taught) is some(found) { return found.entry.facts }
  :countable(_, plural) = noun.form else return none
  several = try find_word(key_of(plural), taught)?.entry
  if is_plural_of(several.noun, noun) { several.facts } else { none }
}

// The family may have described a familiar thing afresh, and given it another plural or none.
fn as_taught(plural: Found, taught: [Thing]) -> Found {
  entry = find_word(plural.entry.key(), taught)?.entry else return plural
  Found { entry, as_given: Thing { noun: plural.as_given.noun, facts: entry.facts } }
}

fn find_word(key: Str, things: [Thing]) -> Found? {
  entry = try things.first_where(thing => thing.key() == key)
  Found { entry, as_given: entry }
}

fn find_plural(key: Str, things: [Thing]) -> Found? {
  for entry in things {
    if entry.noun.form is :countable(_, plural) and key_of(plural) == key {
      as_given = Thing { noun: Noun { word: plural, form: :several }, facts: entry.facts }
      return Found { entry, as_given }
    }
  }

  none
}

const familiar_list: Str = embed "familiar.txt"

// A mistake in the list stops the build.
pub const familiar: List<Thing> = parse_list(familiar_list)

fn parse_list(list: Str) -> List<Thing> {
  var things = List<Thing>()
  for line in list.lines() {
    if line.is_blank() or line.starts_with("#") { continue }
    (phrases, some(properties)) = line.cut(':') else panic("a line of the list has no colon")
    known = facts.parse(properties) else panic("the list has an unknown property")
    for phrase in phrases.split(',') {
      things.push(Thing { noun: parse_noun(phrase.trim()), facts: known })
    }
  }

  things
}

fn parse_noun(phrase: Str) -> Noun {
  match phrase.cut(' ') {
    ("a", some(word)) => Noun { word, form: :countable(:a, nouns.plural_of(word)) }
    ("an", some(word)) => Noun { word, form: :countable(:an, nouns.plural_of(word)) }
    ("some", some(word)) => Noun { word, form: :stuff }
    ("several", some(word)) => Noun { word, form: :several }
    ("the", some(word)) => Noun { word, form: :only_one }
    else => Noun { word: phrase, form: :name }
  }
}
