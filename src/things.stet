// The things that the game knows, from its own list or because a family taught it.
import unicode
import ./facts { Facts }
import ./nouns { Noun }

part things_familiar, things_lessons

pub data Thing { noun: Noun, facts: Facts }

// Two spellings are the same word if they have the same key. A name is saved with a capital, and
// the capital of a Turkish ı is I, so that has to count as an i.
pub fn key_of(word: Str) -> Text { unicode.name_key(word).replace("ı", "i") }

pub fn Thing.key(self) -> Text { key_of(@noun.word) }

// They're different words, and neither is the other's plural. It's what the proofs go by.
pub spec fn are_different(one: Noun, other: Noun) -> Bool {
  key_of(one.word) != key_of(other.word)
    and not (one.form is :countable(_, plural)
      and other.form is :several
      and key_of(plural) == key_of(other.word))
    and not (other.form is :countable(_, plural)
      and one.form is :several
      and key_of(plural) == key_of(one.word))
}

// A family may teach "zorps" before "zorp", so a thing's entry can be either.
pub fn is_same_thing(one: Noun, other: Noun, taught: [Thing]) -> Bool {
  claim if are_different(one, other) { not result }

  (one.form is :name) == (other.form is :name)
    and (key_of(one.word) == key_of(other.word)
      or is_plural_of(one, other, taught)
      or is_plural_of(other, one, taught))
}

// A name such as "Jaws", or a word on the game's own list such as "glasses", is a thing in its own
// right.
fn is_plural(noun: Noun) -> Bool {
  noun.form is :several and find_word(key_of(noun.word), familiar) is none
}

fn is_plural_of(several: Noun, one: Noun, taught: [Thing]) -> Bool {
  if several.form is not :several { return false }
  key = key_of(several.word)
  if plural_key(one) != key or not is_plural(several) { return false }
  first = first_with_plural(key, taught) else return true
  first.entry.key() == key_of(one.word)
}

fn plural_key(noun: Noun) -> Text? {
  if noun.form is :countable(_, plural) { key_of(plural) } else { none }
}

// `entry` is the thing as it's stored. `as_given` differs from it if the word was its plural.
pub data Found { entry: Thing, as_given: Thing }

// The thing that has this word as its own name, and not as its plural.
pub spec fn named(word: Str, taught: [Thing]) -> Thing? {
  taught.first_where(thing => thing.key() == key_of(word))
    else familiar.first_where(thing => thing.key() == key_of(word))
}

// A noun as the family typed it, and the guess at it once any article or count is dropped.
pub data Mention { typed: Text, guess: Noun }

// A name such as "Socks" comes before a plural only if it's typed just as it's spelled.
pub fn meaning_of(mention: Mention, taught: [Thing]) -> Found? {
  word = mention.guess.word
  if word == mention.typed
      and taught.first_where(thing => thing.noun == Noun { word, form: :name }) is some(entry) {
    return Found { entry, as_given: entry }
  }

  look_up(word, taught)
}

// What the family has taught comes before the game's own list. A word that's a thing in its own
// right, such as "glasses", comes before a plural, and a plural comes before a taught name.
pub fn look_up(word: Str, taught: [Thing]) -> Found? {
  claim if named(word, taught) is some(thing)
      and (thing.noun.form is not :name
        or (find_unless_name(key_of(word), taught) is none
          and first_with_plural(key_of(word), taught) is none)) {
    result == Found { entry: thing, as_given: thing }
  }

  key = key_of(word)
  if find_word(key, familiar) is some(listed) { return find_word(key, taught) else listed }
  find_unless_name(key, taught) else first_with_plural(key, taught) else find_word(key, taught)
}

// What's known of the thing, even if the family has taught only its plural.
pub fn facts_of(mention: Mention, taught: [Thing]) -> Facts? {
  if meaning_of(mention, taught) is some(found) { return found.entry.facts }
  noun = mention.guess
  :countable(_, plural) = noun.form else return none
  several = try look_up(plural, taught)?.entry
  if is_plural_of(several.noun, noun, taught) { several.facts } else { none }
}

// A plural that things share belongs to the one that had it first. That's a familiar thing if
// there is one, and the taught things are kept in the order that they got their plurals.
fn first_with_plural(key: Str, taught: [Thing]) -> Found? {
  listed = find_plural(key, familiar) else return find_plural(key, taught)

  // The family may have described it afresh, and given it another plural or none.
  entry = find_word(listed.entry.key(), taught)?.entry else return listed
  find_plural(key, [entry])
    else Found { entry, as_given: Thing { noun: listed.as_given.noun, facts: entry.facts } }
}

fn find_word(key: Str, things: [Thing]) -> Found? {
  entry = try things.first_where(thing => thing.key() == key)
  Found { entry, as_given: entry }
}

fn find_unless_name(key: Str, things: [Thing]) -> Found? {
  entry = try things.first_where(thing => thing.noun.form is not :name and thing.key() == key)
  Found { entry, as_given: entry }
}

fn find_plural(key: Str, things: [Thing]) -> Found? {
  entry = try things.first_where(thing => plural_key(thing.noun) == key)
  :countable(_, plural) = entry.noun.form else panic("it has a plural")
  Found {
    entry,
    as_given: Thing { noun: Noun { word: plural, form: :several }, facts: entry.facts },
  }
}

// As "sausages", "sheep" and "scissors" are, and "bus" isn't.
pub fn is_familiar_plural(word: Str) -> Bool {
  key = key_of(word)
  find_plural(key, familiar) is not none or find_word(key, familiar)?.entry.noun.form == :several
}
