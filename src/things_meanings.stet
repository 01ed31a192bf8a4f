// Which thing a word means. It's the first of these that fits:
//
// 1. A taught name that's typed just as it's spelled, such as "Socks".
// 2. A thing's own word, such as "sock" or "glasses".
// 3. A thing's plural, such as "socks".
// 4. A taught name, however it's typed.
//
// Whichever thing that is, what the family has taught of it replaces what the game's list says.
part of things

// A noun as the family typed it, and the guess at it once any article or count is dropped.
pub data Mention { typed: Text, guess: Noun }

// `entry` is the thing as it's stored. `as_given` differs from it if the word was its plural.
pub data Found { entry: Thing, as_given: Thing }

// The thing that has this word as its own name, and not as its plural.
pub spec fn named(word: Str, taught: [Thing]) -> Thing? {
  taught.first_where(thing => thing.key() == key_of(word))
    else familiar.first_where(thing => thing.key() == key_of(word))
}

pub fn meaning_of(mention: Mention, taught: [Thing]) -> Found? {
  as_exact_name(mention, taught) else look_up(mention.guess.word, taught)
}

// What the word means however it's typed, which leaves out step 1.
pub fn look_up(word: Str, taught: [Thing]) -> Found? {
  claim if named(word, taught) is some(thing)
      and (thing.noun.form is not :name
        or (not taught.any(other => other.noun.form is not :name and other.key() == key_of(word))
          and as_plural(key_of(word), taught) is none)) {
    result == Found { entry: thing, as_given: thing }
  }

  key = key_of(word)
  as_own_word(key, taught) else as_plural(key, taught) else as_any_name(key, taught)
}

fn as_exact_name(mention: Mention, taught: [Thing]) -> Found? {
  if mention.guess.word != mention.typed { return none }
  name = Noun { word: mention.typed, form: :name }
  as_stored(try taught.first_where(thing => thing.noun == name))
}

// A name counts here only if it has taken a familiar thing's place, as a dog called Cookie does.
fn as_own_word(key: Str, taught: [Thing]) -> Found? {
  if entry_for(key, familiar) is some(listed) {
    return as_stored(entry_for(key, taught) else listed)
  }

  as_stored(try taught.first_where(thing => thing.noun.form is not :name and thing.key() == key))
}

// A plural that things share belongs to the one that had it first. That's a familiar thing if
// there is one, and the taught things are kept in the order that they got their plurals.
fn as_plural(key: Str, taught: [Thing]) -> Found? {
  listed = first_with_plural(key, familiar) else {
    first = try first_with_plural(key, taught)
    return in_plural(first, spelled_as: first.noun)
  }

  // The family may have described it afresh, and given it another plural or none.
  entry = entry_for(listed.key(), taught) else listed
  in_plural(entry, spelled_as: if plural_key(entry.noun) == key { entry.noun } else { listed.noun })
}

// Only a name can have the key, once the other steps have found nothing.
fn as_any_name(key: Str, taught: [Thing]) -> Found? { as_stored(try entry_for(key, taught)) }

fn entry_for(key: Str, things: [Thing]) -> read Thing? {
  things.first_where(thing => thing.key() == key)
}

fn first_with_plural(key: Str, things: [Thing]) -> read Thing? {
  things.first_where(thing => plural_key(thing.noun) == key)
}

pub fn as_stored(entry: Thing) -> Found { Found { entry, as_given: entry } }

fn in_plural(entry: Thing, spelled_as: Noun) -> Found {
  :countable(_, plural) = spelled_as.form else panic("it was found by its plural")
  Found {
    entry,
    as_given: Thing { noun: Noun { word: plural, form: :several }, facts: entry.facts },
  }
}

// The facts of what the word means. If it means nothing, those of its plural will do, as when the
// family has taught "maracas" and then says that something is like a maraca.
pub fn facts_of(mention: Mention, taught: [Thing]) -> Facts? {
  if meaning_of(mention, taught) is some(found) { return found.entry.facts }
  noun = mention.guess
  :countable(_, plural) = noun.form else return none
  several = try look_up(plural, taught)?.entry
  if is_plural_of(several.noun, noun, taught) { several.facts } else { none }
}
