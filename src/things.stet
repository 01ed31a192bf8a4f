// The things that the game knows, from its own list or because a family taught it.
import unicode
import ./facts { Facts }
import ./nouns { Noun }

part things_familiar, things_lessons, things_meanings

pub data Thing { noun: Noun, facts: Facts }

// Two spellings are the same word if they have the same key. A name is saved with a capital, and
// the capital of a Turkish ı is I, so that has to count as an i.
pub fn key_of(word: Str) -> Text { unicode.name_key(word).replace("ı", "i") }

pub fn Thing.key(self) -> Text { key_of(@noun.word) }

// They're different words, and neither is the other's plural. It's what the proofs go by.
pub spec fn are_different(one: Noun, other: Noun) -> Bool {
  key_of(one.word) != key_of(other.word)
    and not (one.form is :countable(_, plural)
      and other.form is :several
      and key_of(plural) == key_of(other.word))
    and not (other.form is :countable(_, plural)
      and one.form is :several
      and key_of(plural) == key_of(one.word))
}

// A family may teach "zorps" before "zorp", so a thing's entry can be either.
pub fn is_same_thing(one: Noun, other: Noun, taught: [Thing]) -> Bool {
  claim if are_different(one, other) { not result }

  (one.form is :name) == (other.form is :name)
    and (key_of(one.word) == key_of(other.word)
      or is_plural_of(one, other, taught)
      or is_plural_of(other, one, taught))
}

// A name such as "Jaws", or a word on the game's own list such as "glasses", is a thing in its own
// right.
fn is_plural(noun: Noun) -> Bool {
  noun.form is :several and entry_for(key_of(noun.word), familiar) is none
}

fn is_plural_of(several: Noun, one: Noun, taught: [Thing]) -> Bool {
  if several.form is not :several { return false }
  key = key_of(several.word)
  if plural_key(one) != key or not is_plural(several) { return false }
  first = as_plural(key, taught) else return true
  first.entry.key() == key_of(one.word)
}

fn plural_key(noun: Noun) -> Text? {
  if noun.form is :countable(_, plural) { key_of(plural) } else { none }
}
