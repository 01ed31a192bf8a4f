// The game's own list of things, which is in familiar.txt.
part of things

const familiar_list: Str = embed "familiar.txt"

// A mistake in the list stops the build.
pub const familiar: List<Thing> = parse_list(familiar_list)

// As "sausages", "sheep" and "scissors" are, and "bus" isn't.
pub fn is_familiar_plural(word: Str) -> Bool {
  key = key_of(word)
  first_with_plural(key, familiar) is not none or entry_for(key, familiar)?.noun.form == :several
}

fn parse_list(list: Str) -> List<Thing> {
  var things = List<Thing>()
  for line in list.lines() {
    if line.is_blank() or line.starts_with("#") { continue }
    (phrases, some(properties)) = line.cut(':') else panic("a line of the list has no colon")
    known = facts.parse(properties) else panic("the list has an unknown property")
    for phrase in phrases.split(',') {
      things.push(Thing { noun: parse_noun(phrase.trim()), facts: known })
    }
  }

  things
}

fn parse_noun(phrase: Str) -> Noun {
  match phrase.cut(' ') {
    ("a", some(word)) => Noun { word, form: :countable(:a, nouns.plural_of(word)) }
    ("an", some(word)) => Noun { word, form: :countable(:an, nouns.plural_of(word)) }
    ("some", some(word)) => Noun { word, form: :stuff }
    ("several", some(word)) => Noun { word, form: :several }
    ("the", some(word)) => Noun { word, form: :only_one }
    else => Noun { word: phrase, form: :name }
  }
}
