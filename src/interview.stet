// Asks the family for their twelve words.
import ./adjectives { AdjectiveForms }
import ./asking { read_reply }
import ./blanks { Words }
import ./memory { Lesson, Memory }
import ./noun_phrases
import ./nouns { Noun }
import ./replies
import ./spelling
import ./teaching
import ./things { Mention, Thing }
import ./verbs { VerbForms }
import ./wordings

// Asks for the words in a mixed order, as the party game does. It calls `on_learned` as soon as the
// family has described a new thing, or given a verb's forms.
pub fn ask_for_words(take taught: Memory, on_learned: fn(Lesson)) -> Words {
  Console.print("Give me twelve words. You'll see the story when I have them all.")
  var packing = Packing { known: copy taught.things }
  thing1 = packing.ask_for_thing(1, "any thing at all", on_learned)
  adjective1 = ask_for_adjective(2, "like \"wobbly\"", taught)
  thing2 = packing.ask_for_thing(3, "something in your house", on_learned)
  verb1 = ask_for_verb(4, "like \"sneeze\"", edit taught, on_learned)
  thing3 = packing.ask_for_thing(5, "something that you're fond of", on_learned)
  adjective2 = ask_for_adjective(6, "to describe your left foot", taught)
  thing4 = packing.ask_for_thing(7, "something from a shop", on_learned)
  verb2 = ask_for_verb(8, "for something not to do in a library", edit taught, on_learned)
  thing5 = packing.ask_for_thing(9, "something that won't fit in a pocket", on_learned)
  adjective3 = ask_for_adjective(10, "to describe a neighbour", taught)
  thing6 = packing.ask_for_thing(11, "the silliest that you can think of", on_learned)
  verb3 = ask_for_verb(12, "any that you like", edit taught, on_learned)
  Words {
    things: [thing1, thing2, thing3, thing4, thing5, thing6],
    verbs: [verb1, verb2, verb3],
    adjectives: [adjective1, adjective2, adjective3],
  }
}

fn read_word() -> Text { read_reply("I need a word. Try again:", spelling.tidy) }

fn prompt(number: Int, kind: Str, idea: Str) { Console.print("\n{number} of 12. {kind}, {idea}:") }

// Spelling can mislead, so a word that seems to have an ending is accepted if it's typed twice.
fn read_plain_word(example: Str, seems_inflected: fn(Str) -> Bool) -> Text {
  var word = read_word()
  while seems_inflected(word) {
    Console.print("I add the endings, so give me {example}. Or type yours again to keep it:")
    if replace(edit word, read_word()) == word { break }
  }

  word
}

fn ask_for_verb(number: Int, idea: Str, edit taught: Memory, on_learned: fn(Lesson)) -> VerbForms {
  prompt(number, "A verb", idea)
  verb = replies.verb(read_plain_word("\"hop\", not \"hopping\"", word => {
    given = replies.verb(word)
    taught.find_verb(given) is none and given.seems_inflected()
  }))

  if taught.find_verb(verb) is some(forms) { return forms }
  if not verb.plain.has(' ') { return verb.guess_forms() }

  // Spelling doesn't show which word of a phrase takes the ending.
  forms = teaching.ask_about_verb(verb.guess_forms())
  on_learned(:verb(forms))
  taught.learn(:verb(forms))
  forms
}

fn ask_for_adjective(number: Int, idea: Str, taught: Memory) -> AdjectiveForms {
  prompt(number, "An adjective", idea)
  adjective = replies.adjective(read_plain_word("\"big\", not \"bigger\" or \"very big\"", word => {
    given = replies.adjective(word)
    taught.find_adjective(given) is none and given.seems_inflected()
  }))

  taught.find_adjective(adjective) else adjective.guess_forms()
}

type Packing { known: List<Thing>, packed: List<things.Found> = [] }

// Two of one thing, or two that are called the same, would make it look as though a lost one had
// come back.
fn Packing.ask_for_thing(edit self, number: Int, idea: Str, on_learned: fn(Lesson)) -> Thing {
  prompt(number, "A noun", idea)
  loop {
    if @identify(noun_phrases.mention(read_word()), on_learned) is some(found)
        and not @has(found.entry.noun)
        and not @has_one_called(found.as_given.noun) {
      @packed.push(found)
      return found.as_given
    }

    Console.print("We've had that one. Give me a different noun:")
  }
}

fn Packing.has(self, noun: Noun) -> Bool {
  @packed.any(other => things.is_same_thing(noun, other.entry.noun, @known))
}

fn Packing.has_one_called(self, noun: Noun) -> Bool {
  @packed.any(other => blanks.are_called_alike(noun, other.as_given.noun))
}

// Looks the thing up, or else asks about it. Returns none if it's plainly packed already, so that
// no questions are wasted on it.
fn Packing.identify(edit self, given: Mention, on_learned: fn(Lesson)) -> things.Found? {
  if things.meaning_of(given, @known) is some(found) { return found }
  if @has(given.guess) or @has_one_called(given.guess) { return none }
  Console.print("That's a new one on me!")
  noun = teaching.ask_for_wording(wordings.for_new(given.guess))
  if @has_one_called(noun) { return none }

  // Only the wording can show that the family has described this already, as its plural.
  earlier = @known.first_where(other => things.is_same_thing(noun, other.noun, @known))
  thing = Thing { noun, facts: earlier?.facts else teaching.ask_for_facts(noun, @known) }
  on_learned(:thing(thing))
  @known.push(thing)
  things.Found { entry: thing, as_given: thing }
}
