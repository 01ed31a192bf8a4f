// Asks the family for their twelve words.
import ./adjectives { AdjectiveForms }
import ./asking { read_reply }
import ./blanks { Words }
import ./luggage { Luggage }
import ./memory { Lesson, Memory }
import ./noun_phrases
import ./nouns { Noun }
import ./replies
import ./spelling
import ./teaching
import ./things { Found, Thing }
import ./verbs { VerbForms }
import ./wordings

// `taught` starts as what was saved, and gains each lesson whether or not that can be saved.
type Interview { taught: Memory, luggage: Luggage = Luggage.new() }

// Asks for the words in a mixed order, as the party game does. It calls `on_learned` as soon as the
// family has described a new thing, or given a verb's forms.
pub fn ask_for_words(take taught: Memory, on_learned: fn(Lesson)) -> Words {
  Console.print("Give me twelve words. You'll see the story when I have them all.")
  var interview = Interview { taught }
  thing1 = interview.ask_for_thing(1, "any thing at all", on_learned)
  adjective1 = interview.ask_for_adjective(2, "like \"wobbly\"")
  thing2 = interview.ask_for_thing(3, "something in your house", on_learned)
  verb1 = interview.ask_for_verb(4, "like \"sneeze\"", on_learned)
  thing3 = interview.ask_for_thing(5, "something that you're fond of", on_learned)
  adjective2 = interview.ask_for_adjective(6, "to describe your left foot")
  thing4 = interview.ask_for_thing(7, "something from a shop", on_learned)
  verb2 = interview.ask_for_verb(8, "for something not to do in a library", on_learned)
  thing5 = interview.ask_for_thing(9, "something that won't fit in a pocket", on_learned)
  adjective3 = interview.ask_for_adjective(10, "to describe a neighbour")
  thing6 = interview.ask_for_thing(11, "the silliest that you can think of", on_learned)
  verb3 = interview.ask_for_verb(12, "any that you like", on_learned)
  Words {
    things: [thing1, thing2, thing3, thing4, thing5, thing6],
    verbs: [verb1, verb2, verb3],
    adjectives: [adjective1, adjective2, adjective3],
  }
}

fn Interview.ask_for_thing(edit self, number: Int, idea: Str, on_learned: fn(Lesson)) -> Thing {
  prompt(number, "A noun", idea)
  loop {
    given = noun_phrases.mention(read_word())
    found = things.meaning_of(given, @taught.things) else @ask_about_new(given.guess, on_learned)
    if found is some(thing) and @luggage.pack(thing, @taught.things) { return thing.as_given }
    Console.print("We've had that one. Give me a different noun:")
  }
}

// Returns none as soon as there's no point in asking more, since the thing couldn't be packed.
fn Interview.ask_about_new(edit self, guess: Noun, on_learned: fn(Lesson)) -> Found? {
  if @luggage.clash_with(guess, @taught.things) is not none { return none }
  Console.print("That's a new one on me!")
  noun = teaching.ask_for_wording(wordings.for_new(guess))

  // A wording that makes it a packed plural's singular is still worth learning.
  if @luggage.clash_with(noun, @taught.things) == :same_words { return none }

  // Only the wording can show that the family has described this already, as its plural.
  earlier =
    @taught.things.first_where(other => things.is_same_thing(noun, other.noun, @taught.things))
  thing = Thing { noun, facts: earlier?.facts else teaching.ask_for_facts(noun, @taught.things) }
  @learn(:thing(thing), on_learned)
  things.as_stored(thing)
}

fn Interview.ask_for_verb(edit self, number: Int, idea: Str, on_learned: fn(Lesson)) -> VerbForms {
  prompt(number, "A verb", idea)
  verb = replies.verb(read_plain_word("\"hop\", not \"hopping\"", word => {
    given = replies.verb(word)
    @taught.find_verb(given) is none and given.seems_inflected()
  }))

  if @taught.find_verb(verb) is some(forms) { return forms }
  if not verb.plain.has(' ') { return verb.guess_forms() }

  // Spelling doesn't show which word of a phrase takes the ending.
  forms = teaching.ask_about_verb(verb.guess_forms())
  @learn(:verb(forms), on_learned)
  forms
}

fn Interview.ask_for_adjective(self, number: Int, idea: Str) -> AdjectiveForms {
  prompt(number, "An adjective", idea)
  adjective = replies.adjective(read_plain_word("\"big\", not \"bigger\" or \"very big\"", word => {
    given = replies.adjective(word)
    @taught.find_adjective(given) is none and given.seems_inflected()
  }))

  @taught.find_adjective(adjective) else adjective.guess_forms()
}

fn Interview.learn(edit self, lesson: Lesson, on_learned: fn(Lesson)) {
  on_learned(lesson)
  @taught.learn(lesson)
}

fn read_word() -> Text { read_reply("I need a word. Try again:", spelling.tidy) }

fn prompt(number: Int, kind: Str, idea: Str) { Console.print("\n{number} of 12. {kind}, {idea}:") }

// Spelling can mislead, so a word that seems to have an ending is accepted if it's typed twice.
fn read_plain_word(example: Str, seems_inflected: fn(Str) -> Bool) -> Text {
  var word = read_word()
  while seems_inflected(word) {
    Console.print("I add the endings, so give me {example}. Or type yours again to keep it:")
    if replace(edit word, read_word()) == word { break }
  }

  word
}
