// Asks the family for their words, about the things that the game doesn't know, and for their
// choices.
import io
import system
import ./adjectives { AdjectiveForms }
import ./blanks { Words }
import ./choices { Choice, Problem, Question }
import ./events { Item }
import ./facts { Answer, Answers, Facts, Property }
import ./memory { Lesson, Memory }
import ./noun_phrases
import ./nouns { Noun }
import ./replies
import ./spelling
import ./things { Mention, Thing }
import ./trip { Trip }
import ./verbs { VerbForms }
import ./wordings { Wordings }

pub data InputEnded {}

// Asks for the words in a mixed order, as the party game does. It calls `on_learned` as soon as the
// family has described a new thing, or given a verb's forms.
pub fn ask_for_words(take taught: Memory, on_learned: fn(Lesson)) -> Words {
  Console.print("Give me twelve words. You'll see the story when I have them all.")
  var packing = Packing { known: copy taught.things }
  thing1 = packing.ask_for_thing(1, "any thing at all", on_learned)
  adjective1 = ask_for_adjective(2, "like \"wobbly\"", taught)
  thing2 = packing.ask_for_thing(3, "something in your house", on_learned)
  verb1 = ask_for_verb(4, "like \"sneeze\"", edit taught, on_learned)
  thing3 = packing.ask_for_thing(5, "something that you're fond of", on_learned)
  adjective2 = ask_for_adjective(6, "to describe your left foot", taught)
  thing4 = packing.ask_for_thing(7, "something from a shop", on_learned)
  verb2 = ask_for_verb(8, "for something not to do in a library", edit taught, on_learned)
  thing5 = packing.ask_for_thing(9, "something that won't fit in a pocket", on_learned)
  adjective3 = ask_for_adjective(10, "to describe a neighbour", taught)
  thing6 = packing.ask_for_thing(11, "the silliest that you can think of", on_learned)
  verb3 = ask_for_verb(12, "any that you like", edit taught, on_learned)
  Words {
    things: [thing1, thing2, thing3, thing4, thing5, thing6],
    verbs: [verb1, verb2, verb3],
    adjectives: [adjective1, adjective2, adjective3],
  }
}

// Reads lines until one makes sense, and prints the hint after each that doesn't.
fn read_reply<T: Owned>(hint: Str, understand: fn(Str) -> T?) -> T {
  loop {
    line = io.read_stdin_line(system.no_limit) else fail InputEnded {}
    if line.utf8() is some(text) and understand(text) is some(reply) { return reply }
    Console.print(hint)
  }
}

fn read_word() -> Text { read_reply("I need a word. Try again:", spelling.tidy) }

fn prompt(number: Int, kind: Str, idea: Str) { Console.print("\n{number} of 12. {kind}, {idea}:") }

// Spelling can mislead, so a word that seems to have an ending is accepted if it's typed twice.
fn read_plain_word(example: Str, seems_inflected: fn(Str) -> Bool) -> Text {
  var word = read_word()
  while seems_inflected(word) {
    Console.print("I add the endings, so give me {example}. Or type yours again to keep it:")
    if replace(edit word, read_word()) == word { break }
  }

  word
}

fn ask_for_verb(number: Int, idea: Str, edit taught: Memory, on_learned: fn(Lesson)) -> VerbForms {
  prompt(number, "A verb", idea)
  verb = replies.verb(read_plain_word("\"hop\", not \"hopping\"", word => {
    given = replies.verb(word)
    taught.find_verb(given) is none and given.seems_inflected()
  }))

  if taught.find_verb(verb) is some(forms) { return forms }
  if not verb.plain.has(' ') { return verb.guess_forms() }

  // Spelling doesn't show which word of a phrase takes the ending.
  forms = ask_about_verb(verb.guess_forms())
  on_learned(:verb(forms))
  taught.learn(:verb(forms))
  forms
}

fn ask_for_adjective(number: Int, idea: Str, taught: Memory) -> AdjectiveForms {
  prompt(number, "An adjective", idea)
  adjective = replies.adjective(read_plain_word("\"big\", not \"bigger\" or \"very big\"", word => {
    given = replies.adjective(word)
    taught.find_adjective(given) is none and given.seems_inflected()
  }))

  taught.find_adjective(adjective) else adjective.guess_forms()
}

pub fn ask_about_verb(shown: VerbForms) -> VerbForms {
  show_forms(shown.past, shown.participle, shown.present)
  read_reply(
    "Type all three forms with slashes between, or just press Enter:",
    line => replies.verb_forms(line, shown),
  )
}

pub fn ask_about_adjective(shown: AdjectiveForms) -> AdjectiveForms {
  show_forms(shown.with_article(), shown.comparative, shown.superlative)
  read_reply(
    "Type all three forms, starting with \"a {shown.plain}\" or \"an {shown.plain}\", with slashes "
      + "between. Or just press Enter:",
    line => replies.adjective_forms(line, shown),
  )
}

fn show_forms(first: Str, second: Str, third: Str) {
  Console.print("Do these sound right?")
  Console.print("{first} / {second} / {third}")
  Console.print("Press Enter if so. Or type all three in that order, with slashes between.")
}

type Packing { known: List<Thing>, packed: List<things.Found> = [] }

// Two of one thing, or two that are called the same, would make it look as though a lost one had
// come back.
fn Packing.ask_for_thing(edit self, number: Int, idea: Str, on_learned: fn(Lesson)) -> Thing {
  prompt(number, "A noun", idea)
  loop {
    if @identify(noun_phrases.mention(read_word()), on_learned) is some(found)
        and not @has(found.entry.noun)
        and not @has_one_called(found.as_given.noun) {
      @packed.push(found)
      return found.as_given
    }

    Console.print("We've had that one. Give me a different noun:")
  }
}

fn Packing.has(self, noun: Noun) -> Bool {
  @packed.any(other => things.is_same_thing(noun, other.entry.noun, @known))
}

fn Packing.has_one_called(self, noun: Noun) -> Bool {
  @packed.any(other => blanks.are_called_alike(noun, other.as_given.noun))
}

// Looks the thing up, or else asks about it. Returns none if it's plainly packed already, so that
// no questions are wasted on it.
fn Packing.identify(edit self, given: Mention, on_learned: fn(Lesson)) -> things.Found? {
  if things.meaning_of(given, @known) is some(found) { return found }
  if @has(given.guess) or @has_one_called(given.guess) { return none }
  Console.print("That's a new one on me!")
  noun = ask_for_wording(wordings.for_new(given.guess))
  if @has_one_called(noun) { return none }

  // Only the wording can show that the family has described this already, as its plural.
  earlier = @known.first_where(other => things.is_same_thing(noun, other.noun, @known))
  thing = Thing { noun, facts: earlier?.facts else ask_for_facts(noun, @known) }
  on_learned(:thing(thing))
  @known.push(thing)
  things.Found { entry: thing, as_given: thing }
}

// Asks up to six questions, or five about a creature.
pub fn ask_about(given: Mention, taught: [Thing]) -> Thing {
  noun = ask_for_wording(wordings.afresh(given, taught))
  Thing { noun, facts: ask_for_facts(noun, taught) }
}

// Stops as soon as the family says what the thing is like. The answers that they've given stand.
fn ask_for_facts(noun: Noun, taught: [Thing]) -> Facts {
  var answers: Answers = Map()
  for property in [Property.creature, :floats, :bends, :edible] {
    if answers.has(property) { continue }
    Console.print("{question_about(noun, property, answers)}? (y, n, or ? if you're not sure)")
    if answers.is_empty() {
      Console.print("Or, at any of these questions, type what it's like, as in: like a trombone")
    }

    match read_description("y, n or ?", taught, replies.answer) {
      :like(other) => return other.except_for(answers)
      :answered(answer) => answers[property] = answer
    }

    if answers.get(:creature) == :yes { answers[:edible] = :no }
  }

  match ask_for_extras(noun.definite(), taught) {
    :like(other) => return other.except_for(answers)
    :answered(extras) => for at, answer in extras { answers[replies.extras[at]] = answer }
  }

  Facts {}.except_for(answers)
}

fn question_about(noun: Noun, property: Property, so_far: Answers) -> Text {
  the = noun.definite()
  is_plural = noun.form is :several
  does = if is_plural { "Do" } else { "Does" }
  match property {
    :creature if is_plural => "Are {the} people or animals"
    :creature => "Is {the} a person or an animal"
    :floats if so_far.get(:creature) == :yes => "{does} {the} float or swim"
    :floats => "{does} {the} float"
    :bends => "{does} {the} bend easily"
    :edible => "Can you eat {the}"
    else => panic("the extras are asked about together")
  }
}

// A reply to a question about a thing's properties. `like` has the other thing's facts.
type Description<T> = answered(T) | like(Facts)

fn read_description<T: Owned>(
  how: Str,
  taught: [Thing],
  understand: fn(Str) -> T?,
) -> Description<T> {
  read_reply("Type {how}, or type \"like\" and a thing that I know:", line => {
    other = replies.likeness(line) else return some(Description.answered(try understand(line)))
    if things.facts_of(other, taught) is some(known) { return some(Description.like(known)) }
    Console.print("I don't know that one.")
    none
  })
}

fn ask_for_wording(shown: Wordings) -> Noun {
  Console.print("Which sounds right? Type its number, or press Enter for the one marked *.")
  for at, noun in shown.offered {
    example = match noun.form {
      :countable(_, plural) => ", two {plural}"
      :stuff => " (as in \"some sand\")"
      :several => " (as in \"some socks\")"
      :name => " (a name)"
      :only_one => " (there's only one)"
    }

    Console.print(
      "  {if noun == shown.marked { "*" } else { " " }} {at + 1}  {noun.indefinite()}{example}"
    )
  }

  Console.print("Or put me right, like this: an ox, two oxen")
  read_reply(
    "Type a number from 1 to 5, or just press Enter:",
    line => replies.wording(line, shown),
  )
}

fn ask_for_extras(the: Str, taught: [Thing]) -> Description<[Answer; 9]> {
  Console.print("And which of these describe {the}?")
  for at, extra in replies.extras { Console.print("    {at + 1}  {extra.name}: {extra.meaning}") }
  Console.print(
    "Type all the numbers that do, like 1 4 5. Press Enter for none, or ? if you're not sure."
  )
  read_description(
    "numbers from 1 to 9 with spaces between, or just press Enter",
    taught,
    replies.extra_answers,
  )
}

// Every line is indented, which sets it apart from the story.
pub fn ask_for_choice(question: Question, words: Words, so_far: Trip) -> Choice {
  (heading, listed, how) = match question {
    :what_to_try(:rock, listed) =>
      (Text(asking(:rock)), listed, "raft N, noise N or signal N, 0 to give up")
    :what_to_try(problem, listed) =>
      (Text(asking(problem)), listed, "one of those numbers, 0 to give up")
    :what_to_save(limit, listed) => (
      "What shall we save? We may take {limit.with_noun("thing", "things")}.",
      listed,
      if limit == 1 {
        "one of those numbers, 0 for none"
      } else {
        "one or two different numbers, 0 for none"
      },
    )
  }

  Console.print("\n  {heading}")
  for item in listed {
    Console.print("    {item + 1}  {listing(item, words, so_far)}")
  }

  Console.print("  Type {how}, or Enter to let me pick:")
  read_reply("  I need {how}, or Enter:", line => replies.choice(line, question))
}

table asking(problem: Problem) -> Str {
  :tent     => "What shall we hold up the tent with?"
  :gull     => "What shall we scare the gull with?"
  :wind     => "What shall we hold the tent down with?"
  :supper   => "What shall we have for supper?"
  :dark     => "What shall we light our way with?"
  :drip     => "What shall we catch the drip in?"
  :cold     => "What shall we keep warm with?"
  :rock     => "How shall we get off the rock, and with what?"
  :paddling => "We're afloat. What shall we paddle with?"
}

fn listing(item: Item, words: Words, so_far: Trip) -> Text {
  the = blanks.definite(words.things[item].noun)
  if so_far.fate(item) == :broken { return "the pieces of {the}" }
  if item == so_far.pole() { "{the} (the tent's pole)" } else { the }
}
