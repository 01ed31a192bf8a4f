// The questions by which the family teaches the game a thing, a verb or an adjective.
import ./adjectives { AdjectiveForms }
import ./asking { read_reply }
import ./facts { Answer, Answers, Facts, Property }
import ./nouns { Noun }
import ./replies
import ./things { Mention, Thing }
import ./verbs { VerbForms }
import ./wordings { Wordings }

// Asks up to six questions, or five about a creature.
pub fn ask_about_thing(given: Mention, taught: [Thing]) -> Thing {
  noun = ask_for_wording(wordings.afresh(given, taught))
  Thing { noun, facts: ask_for_facts(noun, taught) }
}

pub fn ask_for_wording(shown: Wordings) -> Noun {
  Console.print("Which sounds right? Type its number, or press Enter for the one marked *.")
  for at, noun in shown.offered {
    example = match noun.form {
      :countable(_, plural) => ", two {plural}"
      :stuff => " (as in \"some sand\")"
      :several => " (as in \"some socks\")"
      :name => " (a name)"
      :only_one => " (there's only one)"
    }

    Console.print(
      "  {if noun == shown.marked { "*" } else { " " }} {at + 1}  {noun.indefinite()}{example}"
    )
  }

  Console.print("Or put me right, like this: an ox, two oxen")
  read_reply(
    "Type a number from 1 to 5, or just press Enter:",
    line => replies.wording(line, shown),
  )
}

// Stops as soon as the family says what the thing is like. The answers that they've given stand.
pub fn ask_for_facts(noun: Noun, taught: [Thing]) -> Facts {
  var answers: Answers = Map()
  for property in [Property.creature, :floats, :bends, :edible] {
    if answers.has(property) { continue }
    Console.print("{question_about(noun, property, answers)}? (y, n, or ? if you're not sure)")
    if answers.is_empty() {
      Console.print("Or, at any of these questions, type what it's like, as in: like a trombone")
    }

    match read_description("y, n or ?", taught, replies.answer) {
      :like(other) => return other.except_for(answers)
      :answered(answer) => answers[property] = answer
    }

    if answers.get(:creature) == :yes { answers[:edible] = :no }
  }

  match ask_for_extras(noun.definite(), taught) {
    :like(other) => return other.except_for(answers)
    :answered(extras) => for at, answer in extras { answers[replies.extras[at]] = answer }
  }

  Facts {}.except_for(answers)
}

fn question_about(noun: Noun, property: Property, so_far: Answers) -> Text {
  the = noun.definite()
  is_plural = noun.form is :several
  does = if is_plural { "Do" } else { "Does" }
  match property {
    :creature if is_plural => "Are {the} people or animals"
    :creature => "Is {the} a person or an animal"
    :floats if so_far.get(:creature) == :yes => "{does} {the} float or swim"
    :floats => "{does} {the} float"
    :bends => "{does} {the} bend easily"
    :edible => "Can you eat {the}"
    else => panic("the extras are asked about together")
  }
}

// A reply to a question about a thing's properties. `like` has the other thing's facts.
type Description<T> = answered(T) | like(Facts)

fn read_description<T: Owned>(
  how: Str,
  taught: [Thing],
  understand: fn(Str) -> T?,
) -> Description<T> {
  read_reply("Type {how}, or type \"like\" and a thing that I know:", line => {
    other = replies.likeness(line) else return some(Description.answered(try understand(line)))
    if things.facts_of(other, taught) is some(known) { return some(Description.like(known)) }
    Console.print("I don't know that one.")
    none
  })
}

fn ask_for_extras(the: Str, taught: [Thing]) -> Description<[Answer; 9]> {
  Console.print("And which of these describe {the}?")
  for at, extra in replies.extras { Console.print("    {at + 1}  {extra.name}: {extra.meaning}") }
  Console.print(
    "Type all the numbers that do, like 1 4 5. Press Enter for none, or ? if you're not sure."
  )
  read_description(
    "numbers from 1 to 9 with spaces between, or just press Enter",
    taught,
    replies.extra_answers,
  )
}

pub fn ask_about_verb(shown: VerbForms) -> VerbForms {
  show_forms(shown.past, shown.participle, shown.present)
  read_reply(
    "Type all three forms with slashes between, or just press Enter:",
    line => replies.verb_forms(line, shown),
  )
}

pub fn ask_about_adjective(shown: AdjectiveForms) -> AdjectiveForms {
  show_forms(shown.with_article(), shown.comparative, shown.superlative)
  read_reply(
    "Type all three forms, starting with \"a {shown.plain}\" or \"an {shown.plain}\", with slashes "
      + "between. Or just press Enter:",
    line => replies.adjective_forms(line, shown),
  )
}

fn show_forms(first: Str, second: Str, third: Str) {
  Console.print("Do these sound right?")
  Console.print("{first} / {second} / {third}")
  Console.print("Press Enter if so. Or type all three in that order, with slashes between.")
}
