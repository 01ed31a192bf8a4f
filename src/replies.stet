// Makes sense of what the family types.
import unicode
import ./adjectives { Adjective, AdjectiveForms }
import ./articles
import ./choices { Choice, Question }
import ./events { Item }
import ./facts { Answer, Property }
import ./jobs { Job }
import ./noun_phrases { mention }
import ./nouns { Noun }
import ./spelling { ends_with_any, is_among, tidy }
import ./things { Mention, key_of }
import ./verbs { Verb, VerbForms }
import ./wordings { Wordings }

// Reads a choice among the wordings, or a correction such as "an ox, two oxen".
pub fn wording(line: Str, shown: Wordings) -> Noun? {
  if line.is_blank() or answer(line) == :yes { return shown.marked }
  if line.trim().to_int() is some(number) {
    return if 1 <= number <= 5 { shown.offered[number - 1] } else { none }
  }

  (one, some(two)) = line.cut_last(',') else return none
  (article, some(word)) = (try tidy(one)).cut(' ') else return none
  (count, some(plural)) = (try tidy(two)).cut(' ') else return none
  if not is_among(count.lower_ascii(), "two 2") or key_of(word) != key_of(shown.offered[0].word) {
    return none
  }

  Noun { word, form: :countable(try articles.Article.from_name(article.lower_ascii()), plural) }
}

pub fn verb(tidied: Str) -> Verb {
  lower = unicode.lower(tidied)
  Verb { plain: tidy(lower.trim_prefix("to ")) else lower }
}

// A capital is kept only on a word such as "French" or "Victorian".
pub fn adjective(tidied: Str) -> Adjective {
  is_proper = ends_with_any(tidied, "an ish ese French Dutch Welsh Greek Swiss Thai")
    and not is_among(tidied, "Clean Mean Lean Tan")

  Adjective { plain: if is_proper { Text(tidied) } else { unicode.lower(tidied) } }
}

// Reads a correction such as "swam / swimming / swims". An empty line accepts what was shown.
pub fn verb_forms(line: Str, shown: VerbForms) -> VerbForms? {
  if unicode.trim(line).is_empty() { return shown }
  (past, participle, present) = try three_forms(line, shown.plain)
  VerbForms { plain: shown.plain, past, participle, present }
}

// The same for "a big / bigger / biggest", whose first form has to be of the adjective that was
// shown.
pub fn adjective_forms(line: Str, shown: AdjectiveForms) -> AdjectiveForms? {
  if unicode.trim(line).is_empty() { return shown }
  (first, comparative, superlative) = try three_forms(line, shown.plain)
  (a_or_an, some(plain)) = first.cut(' ') else return none
  if key_of(plain) != key_of(shown.plain) { return none }
  article = try articles.Article.from_name(a_or_an.lower_ascii())
  AdjectiveForms { article, plain, comparative, superlative }
}

// Only their spaces are tidied, since a form such as "boxin'" has to stay as it's spelled.
fn three_forms(line: Str, plain: Str) -> (Text, Text, Text)? {
  // A word that has a slash of its own needs spaces around those that part its forms.
  separator = if plain.has('/') { " / " } else { "/" }
  forms = line.split_text(separator).map(form => unicode.words(form).join(" "))
  [first, second, third] = forms else return none
  if forms.all(form => tidy(form) is not none) { (first, second, third) } else { none }
}

pub fn answer(line: Str) -> Answer? {
  match line.trim().trim_chars(ascii_set(".!")).lower_ascii() {
    "y" | "yes" | "yeah" | "yep" => :yes
    "n" | "no" | "nope" => :no
    "?" | "maybe" | "sometimes" | "not sure" | "unsure" | "dunno" | "don't know" => :unsure
    else => none
  }
}

// Reads "like a trombone", whose noun is written as one that's packed would be.
pub fn likeness(line: Str) -> Mention? {
  tidied = try tidy(line)
  (first, some(other)) = tidied.cut(' ') else return none
  if first.lower_ascii() == "like" { mention(try tidy(other)) } else { none }
}

// The properties that are asked about all together, in the order of their numbers.
pub const extras = [Property.long, :big, :heavy, :loud, :shiny, :hollow, :soft, :sticky, :breakable]

// Reads a list of extras by number or name, such as "1, 4?" or "long and loud". One that's left out
// is false. Returns an answer for each of the extras.
pub fn extra_answers(line: Str) -> [Answer; 9]? {
  if answer(line) == :unsure { return [Answer.unsure; 9] }
  var answers = [Answer.no; 9]
  if answer(line) == :no { return answers }
  for word in line.lower_ascii().replace(",", " ").words() {
    if word is "and" | "none" | "0" { continue }
    name = word.trim_suffix("?")
    at = try find_extra(name)
    answers[at] = if name == word { :yes } else { :unsure }
  }

  answers
}

fn find_extra(name_or_number: Str) -> Int? {
  for at, extra in extras {
    if name_or_number == extra.name or name_or_number == "{at + 1}" { return at }
  }

  none
}

// Reads a reply such as "3", "raft 3" or "1 5". Returns none unless the question allows it.
pub fn choice(line: Str, question: Question) -> Choice? {
  claim if result is some(chosen) { question.allows(chosen) }

  lower = line.lower_ascii()
  words = unicode.words(lower)
  meant: Choice = match words {
    [] => :up_to_game
    ["0"] => :nothing
    _ if question is :what_to_save(_, _) => :save(try numbered_items(words))
    [number] => :try_out(try numbered_item(number), none)
    [way, number] => :try_out(try numbered_item(number), try way_off_rock(way))
    else => return none
  }

  if question.allows(meant) { meant } else { none }
}

fn numbered_item(number: Str) -> Item? {
  events.every_item().first_where(item => number == "{item + 1}")
}

fn numbered_items(numbers: [Str]) -> List<Item>? {
  var items = List<Item>()
  for number in numbers { items.push(try numbered_item(number)) }
  items
}

table way_off_rock(word: Str) -> Job? {
  "raft"   => :be_raft
  "noise"  => :call_help
  "signal" => :signal_help
  else     => none
}
