// Makes sense of what the family types.
import unicode
import ./adjectives { Adjective, AdjectiveForms }
import ./articles
import ./choices { Choice, Question }
import ./events { Item }
import ./facts { Answer, Property }
import ./jobs { Job }
import ./nouns { Noun }
import ./spelling { capitalize, ends_with_any, is_among }
import ./things { Mention, Thing, key_of }
import ./verbs { Verb, VerbForms }

// Tidies the spaces and the punctuation around a word. Returns none if there's no word there.
pub fn tidy(line: Str) -> Text? {
  word = unicode.words(unicode.trim_where(line, is_wrapping)).join(" ")
  if word.char_list().any(c => c.is_unsafe_to_print()) { return none }
  if word.char_list().any(c => unicode.is_letter(c) or c.is_digit()) { word } else { none }
}

fn is_wrapping(c: Char) -> Bool { c.is_space() or `.,;:!?…"'“”‘’«»`.contains("{c}") }

// Takes off any article, owner or count, since the story can't say "some two dogs", and guesses
// what kind of noun is left.
pub fn noun(tidied: Str) -> Noun {
  (determiner, with_count) = cut_determiner(tidied)
  uncounted = if determiner is "a" | "an" {
    without_plain_count(with_count)
  } else {
    without_count(with_count)
  }

  as_typed = tidy(uncounted) else Text(tidied)

  // A short word in capitals may be initials, but a long one is only shouting.
  word = if as_typed.size > 4 and as_typed == unicode.upper(as_typed) {
    unicode.lower(as_typed)
  } else {
    as_typed
  }

  (head, _) = word.cut_text(" of ")
  if uncounted != with_count { return Noun { word, form: :several } }
  if determiner is "a" | "an" | "one" | "1" { return nouns.countable(word) }
  if is_capitalized(word) and determiner == "the" { return Noun { word, form: :only_one } }
  if is_capitalized(word) and determiner == "" { return Noun { word, form: :name } }
  if head.ends_with("s") and not ends_with_any(head, "ss us is") {
    return Noun { word, form: :several }
  }

  is_stuff = determiner == "some" or is_among(spelling.split_last_word(head).1, usually_stuff)
  if is_stuff { Noun { word, form: :stuff } } else { nouns.countable(word) }
}

pub fn mention(tidied: Str) -> Mention { Mention { typed: tidied, guess: noun(tidied) } }

// Returns the word that stands in an article's place, in lower case, and what follows it.
fn cut_determiner(phrase: Str) -> (Text, Str) {
  (as_typed, some(rest)) = phrase.cut(' ') else return ("", phrase)
  first = as_typed.lower_ascii()
  is_determiner = match first {
    "a" | "an" | "the" | "some" | "my" | "our" | "your" => true
    "his" | "her" | "their" | "this" | "that" | "these" | "those" => not seems_a_name(phrase)

    // It's part of the noun in "one man band".
    "one" | "1" => is_familiar(rest) or not (rest.has(' ') or seems_a_name(phrase))
    else => false
  }

  if is_determiner { (first, rest) } else { ("", phrase) }
}

// "A" goes with a singular, so a number after it is part of the noun, as in "a three eyed fish".
// But there's no mistaking the count in "a dozen zorps" or "a 100 sausages".
fn without_plain_count(phrase: Str) -> Str {
  first = phrase.cut(' ').0.lower_ascii()
  rest = without_count(phrase)
  is_plain = first == "few"
    or is_among(first, round_counts)
    or (tidy(rest) is some(word) and things.is_familiar_plural(word))
  if is_plain { rest } else { phrase }
}

// A number before a singular, as in "two piece dress", is part of the noun.
fn without_count(phrase: Str) -> Str {
  if not nouns.may_be_plural(phrase) or seems_a_name(phrase) { return phrase }
  var rest = phrase
  while rest.cut(' ') is (first, some(after)) {
    word = first.lower_ascii()
    goes_on = rest.size < phrase.size and word is "and" | "one"
    starts_round = word == "one" and is_among(after.cut(' ').0.lower_ascii(), round_counts)
    if not (is_count(word) or goes_on or starts_round) { break }
    rest = after
  }

  rest
}

fn is_count(word: Str) -> Bool {
  is_in_digits(word)
    or is_among(word, counts)
    or (word.cut('-') is (tens, some(units))
      and is_among(tens, counts)
      and (units == "one" or is_among(units, counts)))
}

// As "1000" and "1,000" are.
fn is_in_digits(word: Str) -> Bool {
  groups = word.split(',').list()
  groups.all(group => not group.is_empty() and group.bytes.all(byte => byte.is_digit()))
    and (groups.size == 1 or (groups[0].size <= 3 and groups[1..].all(group => group.size == 3)))
}

const counts = """
  two three four five six seven eight nine ten eleven twelve thirteen fourteen fifteen sixteen
  seventeen eighteen nineteen twenty thirty forty fifty sixty seventy eighty ninety hundred
  thousand million billion dozen few several many
  """

const round_counts = "hundred thousand million billion dozen"

// As "Her Majesty" and "Three Musketeers" do.
fn seems_a_name(phrase: Str) -> Bool {
  (first, some(rest)) = phrase.cut(' ') else return false
  is_capitalized(first) and is_capitalized(rest) and not is_familiar(rest)
}

fn is_capitalized(word: Str) -> Bool { word != unicode.upper(word) and word[0] is 'A'..='Z' }

fn is_familiar(word: Str) -> Bool { things.look_up(word, []) is not none }

const usually_stuff = """
  water milk juice tea coffee lemonade sauce cream gravy mustard sugar salt flour oil soap shampoo
  paper paint glitter dust snow ice grass seaweed wool wood gold money homework furniture luggage
  underwear cheese bread soup rice pasta meat tape
  """

// The ways that a noun might be used, in the order that the family is shown them. Enter takes the
// one that's marked.
pub data Wordings { offered: [Noun; 5], marked: Noun }

const name_at = 3

pub fn wordings(guess: Noun) -> Wordings {
  word = guess.word
  offered = [
    if guess.form is :countable(_, _) { guess } else { nouns.countable(word) },
    Noun { word, form: :stuff },
    Noun { word, form: :several },
    Noun { word: capitalize(word), form: :name },
    Noun { word, form: :only_one },
  ]

  Wordings { offered, marked: guess }
}

// For a word that the game may know. The name is the word that was typed, so "Socks" offers that
// beside the wordings of a sock.
pub fn wordings_afresh(given: Mention, taught: [Thing]) -> Wordings {
  word = given.guess.word
  var shown = wordings(things.look_up(word, taught)?.entry.noun else given.guess)
  meant = things.meaning_of(given, taught)?.entry.noun else given.guess

  // A name such as "McDonald" keeps its capitals if it's typed without them.
  keeps_spelling = key_of(meant.word) == key_of(word) and not is_capitalized(word)
  shown.offered[name_at].word = capitalize(if keeps_spelling { meant.word } else { word })
  if meant.form is :name { shown.marked = shown.offered[name_at] }
  shown
}

// Reads a choice among the wordings, or a correction such as "an ox, two oxen".
pub fn wording(line: Str, shown: Wordings) -> Noun? {
  if line.is_blank() or answer(line) == :yes { return shown.marked }
  if line.trim().to_int() is some(number) {
    return if 1 <= number <= 5 { shown.offered[number - 1] } else { none }
  }

  (one, some(two)) = line.cut_last(',') else return none
  (article, some(word)) = (try tidy(one)).cut(' ') else return none
  (count, some(plural)) = (try tidy(two)).cut(' ') else return none
  if not is_among(count.lower_ascii(), "two 2") or key_of(word) != key_of(shown.offered[0].word) {
    return none
  }

  Noun { word, form: :countable(try articles.Article.from_name(article.lower_ascii()), plural) }
}

pub fn verb(tidied: Str) -> Verb {
  lower = unicode.lower(tidied)
  Verb { plain: tidy(lower.trim_prefix("to ")) else lower }
}

// A capital is kept only on a word such as "French" or "Victorian".
pub fn adjective(tidied: Str) -> Adjective {
  is_proper = ends_with_any(tidied, "an ish ese French Dutch Welsh Greek Swiss Thai")
    and not is_among(tidied, "Clean Mean Lean Tan")

  Adjective { plain: if is_proper { Text(tidied) } else { unicode.lower(tidied) } }
}

// Reads a correction such as "swam / swimming / swims". An empty line accepts what was shown.
pub fn verb_forms(line: Str, shown: VerbForms) -> VerbForms? {
  if unicode.trim(line).is_empty() { return shown }
  (past, participle, present) = try three_forms(line, shown.plain)
  VerbForms { plain: shown.plain, past, participle, present }
}

// The same for "a big / bigger / biggest", whose first form has to be of the adjective that was
// shown.
pub fn adjective_forms(line: Str, shown: AdjectiveForms) -> AdjectiveForms? {
  if unicode.trim(line).is_empty() { return shown }
  (first, comparative, superlative) = try three_forms(line, shown.plain)
  (a_or_an, some(plain)) = first.cut(' ') else return none
  if key_of(plain) != key_of(shown.plain) { return none }
  article = try articles.Article.from_name(a_or_an.lower_ascii())
  AdjectiveForms { article, plain, comparative, superlative }
}

// Only their spaces are tidied, since a form such as "boxin'" has to stay as it's spelled.
fn three_forms(line: Str, plain: Str) -> (Text, Text, Text)? {
  // A word that has a slash of its own needs spaces around those that part its forms.
  separator = if plain.has('/') { " / " } else { "/" }
  forms = line.split_text(separator).map(form => unicode.words(form).join(" "))
  [first, second, third] = forms else return none
  if forms.all(form => tidy(form) is not none) { (first, second, third) } else { none }
}

pub fn answer(line: Str) -> Answer? {
  match line.trim().trim_chars(ascii_set(".!")).lower_ascii() {
    "y" | "yes" | "yeah" | "yep" => :yes
    "n" | "no" | "nope" => :no
    "?" | "maybe" | "sometimes" | "not sure" | "unsure" | "dunno" | "don't know" => :unsure
    else => none
  }
}

// Reads "like a trombone", whose noun is written as one that's packed would be.
pub fn likeness(line: Str) -> Mention? {
  tidied = try tidy(line)
  (first, some(other)) = tidied.cut(' ') else return none
  if first.lower_ascii() == "like" { mention(try tidy(other)) } else { none }
}

// The properties that are asked about all together, in the order of their numbers.
pub const extras = [Property.long, :big, :heavy, :loud, :shiny, :hollow, :soft, :sticky, :breakable]

// Reads a list of extras by number or name, such as "1, 4?" or "long and loud". One that's left out
// is false. Returns an answer for each of the extras.
pub fn extra_answers(line: Str) -> [Answer; 9]? {
  if answer(line) == :unsure { return [Answer.unsure; 9] }
  var answers = [Answer.no; 9]
  if answer(line) == :no { return answers }
  for word in line.lower_ascii().replace(",", " ").words() {
    if word is "and" | "none" | "0" { continue }
    name = word.trim_suffix("?")
    at = try find_extra(name)
    answers[at] = if name == word { :yes } else { :unsure }
  }

  answers
}

fn find_extra(name_or_number: Str) -> Int? {
  for at, extra in extras {
    if name_or_number == extra.name or name_or_number == "{at + 1}" { return at }
  }

  none
}

// Reads a reply such as "3", "raft 3" or "1 5". Returns none unless the question allows it.
pub fn choice(line: Str, question: Question) -> Choice? {
  claim if result is some(chosen) { question.allows(chosen) }

  lower = line.lower_ascii()
  words = unicode.words(lower)
  meant: Choice = match words {
    [] => :up_to_game
    ["0"] => :nothing
    _ if question is :what_to_save(_, _) => :save(try numbered_items(words))
    [number] => :try_out(try numbered_item(number), none)
    [way, number] => :try_out(try numbered_item(number), try way_off_rock(way))
    else => return none
  }

  if question.allows(meant) { meant } else { none }
}

fn numbered_item(number: Str) -> Item? {
  events.every_item().first_where(item => number == "{item + 1}")
}

fn numbered_items(numbers: [Str]) -> List<Item>? {
  var items = List<Item>()
  for number in numbers { items.push(try numbered_item(number)) }
  items
}

table way_off_rock(word: Str) -> Job? {
  "raft"   => :be_raft
  "noise"  => :call_help
  "signal" => :signal_help
  else     => none
}
