import ./facts
import ./noun_phrases { noun }
import ./things { Thing }

test "the family can take the guess, choose another or correct it" {
  guess = nouns.countable("herb")
  shown = wordings.for_new(guess)
  expect wording(each("", "y", "1"), shown) == guess
  expect wording("4", shown) == Noun { word: "Herb", form: :name }
  expect wording("an herb, two herben", shown)?.form == :countable(:an, "herben")
  expect wording(each("0", "6", "no", "a cat, two cats", "the herb, two herbs"), shown) is none
}

test "the name that's offered afresh is the word that we typed" {
  taught = ["McDonald", "Socks"].map(word => Thing {
    noun: Noun { word, form: :name },
    facts: facts.Facts {},
  })

  (typed, name, marked) = each(
    ("Socks", "Socks", "Socks"),
    ("socks", "Socks", "a sock"),
    ("my Socks", "Socks", "a sock"),
    ("sock", "Sock", "a sock"),
    ("three mice", "Mice", "a mouse"),
    ("mcdonald", "McDonald", "McDonald"),
    ("Mcdonald", "Mcdonald", "Mcdonald"),
    ("zorps", "Zorps", "some zorps"),
  )

  shown = wordings.afresh(mention(typed), taught)
  expect wording("4", shown) == Noun { word: name, form: :name }
  expect wording("", shown)?.indefinite() == marked and shown.offered.has(shown.marked)
}

test "a correction is what the story says, to the letter, whatever was guessed" {
  spellings = each(["zorp", "Zorp", "ZORP"], ["ipod", "iPod", "Ipod"], ["ırmak", "Irmak", "IRMAK"])
  guess = wordings.for_new(nouns.countable(spellings[each(0..3)])).offered[each(0..5)]
  one = "{each("a", "an")} {spellings[each(0..3)]}"
  two = "two {spellings[each(0..3)]}en"
  expect wording("{one}, {two}", wordings.for_new(guess)) is some(corrected)
    and corrected.indefinite() == one
    and corrected.doubled() == two
}

test "verbs and adjectives lose their stray capitals" {
  expect verb("To Jump").plain == "jump"
  expect adjective("Smelly").plain == "smelly" and adjective("French").plain == "French"
}

test "a verb's forms are accepted with Enter, or are all typed and kept as spelled" {
  shown = verb("kick box").guess_forms()
  expect verb_forms(each("", " \t", "\u{a0}"), shown) == shown
  expect verb_forms(
    each("KO'd / kick boxin' / Kick Boxes", " KO'd/kick \t boxin'/  Kick Boxes "),
    shown,
  )
    == VerbForms {
      plain: "kick box",
      past: "KO'd",
      participle: "kick boxin'",
      present: "Kick Boxes",
    }
}

test "no other line is an answer about a verb's forms" {
  line = each(
    "y",
    "boxed",
    "boxed / boxing",
    "boxed, boxing, boxes",
    "boxed / boxing / boxes / box",
    "boxed / boxing / boxes /",
    "boxed /  / boxes",
    "/ /",
    "? / ? / ?",
    "boxed / boxing / box\u{1b}[2Jes",
  )

  expect verb_forms(line, verb("kick box").guess_forms()) is none
}

test "a verb with a slash in it can be put right" {
  shown = verb("hop/skip about").guess_forms()
  expect verb_forms("hopped/skipped about / hopping/skipping about / hops/skips about", shown)
    is some(VerbForms { past: "hopped/skipped about", present: "hops/skips about", .. })
}

test "an adjective's first form is a or an, and then that adjective" {
  shown = adjective("sky blue").guess_forms()
  expect adjective_forms("", shown) == shown
  expect adjective_forms("An  Sky Blue/sky bluer/sky bluest", shown) == AdjectiveForms {
    article: :an,
    plain: "Sky Blue",
    comparative: "sky bluer",
    superlative: "sky bluest",
  }

  first = each("sky blue", "the sky blue", "a", "a sky", "a sky blue wave", "asky blue", "a red")
  expect adjective_forms("{first} / sky bluer / sky bluest", shown) is none
  expect adjective_forms("a sky blue / sky bluer", shown) is none
}

test "an answer is yes, no or not sure, and nothing else counts as one" {
  expect [answer("Yes!"), answer(" n"), answer("?")] == [some(Answer.yes), some(:no), some(:unsure)]
  expect answer(each("", "banana", "yes no")) is none
}

test "extras are picked by number or name" {
  expect extra_answers("1, 9? and Loud") == [:yes, :no, :no, :yes, :no, :no, :no, :no, :unsure]
  expect extra_answers(each("", "none", "no")) == [Answer.no; 9]
  expect extra_answers("?") == [Answer.unsure; 9]
  expect extra_answers(each("10", "yes", "not loud")) is none
}

test "a likeness is the word like, in any case, and then a noun" {
  line = each("like a trombone", "Like trombone!", " LIKE \t MY TROMBONE ", `"like a 'trombone'"`)
  expect likeness(line)?.guess == nouns.countable("trombone")
  expect likeness("like two dogs")?.guess == Noun { word: "dogs", form: :several }
}

test "no other line is a likeness" {
  line = each("", "like", " Like? ", "like --", "likely", "liked it", "unlike a dog", "a dog")
  expect likeness(line) is none
}

test "whatever can be packed is read in the same way after like" (line: Text) {
  expect likeness("like {line}") == tidy(line).map(word => mention(word))
}

test "any line can be read" (line: Text) {
  _ = likeness(line)
  _ = extra_answers(line)
  word = tidy(line) else return
  guess = noun(word)
  _ = wording(line, wordings.for_new(guess))
  _ = verb_forms(line, verb(word).guess_forms())
  _ = adjective_forms(line, adjective(word).guess_forms())
  expect [guess.word, verb(word).plain, adjective(word).plain].all(text => not text.is_blank())
}

test "whatever is dropped from the front of a line, what's left is a tidy word" (rest: Text) {
  front = each("a", "my", "her", "one", "two", "to")
  word = tidy("{front} {each(rest, "--", "'{rest}s'")}") else return
  for left in [noun(word).word, verb(word).plain] { expect tidy(left) == left }
}

test "a problem takes the number of a listed thing, 0 or Enter" {
  question = Question.what_to_try(:tent, [0, 2, 5])
  expect choice("3", question) == :try_out(2, none)
  expect choice(" 6\t", question) == :try_out(5, none)
  expect choice("0", question) == :nothing
  expect choice(each("", "  "), question) == :up_to_game
  expect choice(each("2", "7", "-1", "1 3", "1 1", "0 0", "13", "yes", "raft 3"), question) is none
}

test "on the rock we also say how" {
  question = Question.what_to_try(:rock, [0, 2])
  expect choice("raft 3", question) == :try_out(2, :be_raft)
  expect choice("Noise  1", question) == :try_out(0, :call_help)
  expect choice("signal 1", question) == :try_out(0, :signal_help)
  expect choice("0", question) == :nothing and choice("", question) == :up_to_game
  slip = each("1", "raft", "raft 2", "raft 0", "3 raft", "paddle 1", "raft 1 3")
  expect choice(slip, question) is none
}

test "the tide takes different listed numbers, up to its limit" {
  question = Question.what_to_save(2, [0, 2, 4])
  expect choice("5 1", question) == :save([4, 0]) and choice("3", question) == :save([2])
  expect choice("0", question) == :nothing and choice("", question) == :up_to_game
  expect choice(each("1 3 5", "3 3", "1 2", "0 1", "1,5", "15", "raft 1"), question) is none
  expect choice("1 3", :what_to_save(1, [0, 2, 4])) is none
}
