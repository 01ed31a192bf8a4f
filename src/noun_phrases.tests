import ./spelling { capitalize }

test "a noun's kind is guessed from how it was typed" {
  expect noun("a urinal") == nouns.countable("urinal")
  expect noun("an lens") == nouns.countable("lens")
  expect noun("SPATULA") == nouns.countable("spatula")
  expect noun("my UFO") == nouns.countable("UFO")
  expect noun("bag of crisps").form is :countable(_, _)
  expect noun("some gunk") == Noun { word: "gunk", form: :stuff }
  expect noun("orange juice").form == :stuff
  expect noun("tweezers").form == :several
  expect noun(each("two dogs", "12 dogs")) == Noun { word: "dogs", form: :several }
  expect noun("Elvis").form == :name
  expect noun("The Eiffel Tower") == Noun { word: "Eiffel Tower", form: :only_one }
}

const before_one = "a,an,the,my,our,your,his,her,their,this,that,one,1"

const before_several = "some,the,my,her,these,those,two,three,ten,eleven,twelve,twenty,forty-two,"
  + "2,365,a dozen,a few,several,many,a hundred and one,two million,my two,the six"

test "every familiar thing is recognised, whatever is said before it and however it's typed" {
  is_several = each(false, true)
  before = each((if is_several { before_several } else { before_one }).split(',').list())
  for thing in things.familiar {
    :countable(_, plural) = thing.noun.form else continue
    word = if is_several { plural } else { thing.noun.word }
    typed = "{before} {word}"
    for line in [typed, capitalize(typed), typed.upper_ascii()] {
      expect things.key_of(noun(line).word) == things.key_of(word)
    }
  }
}

const small_numbers = """
  one two three four five six seven eight nine ten eleven twelve thirteen fourteen fifteen sixteen
  seventeen eighteen nineteen
  """

const tens = ["twenty", "thirty", "forty", "fifty", "sixty", "seventy", "eighty", "ninety"]

fn in_words(number: Int) -> Text {
  for (size, name) in [
    (1_000_000_000, "billion"),
    (1_000_000, "million"),
    (1000, "thousand"),
    (100, "hundred"),
  ] {
    if number < size { continue }
    rest = number % size
    front = "{in_words(number / size)} {name}"
    return if rest == 0 {
      front
    } else if rest < 100 {
      "{front} and {in_words(rest)}"
    } else {
      "{front} {in_words(rest)}"
    }
  }

  if number < 20 { return small_numbers.words().list()[number - 1] }
  if number % 10 == 0 {
    tens[number / 10 - 2]
  } else {
    "{tens[number / 10 - 2]}-{in_words(number % 10)}"
  }
}

fn expect_count(count: Str) {
  for front in ["", "my ", "the "] {
    expect noun("{front}{count} zorps") == Noun { word: "zorps", form: :several }
  }

  expect noun("a {count} sausages") == Noun { word: "sausages", form: :several }
  expect noun("{count} piece jigsaw").word == "{count} piece jigsaw"
}

type Count = Int where 2 <= it < 1_000_000_000_000

test "any count before a plural is dropped, in words or in digits" (count: Count) {
  expect_count(each(in_words(count), "{count}", count.with_commas()))
}

test "so is any round count, however big" {
  power = 10.pow(each(1..12))
  for count in [in_words(power), in_words(power + 1), power.with_commas(), "one dozen"] {
    expect_count(count)
  }

  for count in ["{power}000000000000", "{power.with_commas()},000,000,000,000"] {
    expect_count(count)
  }
}

test "digits with commas anywhere else aren't a count, and nor is one by itself" {
  digits = ["1,2,3", "1,00", "1,0000", "1000,000", "1,,000", "1,00x"]
  word = "{each(digits[..] + ["one eyed", "one two", "one-two"])} zorps"
  expect noun(word).word == word
}

test "a number that's part of a noun is kept" {
  word = each("two piece dress", "one man band", "7 up", "One Direction", "Her Majesty", "ten")
  expect noun(word).word == word
}

const numbers = ["one", "three", "eight", "forty-two", "two hundred", "many", "1", "52", "1,000"]

fn expect_whole_after_article(phrase: Str) {
  for article in ["a", "An"] { expect noun("{article} {phrase}") == nouns.countable(phrase) }
}

test "after a or an, a number is part of a singular, whatever the noun looks like" {
  number = each(numbers)
  for thing in things.familiar {
    expect_whole_after_article("{number} eyed {thing.noun.word}")
    :countable(_, plural) = thing.noun.form else continue
    expect_whole_after_article("{number} eyed {plural}")

    // "52 TV" would be taken for shouting.
    singular = thing.noun.word.lower_ascii()
    if plural != thing.noun.word { expect_whole_after_article("{number} {singular}") }
  }
}

test "after a or an, a number is part of any noun that isn't on the game's list" (rest: Text) {
  ending = each("", "s", " dice", " sheep", "s of ice")
  phrase = tidy("{each(numbers)} zorp{rest}{ending}") else return
  expect_whole_after_article(phrase)
}

test "after a or an, a few words still start a count, and so does a number before a listed plural" {
  count = each("hundred", "Thousand", "million", "billion", "dozen", "few", "hundred and one")
  expect noun("a {count} zorps") == Noun { word: "zorps", form: :several }

  plural = each("sausages", "Geese", "sheep", "scissors", "rubber ducks")
  for number in ["100", "two hundred"] {
    for typed in ["a {number} {plural}", "a {number} '{plural}"] {
      expect noun(typed) == Noun { word: plural, form: :several }
    }
  }
}

test "what's left after an article is a word too" {
  expect tidy("her\u{2028}\u{feff}") is some(word) and not noun(word).word.is_blank()
  expect tidy(`a "banana"`) is some(quoted) and noun(quoted).word == "banana"
}
