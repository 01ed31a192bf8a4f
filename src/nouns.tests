test "plurals" {
  (singular, plural) = each(
    ("trombone", "trombones"),
    ("box", "boxes"),
    ("bus", "buses"),
    ("puppy", "puppies"),
    ("donkey", "donkeys"),
    ("potato", "potatoes"),
    ("piano", "pianos"),
    ("ox", "oxen"),
    ("penknife", "penknives"),
    ("roof", "roofs"),
    ("giraffe", "giraffes"),
    ("snowman", "snowmen"),
    ("human", "humans"),
    ("goose", "geese"),
    ("mongoose", "mongooses"),
    ("blouse", "blouses"),
    ("sheep", "sheep"),
    ("jellyfish", "jellyfish"),
    ("cactus", "cacti"),
    ("octopus", "octopuses"),
    ("wisdom tooth", "wisdom teeth"),
    ("bag of crisps", "bags of crisps"),
    ("mother-in-law", "mothers-in-law"),
    ("jack-in-the-box", "jack-in-the-boxes"),
    ("UFO", "UFOs"),
    ("Christmas Elf", "Christmas Elves"),
    ("café", "cafés"),
  )

  expect plural_of(singular) == plural
}

test "each form of noun takes its own words" {
  (noun, first, later, more) = each<(Noun, Text, Text, Text?)>(
    (countable("oboe"), "an oboe", "the oboe", some("two oboes")),
    (Noun { word: "sand", form: :stuff }, "some sand", "the sand", some("twice as much sand")),
    (
      Noun { word: "pants", form: :several },
      "some pants",
      "the pants",
      some("twice as many pants"),
    ),
    (Noun { word: "Elvis", form: :name }, "Elvis", "Elvis", none),
    (Noun { word: "moon", form: :only_one }, "the moon", "the moon", none),
  )

  expect noun.indefinite() == first and noun.definite() == later and noun.doubled() == more
}

test "any text has a plural" (phrase: Text) { expect not plural_of(phrase).is_empty() }
