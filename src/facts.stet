// What's known about a thing.

pub type Answer = yes | no | unsure

pub table Property | meaning: Str {
  creature         | "a person or an animal"
  floats           | "stays up in water"
  bends            | "bends easily"
  edible           | "can be eaten"
  long             | "as long as an umbrella, or longer"
  big              | "big enough to ride on"
  heavy            | "as heavy as a brick, or heavier"
  loud             | "can make a loud noise"
  shiny            | "gleams or gives light"
  hollow           | "can hold water"
  soft             | "good to cuddle"
  sticky           | "would do as glue"
  breakable        | "would break if you sat on it"
}

pub data Facts {
  creature: Answer = :unsure,
  floats: Answer = :unsure,
  bends: Answer = :unsure,
  edible: Answer = :unsure,
  long: Answer = :unsure,
  big: Answer = :unsure,
  heavy: Answer = :unsure,
  loud: Answer = :unsure,
  shiny: Answer = :unsure,
  hollow: Answer = :unsure,
  soft: Answer = :unsure,
  sticky: Answer = :unsure,
  breakable: Answer = :unsure,
}

pub fn Facts.get(self, property: Property) -> Answer {
  match property {
    :creature => @creature
    :floats => @floats
    :bends => @bends
    :edible => @edible
    :long => @long
    :big => @big
    :heavy => @heavy
    :loud => @loud
    :shiny => @shiny
    :hollow => @hollow
    :soft => @soft
    :sticky => @sticky
    :breakable => @breakable
  }
}

pub fn Facts.set(edit self, property: Property, answer: Answer) {
  claim every other: Property {
    @get(other) == if other == property { answer } else { (old self).get(other) }
  }

  match property {
    :creature => @creature = answer
    :floats => @floats = answer
    :bends => @bends = answer
    :edible => @edible = answer
    :long => @long = answer
    :big => @big = answer
    :heavy => @heavy = answer
    :loud => @loud = answer
    :shiny => @shiny = answer
    :hollow => @hollow = answer
    :soft => @soft = answer
    :sticky => @sticky = answer
    :breakable => @breakable = answer
  }
}

pub fn Facts.has(self, property: Property) -> Bool { @get(property) == :yes }

// The answers that a family has given about a thing so far.
pub type Answers = Map<Property, Answer>

// The facts of a thing that's like this one in every way that the answers leave open.
pub fn Facts.except_for(self, answers: Answers) -> Facts {
  claim every property: Property {
    result.get(property) == (answers.get(property) else @get(property))
  }

  var facts = self
  for property, answer in answers {
    invariant every other: Property {
      facts.get(other)
        == if _rest.has(other) { @get(other) } else { answers.get(other) else @get(other) }
    }

    facts.set(property, answer)
  }

  facts
}

// Reads a list such as "long loud floats?". A property is true if it's named, unsure if a question
// mark follows it, and otherwise false. Returns none if a word isn't a property.
pub fn parse(list: Str) -> Facts? {
  var facts = Facts {}
  for property in Property.all { facts.set(property, :no) }
  for word in list.words() {
    property = try Property.from_name(word.trim_suffix("?"))
    facts.set(property, if word.ends_with("?") { :unsure } else { :yes })
  }

  facts
}

test "a list names what's true and what's unsure" {
  expect parse("long floats?") is some(Facts { long: :yes, floats: :unsure, loud: :no, .. })
  expect parse("long lumpy") is none
}
