// Counts that are dropped from a noun, and numbers that are part of one.
import server/scenarios { CommandResult }
import ../main { on_machine }
import ./player { Replies, enter, for_each_story, play, refusal_count, run, story_count, story_in }

// What the game showed beside the * of each question about wording.
fn marked_wordings(result: CommandResult) -> List<Text> {
  result.stdout.lines().filter(line => line.starts_with("  * ")).map(line => Text(line[7..]))
}

test "the story's article takes the place of a count or an owner" with scenarios {
  (typed, told) = each(
    ("three mice", "some mice"),
    ("Two dogs", "some dogs"),
    ("twelve socks", "some socks"),
    ("my two cats", "some cats"),
    ("one banana", "a banana"),
    ("his hat", "a hat"),
  )

  on_machine(() => {
    expect story_in(play(Replies { noun1: [typed] })).contains(" {told}, a sausage")
  })
}

test "however many sausages we give, they're some sausages" with scenarios {
  set_time_limit(120s)
  count = each("one hundred", "1,000", "one hundred and one", "a hundred", "a dozen", "a 100")
  counted = Replies { noun2: ["{count} sausages"] }
  on_machine(() => {
    for number in 0..story_count {
      expect play(counted, number) == play(Replies { noun2: ["sausages"] }, number)
    }

    twice = play(Replies { ..counted, noun3: ["sausage", "bucket"] })
    expect refusal_count(twice) == 1 and story_in(twice).contains(" some sausages, a bucket, ")
    expect marked_wordings(run("--story 1", ["one man band"]))
      == ["a one man band, two one man bands"]
  })
}

test "a number after a or an is in the marked wording" with scenarios {
  typed = each("a six sided dice", "a ten foot cactus", "a 52 seater bus", "an 8 legged octopus")
  on_machine(() => {
    expect marked_wordings(run("--story 1", [typed])) is [marked]
      and marked.starts_with("{typed}, two ")
  })
}

test "a three eyed fish has the story of a three-eyed fish" with scenarios {
  set_time_limit(120s)
  for_each_story(number => {
    file = "{number}.json"
    spaced = play(Replies { noun1: ["a three eyed fish", enter, "like a fish"] }, number, file)
    expect marked_wordings(spaced) == ["a three eyed fish, two three eyed fish"]

    // The title gives each of its words a capital.
    hyphened = play(Replies { noun1: ["a three-eyed fish", enter, "like a fish"] }, number, file)
    expect story_in(spaced)
      == story_in(hyphened).replace("three-eyed", "three eyed").replace("Three-eyed", "Three Eyed")
  })
}

test "two octopuses with different numbers of heads are two things" with scenarios {
  set_time_limit(120s)
  words = Replies {
    noun1: ["a two headed octopus", enter, "like an octopus"],
    noun2: ["a ten headed octopus", enter, "like an octopus"],
  }

  for_each_story(number => {
    result = play(words, number, "{number}.json")
    expect result.stdout.count("That's a new one on me!") == 2
    expect story_in(result).contains(" a two headed octopus, a ten headed octopus, ")
  })
}

test "without a or an, a number before a plural is a count, unless it has a hyphen" with scenarios {
  (typed, told) = each(
    ("four leaf clovers", "some leaf clovers"),
    ("four-leaf clovers", "some four-leaf clovers"),
  )
  on_machine(() => {
    result = play(Replies { noun1: [typed, enter, "like a leaf"] })
    expect story_in(result).contains(" {told}, a sausage")
  })
}

test "a noun keeps the comma in its number, though no correction can be typed for it"
    with scenarios {
  correction = "a 1,000 piece jigsaw, two 1,000 piece jigsaws"
  on_machine(() => {
    result = play(Replies { noun1: ["a 1,000 piece jigsaw", correction, enter, "like a book"] })
    expect result.stdout.count("Type a number from 1 to 5") == 1
    expect story_in(result).contains(" a 1,000 piece jigsaw, a sausage")
  })
}
