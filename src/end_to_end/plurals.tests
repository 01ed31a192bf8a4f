// A thing and its plural, and a plural that two things share.
import server/scenarios { write_file }
import ../main { on_machine }
import ./player {
  Lines, Replies, about_zorp, earlier_memory, empty_file, enter, has_meal, inedible_words, play,
  refusal_count, retold, story_count, story_in, teach, unasked_story_in, usual_file,
}

test "glasses aren't the same thing as a glass" with scenarios {
  on_machine(() => {
    text = story_in(play(Replies { noun1: ["glasses"], noun2: ["glass"] + about_zorp }))
    expect text.contains("some glasses, a glass, a bucket")
  })
}

test "a thing that was taught as a plural isn't asked about again as a singular" with scenarios {
  on_machine(() => {
    expect play(Replies { noun1: ["zorps", "3", "n", "y", "n", "n", "1"] }).exit_code == 0
    singular = play(Replies { noun1: ["zorp", "1"] })
    expect not singular.stdout.contains("Does the zorp float?")
    expect story_in(singular).contains("a zorp, a sausage")
  })
}

test "a correction reaches a plural that was taught first" with scenarios {
  on_machine(() => {
    expect has_meal(play(Replies {
      ..inedible_words,
      noun1: ["zorps", "3", "n", "y", "n", "y", enter],
    }))

    _ = teach("zorp", about_zorp)
    expect not has_meal(play(Replies { ..inedible_words, noun1: ["zorps"] }))
  })
}

test "a correction reaches the game's own plural" with scenarios {
  on_machine(() => {
    _ = teach("cactus", ["a cactus, two cactuses", "n", "y", "n", "y", enter])
    expect has_meal(play(Replies { ..inedible_words, noun1: ["cacti"] }))
  })
}

// The game knows that a cactus can't be eaten, and has never heard of a zorp.
table Subject | plural: Str | wording: Str {
  zorp        | "zorps"     | ""
  cactus      | "cacti"     | "a cactus, two cactuses"
}

// A game, or else a run with --teach. `is_edible` is what the family says if it's asked.
data Visit { subject: Subject, is_plural: Bool, is_lesson: Bool, is_edible: Bool }

type Visits = List<Visit> where it.size <= 5

fn check_visits(visits: [Visit]) {
  var edible = Map.of_pairs([(Subject.cactus, false)])
  on_machine(
    () => for visit in visits {
      word = if visit.is_plural { visit.subject.plural } else { visit.subject.name }
      is_asked = visit.is_lesson or not edible.has(visit.subject)
      answers: Lines = if is_asked {
        ["n", "y", "n", if visit.is_edible { "y" } else { "n" }, enter]
      } else {
        []
      }

      if is_asked { edible[visit.subject] = visit.is_edible }
      if visit.is_lesson {
        _ = teach(word, [visit.subject.wording] + answers)
      } else {
        // Enter takes the usual wording, and does no harm if that isn't asked about.
        result = play(Replies { ..inedible_words, noun1: [word, enter] + answers })
        expect result.stdout.contains("Can you eat") == is_asked
        expect edible.get(visit.subject) == has_meal(result)
      }
    }
  )
}

test "a thing is asked about once, and the last answer holds for one of it or several" (
  visits: Visits,
) with scenarios {
  check_visits(visits)
}

test "answers hold whether the singular or the plural is given first" with scenarios {
  subject = each(Subject.all)
  check_visits([
    Visit { subject, is_plural: each(true, false), is_lesson: false, is_edible: false },
    Visit { subject, is_plural: each(true, false), is_lesson: each(true, false), is_edible: true },
    Visit { subject, is_plural: true, is_lesson: false, is_edible: false },
    Visit { subject, is_plural: false, is_lesson: false, is_edible: false },
  ])
}

test "a potatoe and a leave don't take the plurals of a potato and a leaf" with scenarios {
  set_time_limit(120s)
  on_machine(() => {
    _ = teach("potatoe", [enter, "like a rock"])
    _ = teach("leave", [enter, "like a brick"])
    for number in 0..story_count {
      for words in [Replies { noun2: ["potatoes"] }, Replies { noun3: ["leaves"] }] {
        expect unasked_story_in(play(words, number))
          == unasked_story_in(play(words, number, empty_file))
      }

      both = play(Replies { noun1: ["a potatoe"], noun2: ["potato"] }, number)
      expect unasked_story_in(both).contains(" a potatoe, a potato, ")
    }

    twice = play(Replies { noun1: ["potatoes"], noun2: ["potato", "sausage"] })
    expect refusal_count(twice) == 1 and story_in(twice).contains(" some potatoes, a sausage, ")
  })
}

test "brownies stay with the brownie when it's taught afresh" with scenarios {
  set_time_limit(120s)
  on_machine(() => {
    for (word, other) in [("brownie", "cake"), ("browny", "brick"), ("brownie", "biscuit")] {
      _ = teach(word, [enter, "like a {other}"])
    }

    for number in 0..story_count {
      expect unasked_story_in(play(Replies { noun2: ["brownies"] }, number))
        == retold(play(Replies { noun2: ["biscuits"] }, number), "biscuits", "brownies")
    }
  })
}

test "the game's own plural comes first in a memory file from an earlier game" with scenarios {
  words = Replies { noun1: ["leaves"] }
  on_machine(() => {
    write_file(
      usual_file,
      `{"things": [{"noun": {"word": "leave", "form": {"countable": ["a", "leaves"]}}, "facts": {}}]}`,
    )
    expect unasked_story_in(play(words)) == unasked_story_in(play(words, memory: empty_file))
  })
}

test "a plural that was taught before its singular isn't taken by a third word" with scenarios {
  is_from_old_file = each(false, true)
  zorps = Replies { noun1: ["zorps"] }
  on_machine(() => {
    if is_from_old_file {
      write_file(usual_file, earlier_memory)
    } else {
      _ = teach("zorps", [enter, "like a cake"])
    }

    before = unasked_story_in(play(zorps))
    game = play(Replies {
      noun1: if is_from_old_file { ["zorp"] } else { ["zorp", enter] },
      noun2: ["zorpe", "a zorpe, two zorps", "like a brick"],
    })

    expect game.stdout.contains("Is the zorpe a person or an animal?")
    expect story_in(game).contains(" a zorp, a zorpe, ")
    expect unasked_story_in(play(zorps)) == before
  })
}
