// Games with --choose.
import server/scenarios
import ../main { on_machine }
import ../reader
import ../spelling
import ./chooser { after_last_word, choose, exchange_in, statements_in, usual_things }
import ./player {
  Lines, Replies, for_each_story, new_zorp, play, question_count, run, story_count, story_in,
}

test "pressing Enter throughout gives the story and the title of a game without choices"
    with scenarios {
  set_time_limit(120s)
  for_each_story(number => {
    game = choose(number)
    usual = play(story: number)
    expect story_in(usual) == "{game.title} {game.story} THE END (of story number {number})"
    expect usual.stdout.contains("\n{game.title}\n{"=".repeat(game.title.size)}\n")
  })
}

test "a game whose input ends at a question has told no more, but has learned" with scenarios {
  on_machine(() => {
    for number in 0..story_count {
      result = run("--choose --story {number}", Replies {}.lines())
      expect result.exit_code == 1
      expect reader.read(exchange_in(after_last_word(result.stdout)).told, [])
          .map(reading => reading.meaning)
        == ["packing", "journey", "scene pitching"]
      expect result.stdout.ends_with("let me pick:\n")
    }

    options = "--story 1 --choose --memory ours.json"
    first = run(options, Replies { noun1: new_zorp }.lines())
    expect first.exit_code == 1 and question_count(first) == 6
    second = run(options, Replies { noun1: ["zorp"] }.lines())
    expect question_count(second) == 0 and second.stdout.contains("1  the zorp")
  })
}

test "a slip costs nothing, a failed thing can't be tried again, and the pole is marked"
    with scenarios {
  for_each_story(number => {
    game = choose(number, [("hold up", ["7", "1 2", "yes", "2", "2", "1"])])
    [first, second, next, ..] = game.exchanges else panic("there are more questions than that")
    expect first.listed == "1 2 3 4 5 6" and first.refused == ["7", "1 2", "yes"]
    expect usual_things.all(name => first.question.contains("  the {name}\n"))
    expect statements_in(second.told) == ["tried prop_tent: sausage", "flaw too_bendy: sausage"]
    expect second.listed == "1 3 4 5 6" and second.refused == ["2"]
    expect statements_in(next.told)[0] == "solved prop_tent: trombone"
    expect next.question.contains("1  the trombone (the tent's pole)\n")
    expect next.question.count("pole") == 1
  })
}

test "after two failures or a 0, the tent stays flat though the trombone would have done"
    with scenarios {
  typed: Lines = each(["2", "5"], ["0"])
  tries = typed.count(line => line != "0")
  for_each_story(number => {
    game = choose(number, [("hold up", typed)])
    said = statements_in(game.story)
    expect game.asked("hold up").size == max(tries, 1)
    expect said.count(
      statement => spelling.starts_with_any(statement, "tried")
        and (statement.contains("prop_tent") or statement.contains("drape_tent"))
    ) == tries
    expect game.says(["overlooked: trombone", "scene tent_stays_flat"])
    expect game.story.contains("The trombone would have done")
    expect not said.any(statement => statement.starts_with("solved prop_tent"))
    expect not said.has("scene rain_on_tent") and game.asked("drip").is_empty()
    expect said.has("scene darkness") or said.has("scene soaked_in_the_open")
    for form in usual_things[..]
        + ["wobbliest", "sneezed", "orange", "yodelling", "grumpier", "hops"] {
      expect game.story.contains(form)
    }
  })
}

test "a bucket that may be loud doesn't scare the gull, and the tent's pole does" with scenarios {
  var gulls = 0
  for_each_story(number => {
    game = choose(number, [("gull", ["3", "1"])])
    if not game.says(["scene gull_arrives"]) { return }
    gulls += 1
    expect statements_in(game.asked("gull")[1].told)
      == ["tried scare_gull: bucket", "doubt loud: bucket"]
    expect statements_in(game.asked_after("gull")[0].told)[..3] == [
      "appeared pulled_from_tent: trombone",
      "solved scare_gull: trombone",
      "solved prop_tent again: trombone",
    ]

    expect game.asked("hold up").size == 1
  })

  expect gulls > 50
}

test "a gull that we leave alone eats something, though we had the trombone" with scenarios {
  var meals = Set<Text>()
  for_each_story(number => {
    game = choose(number, [("gull", ["0"])])
    if not game.says(["scene gull_arrives"]) { return }
    meal = if game.says(["lost gull_ate: jam"]) { "jam" } else { "sausage" }
    meals.add(meal)
    expect game.says([
      "overlooked: trombone",
      "lost gull_ate: {meal}",
      "scene gull_stays needlessly",
    ])
    expect not game.asked_after("gull").any(later => later.question.contains(meal))
    expect not game.story.contains("nothing to scare")
  })

  expect meals.size == 2
}

test "we have the jam for supper, and not the sausage" with scenarios {
  for_each_story(number => {
    game = choose(number, [("supper", ["6"])])
    expect game.says(["scene suppertime", "solved be_supper: jam"])
      and game.says(["ended eaten: jam"])
    expect not game.says(["ended eaten: sausage"])
    expect not game.asked_after("supper").any(later => later.listed.contains("6"))
  })
}

test "we save the bucket and the pillow, and spend the night on the rock" with scenarios {
  for_each_story(number => {
    game = choose(number, [("save", ["1 3 5", "3 3", "3 5"])])
    expect game.asked("We may take 2 things.").map(tide => tide.refused) == [["1 3 5", "3 3"]]
    expect game.says([
      "scene tide_comes_in",
      "appeared carried: bucket",
      "appeared carried: pillow",
      "scene tide_takes_camp",
    ])

    expect game.says(["lost sank: trombone"]) and game.says(["lost sank: scissors"])
    expect game.says(["scene long_night"])
  })
}

test "a trombone that we saved brings the lifeboat as a noise, and sinks as a raft" with scenarios {
  for_each_story(number => {
    noisy = choose(number, [("save", ["1 5"]), ("off the rock", ["1", "noise 1"])])
    expect noisy.asked("off the rock").map(rock => rock.refused) == [["1"]]
    expect noisy.says(["scene stranded", "solved call_help: trombone", "scene lifeboat"])

    sunk = choose(number, [("save", ["1 5"]), ("off the rock", ["raft 1"])])
    [first, second] = sunk.asked("off the rock") else panic("we get two tries")
    expect first.listed.contains("1") and not second.listed.contains("1")
    expect statements_in(second.told)
      == ["tried be_raft: trombone", "flaw floats: trombone", "lost launched: trombone"]
  })
}

fn packing(names: [Str; 6]) -> Replies {
  Replies {
    noun1: [names[0]],
    noun2: [names[1]],
    noun3: [names[2]],
    noun4: [names[3]],
    noun5: [names[4]],
    noun6: [names[5]],
  }
}

test "after the boat fails as a noise we can't pick it, but Enter sails it" with scenarios {
  names = ["boat", "pen", "sock", "comb", "pillow", "book"]
  words = packing(names)
  for_each_story(number => {
    game = choose(number, [("save", ["1 5"]), ("off the rock", ["noise 1", "raft 1"])], words)
    [_, second] = game.asked("off the rock") else panic("we get two tries")
    expect statements_in(second.told, names) == ["tried call_help: boat", "flaw loud: boat"]
    expect second.refused == ["raft 1"]
    expect statements_in(game.story, names).has("solved be_raft: boat")
  })
}

test "if we save nothing, there's no question on the rock" with scenarios {
  for_each_story(number => {
    game = choose(number, [("save", ["0"])])
    expect game.says(["scene tide_comes_in", "scene tide_takes_camp"])
    expect game.asked_after("save").is_empty()
  })
}

test "the dog saves itself, and we paddle the boat ashore with the oar" with scenarios {
  names = ["piano", "dog", "boat", "oar", "pillow", "sausage"]
  words = packing(names)
  for_each_story(number => {
    game =
      choose(number, [("save", ["3 4"]), ("off the rock", ["raft 3"]), ("paddle", ["4"])], words)
    expect game.asked("supper").map(supper => supper.listed) == ["1 3 4 5 6"]
    expect game.asked("save").map(tide => tide.listed) == ["3 4 5"]
    expect game.asked("off the rock")[0].question.contains("2  the dog")
    [paddling] = game.asked("paddle") else panic("we're asked once")
    expect paddling.listed is "4" | "4 5"
    said = statements_in(game.story, names)
    expect said.has("appeared swam: dog")
    expect said.has("solved paddle: oar") and said.has("scene paddled_ashore")
  })
}

test "the tide's list has the pieces of a broken thing, and they can be saved" with scenarios {
  words = Replies { noun6: ["spoon"] }
  var breakages = 0
  for_each_story(number => {
    game = choose(number, [("save", ["1"])], words)
    if not game.says(["lost snapped: trombone"]) { return }
    breakages += 1
    expect game.asked("save")[0].question.contains("1  the pieces of the trombone\n")
    expect game.says(["pieces saved: trombone", "scene tide_takes_camp"])
    expect game.asked_after("save").is_empty() and game.says(["ended broken: trombone"])
  })

  expect breakages > 50
}
