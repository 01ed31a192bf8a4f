// What can't be packed: the same thing twice, or two that the story would call the same.
import server/scenarios { becomes_true, read_file, start_command }
import ../main { on_machine }
import ../script
import ./player {
  Replies, about_zorp, enter, for_each_story, play, question_count, refusal_count, story_in, teach,
  unasked_story_in, usual_file,
}

test "a new thing can't be packed twice, as its plural and then its singular" with scenarios {
  on_machine(() => {
    result =
      play(Replies { noun1: ["zorps", "3", "n", "y", "n", "n", "1"], noun2: ["zorp", "sausage"] })
    expect question_count(result) == 6 and refusal_count(result) == 1
    expect result.stdout.contains("Do the zorps float?")
    expect story_in(result).contains("some zorps, a sausage, a bucket")

    // The singular may have been taught since.
    _ = teach("zorp", about_zorp)
    for (first, second) in [("zorp", "zorps"), ("zorps", "zorp")] {
      expect story_in(play(Replies { noun1: [first], noun2: [second, "sausage"] }))
        .contains(", a sausage, a bucket")
    }
  })
}

test "a thing is refused if its corrected plural was packed" with scenarios {
  on_machine(() => {
    result = play(Replies {
      noun1: ["zorpen", "3", "n", "y", "n", "n", "1"],
      noun2: ["zorp", "a zorp, two zorpen", "sausage"],
    })

    expect story_in(result).contains("some zorpen, a sausage, a bucket")

    // The correction was saved all the same.
    expect unasked_story_in(play(Replies { noun1: ["zorp"] })).contains(" a zorp, a sausage")
  })
}

test "a spare tent is refused after a tent, with no questions, and a tent after a spare tent"
    with scenarios {
  set_time_limit(120s)
  word = each("tent", "rock")
  spare = "spare {word}"
  for_each_story(number => {
    file = "{number}.json"
    refused = play(Replies { noun1: [word], noun2: [spare, "sausage"] }, number, file)
    expect refusal_count(refused) == 1 and question_count(refused) == 0
    expect read_file(file) is none
    expect story_in(refused) == unasked_story_in(play(Replies { noun1: [word] }, number))

    reversed = play(
      Replies { noun1: [spare, enter, "like a bucket"], noun2: [word, "sausage"] },
      number,
      file,
    )
    expect refusal_count(reversed) == 1
    expect story_in(reversed) == unasked_story_in(play(Replies { noun1: [spare] }, number, file))
  })
}

test "a thing whose wording makes it the spare tent is refused before any more questions"
    with scenarios {
  on_machine(() => {
    result = play(Replies { noun1: ["tent"], noun2: ["Spare Tent", "1", "sausage"] })
    expect refusal_count(result) == 1 and question_count(result) == 1
    expect story_in(result).contains(" a tent, a sausage, ") and read_file(usual_file) is none
  })
}

test "pieces of the trombone may be packed beside a trombone" with scenarios {
  on_machine(() => {
    result = play(Replies { noun2: ["pieces of the trombone", enter, "like a fork"] })
    expect refusal_count(result) == 0
    expect story_in(result).contains(" a trombone, some pieces of the trombone")
  })
}

// What the story calls each thing, as the first question lists them, in a game that starts with
// these two nouns. A new one gets this wording, and a sausage takes the place of one that's
// refused.
fn called(first: Str, second: Str, wording: Int, memory: Str) -> List<Text> {
  game = start_command("--choose --story 1 --memory {memory}")
  var words = Replies { noun1: [first], noun2: [second] }.lines().reversed(), read = 0
  loop {
    expect becomes_true(1s, () => game.stdout().size > read)
    shown = game.stdout()[read..]
    read += shown.size
    if shown.contains("let me pick:") {
      game.type_text("\n".repeat(20))
      expect game.wait_for_exit(1s) == 0
      return shown.lines()
        .filter(line => line.starts_with("    "))
        .map(line => line[7..].lower_ascii())
    }

    reply = if shown.contains("Which sounds right?") {
      "{wording}"
    } else if shown.contains("type what it's like") {
      "like a pen"
    } else if shown.contains("We've had that one") {
      "sausage"
    } else {
      words.pop() else panic("there are twelve words")
    }

    game.type_text("{reply}\n")
  }
}

// Every word that follows a "the" in the script, and two other things that it has.
fn scenery() -> List<Text> {
  var found = Set.of([Text("wave"), "spare room"])
  for passage in script.passages.values().flat_map(group => copy group) {
    words =
      passage.text.lower_ascii().words().map(word => Text(word.trim_chars(ascii_set(`.,!?"`))))
    for at in 1..words.size {
      if words[at - 1] == "the" and not words[at].has('{') { found.add(words[at]) }
    }
  }

  found.keys()
}

test "no two packed things are called by the same words, whatever the script has one of"
    with scenarios {
  set_time_limit(120s)
  (wording, is_spare_first) = (each(1, 3, 4, 5), each(false, true))
  on_machine(
    () => for at, word in scenery() {
      // The second game knows what the first was taught.
      for spare in ["spare {word}", "Spare {word}"] {
        (first, second) = if is_spare_first { (spare, word) } else { (word, spare) }
        names = called(first, second, wording, "{at}.json")
        expect names.size == 6 and Set.of(names).size == 6
      }
    }
  )
}
