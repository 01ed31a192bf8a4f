// Giving the twelve words, and slipping up over them.
import server/scenarios { becomes_true, run_command, start_command }
import ../main { on_machine }
import ../reader
import ../spelling
import ./player {
  Replies, as_input, enter, for_each_story, play, question_count, refusal_count, run, story_in,
  tricky_words,
}

test "familiar words need no questions, and all appear in the story" with scenarios {
  on_machine(() => {
    result = play(tricky_words)
    expect question_count(result) == 0
    text = story_in(result)
    expect text.contains("a trombone, a bucket, some geese, an egg, some sand and Grandma.")
    for form in ["biggest", "swam", "an honest", "yodelling", "smellier", "cries"] {
      expect text.contains(form)
    }

    expect play(tricky_words) == result
  })
}

test "a slip is asked about again" with scenarios {
  on_machine(() => {
    result = play(Replies {
      ..tricky_words,
      noun1: [enter, "?!", "trombone"],
      adjective1: ["biggest", "big"],
      noun2: ["Trombones", "bucket"],
      verb1: ["swam", "swim"],
      noun4: ["egg"],
    })

    expect story_in(result) == story_in(play(tricky_words))
    expect result.stdout.count("I need a word") == 2
    expect result.stdout.count("I add the endings") == 2
    expect refusal_count(result) == 1
  })
}

test "a word with an ending of its own is asked for again" with scenarios {
  replies = each(
    Replies { ..tricky_words, adjective1: ["greener", "big"] },
    Replies { ..tricky_words, adjective1: ["worse", "big"] },
    Replies { ..tricky_words, adjective1: ["very big", "big"] },
    Replies { ..tricky_words, verb1: ["missing", "swim"] },
    Replies { ..tricky_words, verb1: ["overslept", "swim"] },
  )

  on_machine(() => {
    expect story_in(play(replies)) == story_in(play(tricky_words))
  })
}

test "a word that only seems to have an ending can be insisted on" with scenarios {
  on_machine(() => {
    expect story_in(play(Replies { verb1: ["kerching", "kerching"] })).contains("kerchinged")
  })
}

test "quotation marks around a word don't get between it and its ending" with scenarios {
  on_machine(() => {
    quoted = Replies { ..tricky_words, verb1: ["'swim'"] }
    expect story_in(play(quoted)) == story_in(play(tricky_words))
  })
}

test "a line may end in CR LF" with scenarios {
  input = as_input(Replies {}.lines()).replace("\n", "\r\n")
  on_machine(() => {
    result = run_command("--story 4", input)
    expect result.exit_code == 0 and result == play(story: 4)
  })
}

test "a line that isn't text is asked for again" with scenarios {
  input = [u8(0xFF), '\n'] + as_input(Replies {}.lines()).bytes
  first_prompt = "any thing at all:\n"
  on_machine(() => {
    result = run_command("--story 4", input)
    expect result.exit_code == 0 and result.stderr == ""
    expect result.stdout
      == play(story: 4).stdout.replace(first_prompt, "{first_prompt}I need a word. Try again:\n")
  })
}

test "each prompt comes before its reply, and the story only after the last" with scenarios {
  on_machine(() => {
    game = start_command("", has_terminal: true)
    for at, word in tricky_words.lines() {
      expect becomes_true(1s, () => game.terminal_output().contains("{at + 1} of 12."))
      shown = game.terminal_output()
      expect not ["tent", "tide", "camp", "Packed"].any(spoiler => shown.contains(spoiler))
      game.type_text("{word}\n")
    }

    expect game.wait_for_exit(1s) == 0 and game.terminal_output().contains("THE END")
  })
}

test "a game that stops at any question has shown nothing of the story" with scenarios {
  replies = Replies {
    ..tricky_words,
    noun1: ["?!", "zorp", "9", "1", "what", "n", "y", "n", "n", "10", "1 4"],
    adjective1: ["bigger", "big"],
    noun2: ["zorps", "bucket"],
    verb1: ["swam", "swim"],
    verb2: ["throw up", "no", enter],
  }

  lines = replies.lines()
  spoilers = "tent tide camp beach sea trip pack supper gull rock"
  on_machine(() => {
    expect play(replies).stdout.contains("THE END")
    for count in 1..lines.size {
      first = run("--story 1 --memory first{count}.json", lines[..count])
      expect first.exit_code == 1
      expect run("--story 2 --memory second{count}.json", lines[..count]) == first
      expect reader.read(first.stdout, []).is_empty()
      expect not first.stdout.lower_ascii()
        .words()
        .any(word => spelling.starts_with_any(word, spoilers))
    }
  })
}
