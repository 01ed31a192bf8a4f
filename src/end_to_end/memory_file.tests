// The memory file, when it's old, damaged, can't be written or is used by two games at once.
import server/scenarios { check_all_or_nothing, check_concurrent, main_host, read_file, write_file }
import ../main { on_machine }
import ./player {
  Replies, about_zorp, as_input, earlier_memory, enter, new_zorp, play, question_count, story_in,
  teach, usual_file,
}

test "a memory file from an earlier game is read, and can be added to" with scenarios {
  on_machine(() => {
    write_file(usual_file, earlier_memory)
    first = play(Replies {
      noun1: ["zorps"],
      noun2: ["gunk"],
      noun3: ["elvis"],
      noun4: ["sun"],
      noun5: ["ibbet"] + about_zorp,
    })

    expect story_in(first).contains("some zorps, some gunk, Elvis, the sun, an ibbet")
    expect question_count(play(Replies { noun1: ["zorp"], noun2: ["ibbet"] })) == 0
  })
}

test "a verb can be added to a memory file that has only things" with scenarios {
  on_machine(() => {
    write_file(usual_file, earlier_memory)
    expect play(Replies { verb1: ["throw up", enter] }).exit_code == 0
    result = play(Replies { verb1: ["throw up"], noun6: ["gunk"] })
    expect story_in(result).contains("some gunk") and question_count(result) == 0
  })
}

test "a damaged memory is reported before any word is asked for, and left alone" with scenarios {
  damaged = each("", `{"things": [`, `{"things": [], "from_the_future": 1}`)
  on_machine(() => {
    write_file(usual_file, damaged)
    result = play(Replies { noun1: new_zorp })
    expect result.exit_code == 2 and result.stdout == "" and result.stderr.contains("is damaged")
    expect read_file(usual_file) == damaged
  })
}

test "the story is still told if the answers can't be saved" with scenarios {
  on_machine(() => {
    result = play(Replies { noun1: new_zorp }, memory: "nowhere/things.json")
    expect result.exit_code == 3 and result.stdout.contains("THE END")
    expect result.stderr.contains("I can't save that for next time")
  })
}

test "a game can be played in a home folder that can't be changed" with scenarios {
  on_machine(() => {
    main_host().edit_disk(disk => { disk.failing_changes = List.filled_by(100, change => change) })
    expect story_in(play()).contains("a trombone, a sausage")
    result = play(Replies { noun1: new_zorp })
    expect result.exit_code == 3 and result.stdout.contains("THE END")
    expect result.stderr.contains("I can't save that for next time")
  })
}

test "a crash or a failing disk loses no earlier answer" with scenarios {
  on_machine(() => {
    _ = teach("ibbet", about_zorp)
    check_all_or_nothing("--teach zorp", input: as_input(about_zorp))
  })
}

test "a crash or a failing disk loses no earlier verb" with scenarios {
  on_machine(() => {
    _ = teach("kayak", ["kayaked / kayaking / kayaks"], :verb)
    check_all_or_nothing("--teach-verb zorp", input: as_input([enter]))
  })
}

fn check_two_games(first: Replies, second: Replies) {
  on_machine(
    () => check_concurrent(
      "--story 1",
      "--story 2",
      first_input: as_input(first.lines()),
      second_input: as_input(second.lines()),
    )
  )
}

test "two games at once keep each other's answers" with scenarios {
  check_two_games(Replies { noun1: new_zorp }, Replies { noun1: ["ibbet"] + about_zorp })
}

test "two games at once keep each other's verbs and things" with scenarios {
  check_two_games(
    Replies { verb1: ["kick box", "kick boxed / kick boxing / kick boxes"] },
    each(Replies { verb1: ["throw up", enter] }, Replies { noun1: new_zorp }),
  )
}

test "two games at once keep each other's things when both type like" with scenarios {
  check_two_games(
    Replies { noun1: ["zorp", enter, "like a trombone"] },
    Replies { noun1: ["ibbet", enter, "like a trombone"] },
  )
}
