// The options and the exit codes. The other tests of the whole program are in src/end_to_end, with
// a file for each subject.
import server/scenarios { main_host, read_file, write_file }
import ./end_to_end/player { Kind, Lines, about_zorp, enter, shows_line, usual_file }

// Runs the scene on a simulated machine that has the real main, and nothing saved yet.
pub fn on_machine(scene: fn()) { with_variables(["HOME=home"], scene) }

fn with_variables(variables: [Str], scene: fn()) {
  scenarios.run(main, autostart: false, settings: variables, scene)
}

test "the usual memory file is under the first of three folders that's set" with scenarios {
  variables = ["XDG_DATA_HOME=data", "LOCALAPPDATA=local", "HOME=home"]
  (first_set, folder) = each((0, "data"), (1, "local"), (2, "home/.local/share"))
  with_variables(variables[first_set..], () => {
    _ = player.teach("hop", [enter], :verb)
    expect main_host().edit_disk(disk => disk.files.keys()) == ["{folder}/trombone/things.json"]
  })
}

test "with none of those folders set, a game asks for --memory and nothing else" with scenarios {
  with_variables([], () => {
    result = player.play()
    expect result.exit_code == 2 and result.stdout == "" and result.stderr.contains("--memory")
  })
}

test "a story's number may be as high as 4294967295" with scenarios {
  on_machine(() => {
    expect player.story_in(player.play(story: 4_294_967_295))
      .ends_with("THE END (of story number 4294967295)")

    refused = player.play(story: 4_294_967_296)
    expect refused.exit_code == 2 and refused.stdout == ""
  })
}

test "input that ends early is reported" with scenarios {
  on_machine(() => {
    result = player.run("--story 1", ["trombone", "big"])
    expect result.exit_code == 1 and not result.stdout.contains("We Packed")
    expect result.stderr == "trombone: the input ended before the questions did\n"
    expect player.run("--story many").exit_code == 2
  })
}

test "every teaching option exits in the same way" with scenarios {
  kind = each(Kind.all)
  option = kind.option
  lines: Lines = if kind == :noun { about_zorp } else { [enter] }
  on_machine(() => {
    expect player.run("{option} zorp").exit_code == 1
    expect player.run("{option} ?", lines).exit_code == 2
    expect player.run("{option} zorp --memory nowhere/things.json", lines).exit_code == 3
    expect read_file(usual_file) is none

    write_file("damaged.json", "[")
    refused = player.run("{option} zorp --memory damaged.json", lines)
    expect refused.exit_code == 2 and refused.stdout == "" and read_file("damaged.json") == "["

    expect player.teach("zorp", lines, kind).stdout.ends_with("I'll remember that.\n")
  })
}

test "a teaching option that's repeated takes its last word" with scenarios {
  on_machine(() => {
    lesson = player.run("--teach-verb hop --teach-verb skip", [enter])
    expect lesson.exit_code == 0 and shows_line(lesson, "skipped / skipping / skips")
    expect player.saved().verbs.map(forms => forms.plain) == ["skip"]
  })
}

test "two teaching options together are refused" with scenarios {
  options = each(
    "--teach kayak --teach-verb kayak",
    "--teach kayak --teach-adjective kayak",
    "--teach-adjective kayak --teach-verb kayak",
    "--teach kayak --teach-verb kayak --teach-adjective kayak",
  )

  on_machine(() => {
    result = player.run(options, [enter] + about_zorp)
    expect result.exit_code == 2 and result.stdout == "" and read_file(usual_file) is none
  })
}

test "--choose is refused with a teaching option" with scenarios {
  option = each(Kind.all).option
  on_machine(() => {
    result = player.run("--choose {option} kayak", [enter, "n", "y", "n", "n", enter])
    expect result.exit_code == 2 and result.stdout == "" and result.stderr.contains("--choose")
    expect read_file(usual_file) is none
  })
}
