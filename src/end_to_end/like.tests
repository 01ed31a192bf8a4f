// Saying what a new thing is like.
import json
import server/scenarios { read_file, write_file }
import ../facts { Answer, Facts }
import ../main { on_machine }
import ../memory { Memory }
import ../nouns
import ../things { Thing }
import ./chooser { choose, statements_in }
import ./player {
  Lines, Replies, enter, familiar_facts, for_each_story, new_zorp, play, question_count, retold,
  run, saved, story_count, story_in, teach, typed_as, usual_file,
}

test "only the first question about properties says that we can type like" with scenarios {
  on_machine(() => {
    screen = teach("zorp", [enter, "n", "y", "n", "n", "1"]).stdout
    expect screen.count("like a trombone") == 1
    expect screen.cut_text("person or an animal?").1?.cut_text("float?").0 is some(first)
      and first.contains("like a trombone")
  })
}

test "like is no answer to the question about wording, and doesn't copy any" with scenarios {
  on_machine(() => {
    result = play(Replies { noun1: ["zorp", "like sand", enter, "like sand"], noun2: ["sand"] })
    expect result.stdout.count("Type a number from 1 to 5") == 1
    expect story_in(result).contains(" a zorp, some sand, a bucket")
  })
}

type FirstAnswers = List<Answer> where it.size <= 4

// Teaches a zorp with these answers, and then says that it's like an ibbet.
fn check_likeness(ibbet: Facts, answers: [Answer]) {
  is_creature = answers.first() == :yes
  given = answers.first_items(if is_creature { 3 } else { 4 })
  expected = Facts {
    ..ibbet,
    creature: given.get(0) else ibbet.creature,
    floats: given.get(1) else ibbet.floats,
    bends: given.get(2) else ibbet.bends,
    edible: if is_creature { :no } else { given.get(3) else ibbet.edible },
  }

  other = Thing { noun: nouns.countable("ibbet"), facts: ibbet }
  typed = given.map(answer => Text(typed_as(answer)))
  on_machine(() => {
    write_file(usual_file, json.encode(Memory { things: [other] }))
    expect question_count(teach("zorp", [Text(enter)] + typed + ["like ibbets"])) == given.size + 2
    expect saved().things == [other, Thing { noun: nouns.countable("zorp"), facts: expected }]
  })
}

test "like fills in just what we haven't answered, and leaves the other thing alone" (
  ibbet: Facts,
  answers: FirstAnswers,
) with scenarios {
  check_likeness(ibbet, answers)
}

test "like is taken at each question, and a creature that's like a sausage can't be eaten"
    with scenarios {
  check_likeness(familiar_facts("sausage"), List.filled(each(0..=4), each(Answer.all)))
}

test "at each question, a bare like is a slip, and an unknown thing costs nothing" with scenarios {
  at = each(1..=5)
  on_machine(() => {
    answers: Lines = [enter, "n", "y", "n", "n", "1 4"]
    with_slip = ["banana", "like", "like a flumph"].map(slip => {
      lesson = teach("zorp", answers[..at] + [slip] + answers[at..])
      expect question_count(lesson) == 6
      expect saved().things.map(thing => thing.facts)
        == [facts.parse("floats long loud") else panic("those are properties")]

      lesson.stdout
    })

    [nonsense, bare, unknown] = with_slip else panic("there were three slips")
    expect bare == nonsense and bare.count("a thing that I know:") == 1
    expect unknown.count("I don't know that one.\n") == 1
    expect unknown.replace("I don't know that one.\n", "") == bare
  })
}

test "the other thing may be written in any way that we could pack it" with scenarios {
  (typed, other) = each(
    ("LIKE MY TWO GEESE!", "goose"),
    ("like a 'rubber  duck'", "rubber duck"),
    ("Like The Moon", "moon"),
    ("like grandma", "Grandma"),
    ("like glasses", "glasses"),
    ("like a maraca", "drum"),
  )

  on_machine(() => {
    _ = teach("maracas", [enter, "like a drum"])
    _ = teach("zorp", [enter, typed])
    expect saved().things[1].facts == familiar_facts(other)
  })
}

test "a thing that's taught afresh may be like itself, but a new one can't" with scenarios {
  on_machine(() => {
    expect run("--teach zorp", [enter, "like a zorp"]).exit_code == 1
    expect read_file(usual_file) is none
    _ = teach("trombone", [enter, "n", "y", "like a trombone"])
    expect saved().things.map(thing => thing.facts)
      == [Facts { ..familiar_facts("trombone"), floats: :yes }]
  })
}

test "a thing can be like one from this game, even if that couldn't be saved" with scenarios {
  on_machine(() => {
    replies = Replies { noun1: new_zorp, noun2: ["ibbet", enter, "like a zorp"] }
    result = play(replies, memory: "nowhere/things.json")
    expect result.exit_code == 3 and result.stdout.contains("THE END")
    expect question_count(result) == 8
  })
}

// The game's own list has the last two.
type Known = zorp | ibbet | trombone | sausage

// A run with --teach, which says that one thing is like another.
data Comparison { taught: Known, other: Known, is_plural: Bool }

type Comparisons = List<Comparison> where it.size <= 6

test "a lesson changes one thing and its plural, whatever was said to be like what" (
  lessons: Comparisons,
) with scenarios {
  var expected = Map.of([Known.trombone, :sausage], known => (known, familiar_facts(known.name)))
  on_machine(() => {
    write_file(usual_file, `{"things": []}`)
    for lesson in lessons {
      like = "like {lesson.other.name}{if lesson.is_plural { "s" } else { "" }}"
      result = run("--teach {lesson.taught.name}", [enter, like])
      expect result.exit_code == if expected.has(lesson.other) { 0 } else { 1 }
      if expected.get(lesson.other) is some(copied) { expected[lesson.taught] = copied }
      for known in Known.all {
        for word in [Text(known.name), "{known.name}s"] {
          expect things.look_up(word, saved().things)?.as_given.facts == expected.get(known)
        }
      }
    }
  })
}

test "a euphonium that's like a trombone has the trombone's story, and is remembered"
    with scenarios {
  set_time_limit(120s)
  for_each_story(number => {
    first =
      play(Replies { noun1: ["euphonium", enter, "like a trombone"] }, number, "{number}.json")
    expect first.stdout.cut_text("Is the euphonium a person or an animal?").1 is some(rest)
      and rest.lines()[2..4] == ["", "2 of 12. An adjective, like \"wobbly\":"]
    expect story_in(first) == retold(play(story: number), "trombone", "euphonium")

    second = play(Replies { noun1: ["euphonium"] }, number, "{number}.json")
    expect question_count(second) == 0 and story_in(second) == story_in(first)
  })
}

test "a pail that's like buckets is one pail, and nobody is sure that it's loud" with scenarios {
  set_time_limit(120s)
  words = Replies { noun3: ["pail", enter, "n", "y", "Like buckets"] }
  names = ["trombone", "sausage", "pail", "scissors", "pillow", "jam"]
  var gulls = 0
  for_each_story(number => {
    told = story_in(play(words, number, "{number}.json"))
    expect told == retold(play(story: number), "bucket", "pail") and told.contains(", a pail, ")

    game = choose(number, [("gull", ["3"])], words, "chosen{number}.json")
    [_, after_try] = game.asked("gull") else return
    gulls += 1
    expect statements_in(after_try.told, names) == ["tried scare_gull: pail", "doubt loud: pail"]
  })

  expect gulls > 50
}

test "a poodle that's like a dog has the dog's story" with scenarios {
  set_time_limit(120s)
  for_each_story(number => {
    expect story_in(play(Replies { noun2: ["poodle", enter, "like dog"] }, number, "{number}.json"))
      == retold(play(Replies { noun2: ["dog"] }, number), "dog", "poodle")
  })
}

test "secateurs can't be like a flumph, or like nothing, but can be like scissors" with scenarios {
  set_time_limit(120s)
  words = Replies { noun4: ["secateurs", enter, "like flumph", "like", "like scissors"] }
  lines = words.lines()
  stop = lines.find("like") else panic("that's one of the replies")
  for_each_story(number => {
    stopped = run("--story {number} --memory {number}.json", lines[..stop])
    expect stopped.exit_code == 1 and read_file("{number}.json") is none

    result = play(words, number, "{number}.json")
    expect result.stdout.count("I don't know that one.") == 1
    expect result.stdout.count("Type y, n or ?") == 2
    expect question_count(result) == 2 and not result.stdout.contains("flumph")
    expect story_in(result) == retold(play(story: number), "scissors", "secateurs")
  })
}

test "three things that are alike are all packed, and any of them holds up the tent"
    with scenarios {
  set_time_limit(120s)
  names = ["trombone", "euphonium", "sousaphone", "scissors", "pillow", "jam"]
  words = Replies {
    noun2: ["euphonium", enter, "like trombone"],
    noun3: ["sousaphone", enter, "like euphonium"],
  }

  pole = each(0..3)
  for_each_story(number => {
    game = choose(number, [("hold up", ["{pole + 1}"])], words, "{number}.json")
    expect game.story.contains("a trombone, a euphonium, a sousaphone, some scissors")
    expect statements_in(game.exchanges[1].told, names)[0] == "solved prop_tent: {names[pole]}"
  })
}

test "a euphonium stays stiff after we teach that the trombone is like a sausage" with scenarios {
  set_time_limit(120s)
  names = ["trombone", "sausage", "euphonium", "scissors", "pillow", "jam"]
  on_machine(() => {
    _ = teach("euphonium", [enter, "like trombone"])
    _ = teach("trombone", [enter, "like sausage"])
    for number in 0..story_count {
      game = choose(number, [("hold up", ["1", "3"])], Replies { noun3: ["euphonium"] })
      expect statements_in(game.exchanges[1].told, names)
        == ["tried prop_tent: trombone", "flaw too_bendy: trombone"]
      expect statements_in(game.exchanges[2].told, names)[0] == "solved prop_tent: euphonium"
    }
  })
}
