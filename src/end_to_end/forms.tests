// The articles and endings of verbs and adjectives, as they're guessed and as they're taught.
import server/scenarios { CommandResult, read_file }
import ../main { on_machine }
import ../word_forms { comparisons, conjugations }
import ./player {
  Kind, Replies, about_zorp, enter, on_one_line, play, run, shows_line, story_in, teach,
  tricky_words, usual_file,
}

const kick_box_forms = "kick boxed / kick boxing / kick boxes"
const kayak_forms = "kayaked / kayaking / kayaks"

fn forms_question_count(result: CommandResult) -> Int {
  result.stdout.count("Do these sound right?")
}

// A line of src/word_forms.tests, as a list of forms with the plain one first.
fn verb_forms(line: Str) -> List<Text> { line.split(',').map(form => Text(form)) }

fn adjective_forms(line: Str) -> List<Text> {
  forms = verb_forms(line)
  (_, some(plain)) = forms[0].cut(' ') else panic("the first form has an article")
  [Text(plain), forms[0], forms[1], forms[2]]
}

fn replies_with(verbs: [List<Text>], adjectives: [List<Text>]) -> Replies {
  // Enter accepts the guess for a verb with a space in it, which a new memory file has yet to hear.
  typed = verbs.map(forms => if forms[0].has(' ') { forms[..1] + [enter] } else { copy forms[..1] })
  Replies {
    ..tricky_words,
    verb1: typed[0],
    verb2: typed[1],
    verb3: typed[2],
    adjective1: adjectives[0][..1],
    adjective2: adjectives[1][..1],
    adjective3: adjectives[2][..1],
  }
}

// A real word such as "went" may be in the script already. So each story is compared with the same
// story in nonsense words, which shows exactly where each form belongs.
test "every listed verb and adjective is right in every place in a story" with scenarios {
  stand_in_verbs =
    ["blick", "florp", "grunk"].map(verb => verb_forms("{verb},{verb}s,{verb}ed,{verb}ing"))
  stand_in_adjectives =
    ["zant", "yolm", "thosk"].map(word => adjective_forms("a {word},more {word},most {word}"))
  nonsense = replies_with(stand_in_verbs, stand_in_adjectives)
  verb_lines = conjugations.lines()
  adjective_lines = comparisons.lines()
  on_machine(
    () => for turn in 0..max(verb_lines.size, adjective_lines.size) {
      verbs = List.filled_by(3, place => verb_forms(verb_lines[(turn + place) % verb_lines.size]))
      adjectives = List.filled_by(
        3,
        place => adjective_forms(adjective_lines[(turn + place) % adjective_lines.size]),
      )
      var expected = story_in(play(nonsense, turn))
      for form in ["blicked", "florping", "grunks", "the most zant", "a yolm wave", "more thosk"] {
        expect expected.contains(form)
      }

      expect expected.count("thosk gull") == expected.count("a thosk gull")
      for at, forms in verbs + adjectives {
        stand_in = (stand_in_verbs + stand_in_adjectives)[at]

        // The plain form goes last, since it's part of the others.
        for form in reverse 0..4 { expected = expected.replace(stand_in[form], forms[form]) }
      }

      expect story_in(play(replies_with(verbs, adjectives), turn, "{turn}.json")) == expected
    }
  )
}

test "a one-word verb and any adjective are guessed with no question" with scenarios {
  on_machine(() => {
    result =
      play(Replies { verb1: ["to sneeze"], adjective2: ["bright orange"], verb2: ["belly-flop"] })
    expect story_in(result).contains("belly-flopping") and forms_question_count(result) == 0
    expect read_file(usual_file) is none
  })
}

test "a verb with a space in it is asked about once, and can be put right" with scenarios {
  on_machine(() => {
    first = play(Replies {
      verb1: ["kick box", "kick boxed", kick_box_forms],
      verb2: ["kick box"],
      verb3: ["kick box"],
    })

    expect shows_line(first, "kicked box / kicking box / kicks box")
    expect forms_question_count(first) == 1 and first.stdout.count("Type all three forms") == 1
    text = story_in(first)
    expect kick_box_forms.split_text(" / ").all(form => text.contains(form))
    expect not text.contains("kicked box")

    second = play(Replies { verb1: ["Kick Box"], verb2: ["KICK BOX"], verb3: ["to kick box"] })
    expect forms_question_count(second) == 0 and story_in(second) == text
  })
}

test "a guess that's accepted is remembered, even if the game is abandoned" with scenarios {
  on_machine(() => {
    first = run("--story 1", ["trombone", "wobbly", "sausage", "throw up", enter])
    expect first.exit_code == 1 and shows_line(first, "threw up / throwing up / throws up")
    second = play(Replies { verb1: ["throw up"] })
    expect forms_question_count(second) == 0 and story_in(second).contains("threw up")
  })
}

test "a question about forms that isn't answered saves nothing" with scenarios {
  on_machine(() => {
    expect run("--story 1", ["trombone", "wobbly", "sausage", "throw up", "threw up"]).exit_code
      == 1
    expect read_file(usual_file) is none
  })
}

test "a verb that only seems to have an ending is insisted on just once" with scenarios {
  on_machine(() => {
    verb = "boxing match"
    first = play(Replies { verb1: [verb, verb, "a / b / c"], verb2: [verb] })
    expect first.exit_code == 0 and first.stdout.count("I add the endings") == 1
    second = play(Replies { verb1: [verb], verb2: ["swam", verb] })
    expect story_in(second) == story_in(first) and second.stdout.count("I add the endings") == 1
  })
}

test "a verb's forms hold for the whole game even if they can't be saved" with scenarios {
  on_machine(() => {
    replies = Replies { verb1: ["kick box", kick_box_forms], verb2: ["kick box"] }
    result = play(replies, memory: "nowhere/things.json")
    expect result.exit_code == 3 and result.stderr.count("I can't save that for next time") == 1
    expect on_one_line(result.stdout).contains("kick boxing")
  })
}

test "any verb can be taught, and is remembered apart from the noun" with scenarios {
  on_machine(() => {
    expect shows_line(teach("kayak", [kayak_forms], :verb), "kayakked / kayakking / kayaks")
    expect shows_line(teach("KAYAK", [enter], :verb), kayak_forms)

    replies = Replies { noun1: ["kayak"], verb1: ["kayak"] }
    text = story_in(play(replies))
    expect text.contains("a kayak, a sausage") and text.contains("kayaked")

    _ = teach("kayak", about_zorp)
    expect story_in(play(replies)).contains("kayaked")
  })
}

test "a verb that was taught isn't doubted for seeming to have an ending" with scenarios {
  on_machine(() => {
    _ = teach("kerching", [enter], :verb)
    expect story_in(play(Replies { verb1: ["kerching"] })).contains("kerchinged")
  })
}

test "a guess that was accepted by mistake can be put right" with scenarios {
  on_machine(() => {
    verb = "sit down and cry"
    expect story_in(play(Replies { verb1: [verb, enter] })).contains("sat down and cry")
    _ = teach(verb, ["sat down and cried / sitting down and crying / sits down and cries"], :verb)
    expect story_in(play(Replies { verb3: [verb] })).contains("sits down and cries")
  })
}

test "an adjective's article can be put right" with scenarios {
  endings = "unidirectional / more unidirectional / most unidirectional"
  on_machine(() => {
    replies = Replies { adjective2: ["Unidirectional"] }
    expect story_in(play(replies)).contains(" an unidirectional wave")

    lesson = teach("unidirectional", ["the {endings}", "a {endings}"], :adjective)
    expect shows_line(lesson, "an {endings}") and lesson.stdout.count("Type all three forms") == 1
    expect story_in(play(replies)).contains(" a unidirectional wave")
    expect shows_line(run("--teach-adjective unidirectional"), "a {endings}")
  })
}

test "an adjective that was taught isn't doubted for seeming to have an ending" with scenarios {
  on_machine(() => {
    replies = Replies { adjective1: ["somber"] }
    expect play(replies).stdout.contains("I add the endings")
    _ = teach("somber", [enter], :adjective)
    expect story_in(play(replies)).contains("the most somber beach")
  })
}

// A run with a teaching option. If `is_typed`, the family types new forms, or else presses Enter.
data Teaching { kind: Kind, is_typed: Bool, is_shouted: Bool }

type Teachings = List<Teaching> where it.size <= 5

test "every story has the forms that were last typed or accepted, for each kind of word" (
  teachings: Teachings,
) with scenarios {
  var verb = "zorped / zorping / zorps", adjective = "a zorp / more zorp / most zorp"
  on_machine(
    () => for turn, teaching in teachings {
      word = if teaching.is_shouted { "ZORP" } else { "zorp" }
      match teaching.kind {
        :noun => _ = teach(word, about_zorp)
        :verb => {
          typed = if teaching.is_typed { "Zarp{turn} / zorpin{turn}' / zorpz{turn}" } else { enter }
          expect shows_line(teach(word, [typed], :verb), verb)
          if teaching.is_typed { verb = typed }
        }
        :adjective => {
          typed = if teaching.is_typed { "an Zorp / zorper{turn} / zorpest{turn}" } else { enter }
          expect shows_line(teach(word, [typed], :adjective), adjective)
          if teaching.is_typed { adjective = typed }
        }
      }

      text = story_in(play(Replies {
        adjective1: [word],
        verb1: ["zorp"],
        adjective2: ["zorp"],
        verb2: [word],
        adjective3: ["zorp"],
        verb3: ["zorp"],
      }))

      expect "{verb} / {adjective}".split_text(" / ").all(form => text.contains(" {form}"))
    }
  )
}
