// Plays the real program with --choose, and reads back what it asked and told.
import server/scenarios { becomes_true, start_command }
import ../reader
import ../spelling
import ./player { Lines, Replies, as_input, enter, memory_option, on_one_line }

// A question of a game with choices. `told` is the story since the last one, on one line, and
// `listed` has its numbers, as in "1 3 4".
pub data Exchange { told: Text, question: Text, listed: Text, refused: List<Text> = [] }

pub data Game { exchanges: List<Exchange>, story: Text, title: Text }

// The questions that have these words in them.
pub fn Game.asked(self, topic: Str) -> List<Exchange> {
  @exchanges.filter(exchange => exchange.question.contains(topic))
}

// Whether the story says these things, one straight after another.
pub fn Game.says(self, statements: [Str]) -> Bool {
  "|{statements_in(@story).join("|")}|".contains("|{statements.join("|")}|")
}

// The questions that come after the last one about the topic.
pub fn Game.asked_after(self, topic: Str) -> List<Exchange> {
  at = @exchanges.find_last_where(exchange => exchange.question.contains(topic))
    else panic("it was asked")
  copy @exchanges[at + 1..]
}

// Some words of a question, and the replies to give there.
pub type Plan = (Text, Lines)

// Plays as a family would, reading each question before it replies. Once a plan's replies run out,
// or at a question that has no plan, it presses Enter.
pub fn choose(
  number: Int,
  plans: [Plan] = [],
  words: Replies = Replies {},
  memory: Str? = none,
) -> Game {
  var unused = plans.map(((_, typed)) => typed.reversed())
  var exchanges = List<Exchange>(), read = 0, reply = ""
  game = start_command("--choose --story {number}{memory_option(memory)}")
  game.type_text(as_input(words.lines()))
  loop {
    expect becomes_true(
      1s,
      () => game.exit_code() is not none
        or game.stdout()[read..].ends_with("Enter:\n")
        or game.stdout()[read..].ends_with("let me pick:\n"),
    )

    shown = game.stdout()
    fresh = if read == 0 { after_last_word(shown) } else { shown[read..] }
    read = shown.size
    if game.exit_code() is some(code) {
      expect code == 0 and game.stderr() == ""
      return finished_game(exchanges, fresh, number)
    }

    if fresh.starts_with("  I need") {
      expect fresh.lines().size == 1
      exchanges[exchanges.size - 1].refused.push(reply)
    } else {
      exchanges.push(exchange_in(fresh))
    }

    plan = plans.find_where(((topic, _)) => exchanges[exchanges.size - 1].question.contains(topic))
    reply = if plan is some(at) { unused[at].pop() else enter } else { enter }
    game.type_text("{reply}\n")
  }
}

pub fn after_last_word(shown: Str) -> Str {
  (interview, some(rest)) = shown.cut_text("any that you like:\n") else panic("no twelfth word")
  expect reader.read(interview, []).is_empty()
  rest
}

pub fn exchange_in(shown: Str) -> Exchange {
  (told, some(question)) = shown.cut_text("\n\n  ") else panic("there's no question")
  expect not told.contains("We Packed") and not told.contains("\n ")
  expect question.lines()[1..].all(line => line.starts_with("  "))
  listed = question.lines().filter(line => line.starts_with("    ")).map(line => line[4..5])
  Exchange { told: on_one_line(told), question, listed: listed.join(" ") }
}

fn finished_game(exchanges: [Exchange], ending: Str, number: Int) -> Game {
  lines = ending.lines()
  [.., "", title, underline, "", last] = lines else panic("the title isn't last")
  expect underline.starts_with("===") and last == "THE END (of story number {number})"
  parts =
    exchanges.map(exchange => exchange.told) + [on_one_line(lines[..lines.size - 4].join(" "))]
  Game { exchanges: copy exchanges, story: parts.join(" "), title }
}

// README.md's words pack these, so the trombone is number 1 in a question.
pub const usual_things = ["trombone", "sausage", "bucket", "scissors", "pillow", "jam"]

// What the text says, as in "scene pitching" or "solved prop_tent: trombone".
pub fn statements_in(text: Str, names: [Str] = usual_things) -> List<Text> {
  reader.read(text, names).map(reading => {
    is_about_thing = not spelling.starts_with_any(reading.meaning, "scene home after moral next")
    if is_about_thing and reading.subject is some(at) {
      "{reading.meaning}: {names[at]}"
    } else {
      reading.meaning
    }
  })
}
