// The questions about a thing, in a game and with --teach, and what comes of the answers.
import server/scenarios { read_file }
import ../facts { Facts, Property }
import ../main { on_machine }
import ../memory { Memory }
import ../nouns
import ../packing
import ../story
import ../things { Thing }
import ./player {
  Lines, Replies, about_zorp, enter, inedible_words, new_zorp, play, question_count, run, saved,
  story_in, teach, typed_as, usual_file,
}

test "the answers about an unfamiliar thing decide what it can do" with scenarios {
  on_machine(() => {
    stiff = play(Replies { ..inedible_words, noun1: new_zorp })
    expect question_count(stiff) == 6
    expect story_in(stiff).starts_with("We Packed a Zorp")
    expect story_in(stiff).contains("didn't bend") or story_in(stiff).contains("long and stiff")

    bendy =
      story_in(play(Replies { ..inedible_words, noun1: ["ibbet", "1", "n", "y", "y", "n", "1 4"] }))
    expect bendy.contains("spread the tent out flat") or bendy.contains("tent stayed flat")
  })
}

// The words by which a family knows what's being asked.
table asked_as(property: Property) -> Str {
  :creature  => "Is the zorp a person or an animal?"
  :floats    => "Does the zorp float"
  :bends     => "Does the zorp bend"
  :edible    => "Can you eat the zorp?"
  :long      => "as long as an umbrella"
  :big       => "big enough to ride on"
  :heavy     => "as heavy as a brick"
  :loud      => "a loud noise"
  :shiny     => "gives light"
  :hollow    => "hold water"
  :soft      => "cuddle"
  :sticky    => "glue"
  :breakable => "break if you sat"
}

// Answers the questions as they're worded and numbered on the screen.
fn replies_to(screen: Str, zorp: Facts) -> Lines {
  var typed: Lines = ["1"], picked = ""
  for line in screen.lines() {
    property = Property.all.first_where(each => line.contains(asked_as(each))) else continue
    answer = zorp.get(property)
    if line.contains("(y, n") {
      if property == :edible and zorp.creature == :yes { continue }
      typed.push(typed_as(answer))
    } else if answer != :no {
      picked.add(" {line.trim().cut(' ').0}{if answer == :unsure { "?" } else { "" }}")
    }
  }

  typed + [picked]
}

test "each answer is kept as the fact that was asked about, and decides every later story" (
  zorp: Facts,
) with scenarios {
  facts = if zorp.creature == :yes { Facts { ..zorp, edible: :no } } else { zorp }
  var packed = packing.familiar_things(["pen", "pen", "sock", "comb", "leaf", "book"])
  packed[0] = Thing { noun: nouns.countable("zorp"), facts }
  expected = story.tell(packing.words_with(packed), 1).lines().join("\n")
  on_machine(() => {
    screen = teach("zorp", about_zorp, memory: "other.json").stdout
    first = play(Replies { ..inedible_words, noun1: ["zorp"] + replies_to(screen, zorp) })
    expect first.stdout.contains(expected)
    expect saved() == Memory { things: [packed[0]] }
    expect play(Replies { ..inedible_words, noun1: ["zorp"] }).stdout.contains(expected)
  })
}

test "nobody is asked whether a creature can be eaten" with scenarios {
  on_machine(() => {
    result = play(Replies { noun1: ["Elvis", enter, "y", "y", "y", "4"] })
    expect question_count(result) == 5 and not result.stdout.contains("Can you eat")
    expect story_in(result).contains(" Elvis, a sausage")
  })
}

test "answers are remembered for later games, even doubts and corrections" with scenarios {
  on_machine(() => {
    first = play(Replies { noun1: ["zorp", "an zorp, two zorpen", "n", "?", "n", "n", "1 4?"] })
    expect question_count(first) == 6 and story_in(first).contains("an zorp")

    second = play(Replies { noun1: ["Zorp"] })
    expect question_count(second) == 0 and story_in(second) == story_in(first)

    plural = play(Replies { noun1: ["zorpen"] })
    expect question_count(plural) == 0 and story_in(plural).contains("some zorpen")

    expect question_count(play(Replies { noun1: new_zorp }, memory: "other.json")) == 6
  })
}

test "answers are remembered even if the game is abandoned" with scenarios {
  on_machine(() => {
    expect run("--story 1", new_zorp).exit_code == 1
    expect question_count(play(Replies { noun1: ["zorp"] })) == 0
  })
}

// Turkish has an ı as well as an i, and the capital of both is I in the game.
test "a thing is remembered even if it was given a capital" with scenarios {
  word = each("zorp", "élan", "ırmak")
  on_machine(() => {
    expect question_count(play(Replies { noun1: [word, "4", "n", "y", "n", "n", "1"] })) == 6
    expect play(Replies { noun1: [word] }).exit_code == 0
  })
}

test "a thing can be taught afresh, even a familiar one" with scenarios {
  on_machine(() => {
    _ = teach("trombones", ["a trombone, two tromboni", "n", "n", "n", "n", enter])
    lesson = teach("trombone", [enter, "n", "n", "n", "y", enter])
    expect lesson.stdout.contains("* 1  a trombone, two tromboni")
    expect read_file(usual_file)?.count("tromboni") == 1

    text = story_in(play(inedible_words))
    expect text.contains("ate the trombone") or text.contains("look at the trombone. We ate it")
    expect run("--teach ?").exit_code == 2
  })
}
