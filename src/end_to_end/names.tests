// Names, and the things and plurals that they're spelled like.
import server/scenarios { read_file, write_file }
import ../facts { Facts }
import ../main { on_machine }
import ../nouns { Noun }
import ../packing
import ../spelling { capitalize }
import ../story
import ../things { Thing }
import ./player {
  Replies, about_zorp, empty_file, enter, familiar_facts, for_each_story, inedible_words,
  on_one_line, play, question_count, run, saved, shows_line, story_count, story_in, teach,
  unasked_story_in, usual_file,
}

// The reply that picks the name among the wordings.
const as_name = "4"

// The story that starts with these two nouns, both of which the game should know.
fn story_with(first: Str, second: Str = "sausage", number: Int = 1, memory: Str? = none) -> Text {
  unasked_story_in(play(Replies { noun1: [first], noun2: [second] }, number, memory))
}

test "a name isn't the plural of anything" with scenarios {
  on_machine(() => {
    result =
      play(Replies { noun1: ["Jaws", enter, "y", "y", "n", "1"], noun2: ["jaw"] + about_zorp })
    expect question_count(result) == 11 and story_in(result).contains("Jaws, a jaw, a bucket")
    expect story_with("Jaws", "jaw") == story_in(result)
  })
}

test "our cat Socks is a name, and a sock is still a sock" with scenarios {
  set_time_limit(120s)
  on_machine(() => {
    expect shows_line(teach("Socks", [as_name, "like a cat"]), "    4  Socks (a name)")
    _ = teach("Rex", [as_name, "like a cat"])
    for number in 0..story_count {
      expect story_with("Socks", number: number)
        == story_with("Rex", number: number).replace("Rex", "Socks")

      for typed in ["a sock", "socks", "my socks"] {
        expect story_with(typed, number: number)
          == story_with(typed, number: number, memory: empty_file)
      }

      expect story_with("Socks", "socks", number).contains(" Socks, some socks, ")
    }
  })
}

test "Jaws and a jaw are two things, whichever is taught first" with scenarios {
  set_time_limit(120s)
  is_name_first = each(false, true)
  on_machine(() => {
    _ = teach("jaw", [enter, "like a fork"], memory: "jaw.json")
    if is_name_first { _ = teach("Jaws", [as_name, "like a shark"]) }
    _ = teach("jaw", [enter, "like a fork"])
    if not is_name_first { _ = teach("Jaws", [as_name, "like a shark"]) }
    for number in 0..story_count {
      expect story_with("Jaws", "a jaw", number).contains(" Jaws, a jaw, ")
      expect story_with("a jaw", number: number)
        == story_with("a jaw", number: number, memory: "jaw.json")
    }
  })
}

test "a name leaves a thing that we've only ever given in the plural" with scenarios {
  on_machine(() => {
    _ = teach("mittens", [enter, "like a glove"])
    before = story_with("mittens")
    _ = teach("Mittens", [as_name, "like a cat"])
    expect story_with("mittens") == before
    expect story_with("Mittens", "mittens").contains(" Mittens, some mittens, ")

    cat = story_with("Mittens")
    for (word, wording) in [("mittens", "2"), ("mittens", "3"), ("mitten", "1")] {
      _ = teach(word, [wording, "like a brick"])
      expect story_with("Mittens") == cat
    }
  })
}

test "a name that's spelled like a known thing's own word is that thing" with scenarios {
  (name, typed) = each(("Cookie", "cookie"), ("Glasses", "glasses"), ("Jaw", "jaw"))
  on_machine(() => {
    for word in ["jaw", "glass"] { _ = teach(word, [enter, "like a fork"]) }
    _ = teach(name, [as_name, "like a dog"])
    expect story_with(typed) == story_with(name)
    expect story_with(typed).contains(" {name}, a sausage")
  })
}

test "a thing that was taken for a name can be put right" with scenarios {
  on_machine(() => {
    first = play(Replies { noun1: ["Zorp", enter, "n", "y", "n", "n", "1"] })
    expect story_in(first).contains(" Zorp, a sausage")
    _ = teach("zorp", ["a zorp, two zorps", "n", "y", "n", "n", "1"])
    expect story_with("zorp").contains(" a zorp, a sausage")
  })
}

test "a plural that was taken for a name can be put right" with scenarios {
  on_machine(() => {
    first = play(Replies { noun1: ["Maracas", enter, "like a drum"] })
    expect story_in(first).contains(" Maracas, a sausage")
    _ = teach("Maracas", ["3", "like a drum"])
    expect story_with("Maracas").contains(" some Maracas, a sausage")
  })
}

test "a cat that an earlier game saved over the sock can be put right" with scenarios {
  on_machine(() => {
    write_file(
      usual_file,
      `{"things": [{"noun": {"word": "Sock", "form": "name"}, "facts": {"creature": "yes"}}]}`,
    )
    expect story_with("a sock").contains(" Sock, a sausage")

    _ = teach("sock", ["a sock, two socks", "like a glove"])
    _ = teach("Socks", [as_name, "like a cat"])
    expect read_file(usual_file)?.contains(`"Sock"`) == false
    expect story_with("Socks", "a sock").contains(" Socks, a sock")
  })
}

test "if we pack Mum and Dad, Gran or Grandpa does the packing" with scenarios {
  for_each_story(number => {
    // The title may name a packed thing, so this starts after its underline.
    (_, some(text)) = play(Replies { noun1: ["Mum"], noun2: ["Dad"] }, number).stdout
        .cut_text("=\n")
      else panic("there's a title")
    expect on_one_line(text).cut_text("Mum, Dad, a bucket") is (opening, some(_))
      and (opening.contains("Gran") or opening.contains("Grandpa"))
      and not opening.contains("Mum")
      and not opening.contains("Dad")
  })
}

// Things whose plurals could be names, and some of which share one.
table Namesake | plural: Str {
  sock         | "socks"
  goose        | "geese"
  jaw          | "jaws"
  pixie        | "pixies"
  pixy         | "pixies"
  leaf         | "leaves"
  leave        | "leaves"
}

// A run with --teach, about the thing or about somebody who's named after its plural. It types the
// thing's plural if it may and that means the thing, and spells a name without its capital.
data Introduction { namesake: Namesake, is_name: Bool, is_lower_plural: Bool }

type Introductions = List<Introduction> where it.size <= 6

// What each lesson in turn says that its thing is like.
const likenesses = ["trombone", "brick", "cat", "boat", "torch", "cake"]

// Checks the whole story that we get by packing this, or else that the game asks about it.
fn expect_meaning(typed: Str, meant: Thing?) {
  thing = meant else {
    expect run("--story 1", [typed]).stdout.contains("That's a new one on me!")
    return
  }

  var packed = packing.familiar_things(["pen", "pen", "hat", "comb", "key", "book"])
  packed[0] = thing
  result = play(Replies { ..inedible_words, noun1: [typed], noun3: ["hat"], noun5: ["key"] })
  expect question_count(result) == 0
  expect result.stdout.contains(story.tell(packing.words_with(packed), 1).lines().join("\n"))

  _ = teach("zorp", [enter, "like {typed}"])
  expect saved().things.first_where(other => other.key() == "zorp")?.facts == thing.facts
}

// A Map keeps the order in which its keys were first added.
fn first_with(plural: Str, known: Map<Namesake, Facts>) -> Namesake? {
  known.keys().first_where(namesake => namesake.plural == plural)
}

fn check_introductions(lessons: [Introduction]) {
  var known =
    Map.of([Namesake.sock, :goose, :leaf], listed => (listed, familiar_facts(listed.name)))
  var names = Map<Text, Facts>()
  on_machine(() => {
    for turn, lesson in lessons {
      plural = lesson.namesake.plural
      name = capitalize(plural)
      like = "like {likenesses[turn]}"
      if lesson.is_name {
        offer = teach(if lesson.is_lower_plural { plural } else { name }, [as_name, like])
        expect offer.stdout.contains(" 4  {name} (a name)")
        names[plural] = familiar_facts(likenesses[turn])
      } else {
        is_plural = lesson.is_lower_plural and first_with(plural, known) == lesson.namesake
        _ = teach(if is_plural { plural } else { lesson.namesake.name }, [enter, like])
        known[lesson.namesake] = familiar_facts(likenesses[turn])
      }
    }

    for namesake in Namesake.all {
      plural = namesake.plural
      name = capitalize(plural)
      one = known.get(namesake).map(facts => Thing { noun: nouns.countable(namesake.name), facts })
      several = first_with(plural, known)
        .map(first => known[first])
        .map(facts => Thing { noun: Noun { word: plural, form: :several }, facts })
      somebody =
        names.get(plural).map(facts => Thing { noun: Noun { word: name, form: :name }, facts })
      expect_meaning("a {namesake.name}", one)
      expect_meaning(name, somebody else several)
      for typed in [Text(plural), plural.upper_ascii(), "my {name}"] {
        expect_meaning(typed, several else somebody)
      }
    }
  })
}

test "each way of giving a thing means what we last taught of that thing, and of no other" (
  lessons: Introductions,
) with scenarios {
  set_time_limit(120s)
  check_introductions(lessons)
}
