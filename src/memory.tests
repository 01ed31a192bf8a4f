import system { FakeDisk }
import ./facts { Facts }
import ./nouns

with Fs, Disk, FileInfo, FileControl = FakeDisk.new()

// There are few of these, so that lessons often replace each other. The game knows a trombone.
type Word = zorp | ibbet | trombone

data Description { word: Word, is_shouted: Bool, facts: Facts }

type Descriptions = List<Description> where it.size <= 8

test "the latest lesson about each thing is what's known of it, and of its plural" (
  lessons: Descriptions,
) {
  var latest = Map<Text, Facts>()
  for lesson in lessons {
    word = if lesson.is_shouted { lesson.word.name.upper_ascii() } else { Text(lesson.word.name) }
    remember("things.json", :thing(Thing { noun: nouns.countable(word), facts: lesson.facts }))
    latest[lesson.word.name] = lesson.facts

    taught = load("things.json").things
    expect taught.size == latest.size
    for name, facts in latest {
      expect things.look_up(name, taught)?.as_given.facts == facts
      expect things.look_up("{name}s", taught)?.as_given.facts == facts
    }
  }
}

test "any thing comes back from the file as it went in" (thing: Thing) {
  remember("things.json", :thing(thing))
  expect load("things.json") == Memory { things: [thing] }
}

test "any verb and adjective come back from the file as they went in" (
  verb: VerbForms,
  adjective: AdjectiveForms,
) {
  remember("things.json", :verb(verb))
  remember("things.json", :adjective(adjective))
  expect load("things.json") == Memory { verbs: [verb], adjectives: [adjective] }
}
