// Shows the family what they may try or save, when the story stops for a choice.
import ./asking { read_reply }
import ./blanks { Words }
import ./choices { Choice, Problem, Question }
import ./events { Item }
import ./replies
import ./trip { Trip }

// Every line is indented, which sets it apart from the story.
pub fn ask_for_choice(question: Question, words: Words, so_far: Trip) -> Choice {
  (heading, listed, how) = match question {
    :what_to_try(:rock, listed) =>
      (Text(heading_for(:rock)), listed, "raft N, noise N or signal N, 0 to give up")
    :what_to_try(problem, listed) =>
      (Text(heading_for(problem)), listed, "one of those numbers, 0 to give up")
    :what_to_save(limit, listed) => (
      "What shall we save? We may take {limit.with_noun("thing", "things")}.",
      listed,
      if limit == 1 {
        "one of those numbers, 0 for none"
      } else {
        "one or two different numbers, 0 for none"
      },
    )
  }

  Console.print("\n  {heading}")
  for item in listed {
    Console.print("    {item + 1}  {listing(item, words, so_far)}")
  }

  Console.print("  Type {how}, or Enter to let me pick:")
  read_reply("  I need {how}, or Enter:", line => replies.choice(line, question))
}

table heading_for(problem: Problem) -> Str {
  :tent     => "What shall we hold up the tent with?"
  :gull     => "What shall we scare the gull with?"
  :wind     => "What shall we hold the tent down with?"
  :supper   => "What shall we have for supper?"
  :dark     => "What shall we light our way with?"
  :drip     => "What shall we catch the drip in?"
  :cold     => "What shall we keep warm with?"
  :rock     => "How shall we get off the rock, and with what?"
  :paddling => "We're afloat. What shall we paddle with?"
}

fn listing(item: Item, words: Words, so_far: Trip) -> Text {
  the = blanks.story_name(words.things[item].noun)
  if so_far.fate(item) == :broken { return "the pieces of {the}" }
  if item == so_far.pole() { "{the} (the tent's pole)" } else { the }
}
