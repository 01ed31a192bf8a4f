# Notes

## Open questions about the spec
- It wants every ending right, which spelling alone can't promise. The game guesses for verbs and
  adjectives, and gets some wrong: "kicked box", "sat down and cry", "an unidirectional". It could
  show its guess for the family to confirm, as it does for a new noun, at the cost of up to six more
  questions in a game.
- It doesn't say whether a fallen tent goes up again. Here it never does, so the family can be rained
  on with a mended pole, or a second one, at hand. They could try to pitch it again.
- It doesn't say how many words a game takes. A game takes six nouns, three verbs and three
  adjectives.
- It doesn't say whether adjectives and verbs have properties. Here they don't, and adjectives
  describe the scenery and the family, so that "inflatable" can't contradict what's known of an anvil.
- It says that the things are the only equipment, but also speaks of a tent. The family has a tent,
  with no poles or pegs.
- It doesn't say what becomes of a thing if nobody is sure whether it's a person or an animal. It's
  treated as an object, so it can be lost or broken, and eaten if the family said that it can be.
  It could be kept safe instead, but then it could never be supper or a tool.
- It doesn't say whose English is right. The story uses British spelling, as in "yodelled".

## Rules that must always hold
1. Every word we gave is in the story, with the right article and ending.
2. A thing solves a problem only if what's known about it allows that. "Not sure" is never enough.
3. Anything eaten, broken or washed away stays that way, unless the story shows how we got it back.
   What's eaten never comes back.
4. The sea is fair: only what floats drifts off, and only what doesn't float sinks.
5. Nothing that's known to be a person or an animal is eaten, broken or lost.
6. What we taught the game is remembered, so we aren't asked twice.
7. We see nothing of the story until we've given every word.

## Other rules that a user would notice
- A thing is asked about once, as soon as it's given, and saved at once. "Not sure" is remembered too.
- What a family has taught comes before the game's own list. Case doesn't matter, and a plural has
  the facts of its singular. If the plural was taught first, only the singular's wording is asked
  about.
- The same thing can't be packed twice, even as its plural. A plural that's on the game's own list,
  such as "glasses", is a thing in its own right, and so is a name such as "Jaws".
- An article, an owner such as "my" or "his", or a count before a noun is dropped, since the story
  supplies its own. A number before a singular, as in "two piece dress", is kept.
- An adjective takes -er and -est only if it's on the game's list, or is like "smelly". Any other
  takes "more" and "most".
- A correction such as "an iPod, two iPods" is kept to the letter, capitals and all.
- A verb or adjective that seems to have an ending already, or is like "very big", is asked for
  again, and kept if it's typed a second time.
- In the last question about a thing, a property that isn't picked is false, and "4?" means not sure.
- A thing that may or may not float is swept away unseen, and never comes back.
- A broken thing can be mended only with something sticky.
- Using the tent's pole for another job brings the tent down, unless the job is to weigh it down.
- When the tide comes, the family saves every creature and up to two other things, at random, and
  leaves at least one. A big, heavy thing can be saved only if it floats.
- The pieces of a broken thing count as one thing at the tide. If they're saved, they go home still
  broken. If they're left, the sea takes them for good, whether or not the thing floated.
- A packed thing that the story has one of already is "the spare tent", "the spare rock" and so on.
  If Dad is packed, somebody else leads the trip.
- A damaged memory file stops the game before it starts, and is never overwritten. If an answer
  can't be saved, the game says so and goes on.
