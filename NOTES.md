# Notes

## Open questions about the spec
- It doesn't say how many words a game takes. A game takes six nouns, three verbs and three
  adjectives.
- It doesn't say whether adjectives and verbs have properties. Here they don't, and adjectives
  describe the scenery and the family, so that "inflatable" can't contradict what's known of an anvil.
- It doesn't say whose English is right. The story uses British spelling, as in "yodelled".

## Rules that must always hold
1. Every word we gave is in the story, with the right article and ending.
2. A thing solves a problem only if what's known about it allows that. "Not sure" is never enough.
3. Anything eaten, broken or washed away stays that way, unless the story shows how we got it back.
   What's eaten never comes back.
4. The sea is fair: only what floats drifts off, and only what doesn't float sinks.
5. No person or animal that we packed is eaten, broken or lost.
6. What we taught the game is remembered, so we aren't asked twice.
7. We see nothing of the story until we've given every word.
