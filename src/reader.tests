// Reads a printed story as a family would, by its words alone. The table was written from the prose
// of src/script.txt, and the game never sees it, so a passage that's under the wrong cue or is told
// for the wrong event reads wrongly here. A new passage needs a phrase that gives its meaning away.

// A line has a meaning, and then the phrases that say it. In a passage about a thing, the phrase
// can't come before the sentence that names the thing.
const phrase_table = """
  packing: who found the|Leave the packing|brochure promised
  journey: whole way there|back of the car|first sight of the sea
  scene pitching: had to hold up the tent|something to hold it up|needed now was a tent pole
  scene tent_stays_flat: spread the tent out flat|tent stayed flat
  scene tent_falls: Down came the tent|nothing left to lean on
  scene gull_arrives: gull landed|gull walked into
  scene gull_stays: nothing to scare it off|no getting rid of the gull
  scene gull_stays needlessly: stuck with the gull
  scene wind_rises: wind got up|turned breezy
  scene tent_blows_away: left the country|took the tent clean over
  scene suppertime: stomach could be heard|What's for supper
  scene no_supper: had no supper|remembering lunch
  scene darkness: Night fell|sun went down
  scene stumble: tripped|then a thump
  scene stubbed_toe: Nothing was damaged|I meant to do that
  scene rain_on_tent: all of it but one drip|tent had a hole
  scene soaked_in_tent: By midnight we were all as wet|drip sent for its friends
  scene soaked_in_the_open: tent that was standing up would|fondly of tents with roofs
  scene tide_comes_in: tide had come in|sea in bed with us
  scene tide_takes_camp: closed over the camp|helped itself to the campsite
  scene on_the_rock: The rock was about|room on the rock
  scene shivering: teeth were chattering|bitterly cold
  scene stays_cold: went on shivering|nothing to do but shiver
  scene stays_cold needlessly: we stayed cold
  scene stranded: water was still rising|had to get ashore
  scene lifeboat: lifeboat arrived|came the lifeboat
  scene paddled_ashore: landed at dawn, right beside|hardly going round in circles
  scene ridden_ashore: thank you for the ride|asking for another go
  scene drifted_ashore: where the sea was going|nothing to row with
  scene drifted_ashore needlessly: Instead we drifted
  scene long_night: Nobody came|stayed where we were
  solved prop_tent: up went the tent|The tent stood up
  solved prop_tent creature: asked to be the pole
  solved drape_tent: big enough to camp beside
  solved drape_tent creature: big enough not to mind
  solved prop_tent again: put the tent up again, on|up again, a little warily|got the tent up again on
  solved prop_tent again creature: promised to stand very still|as its pole
  solved drape_tent again: up again, in a lumpy sort of way|up again by hanging it
  solved drape_tent again creature: up again by spreading it
  solved weigh_tent: too heavy to budge|pinned the canvas
  solved weigh_tent creature: heavy enough to hold down
  solved tie_tent: tied the tent
  solved scare_gull: gull left at once|gull remembered an appointment
  solved scare_gull creature: gull apologised and left
  solved be_supper: We ate|So we ate
  solved light_way: shone just enough|faint gleam
  solved catch_drips: to catch the water
  solved glue: sticky dab
  solved hook: leaned out over the water|went fishing
  solved keep_warm: took turns cuddling|until we thawed
  solved be_raft: floated!|climbed aboard
  solved be_raft creature: room on top for passengers
  solved paddle: and paddled
  solved call_help: noise across the bay|did SOS
  solved call_help creature: let out a noise
  solved signal_help: and flashed
  solved signal_help creature: shone so brightly
  tried prop_tent: as a pole
  tried drape_tent: tried hanging the canvas
  tried weigh_tent: tried holding it down
  tried tie_tent: tried tying
  tried scare_gull: tried to frighten
  tried be_supper: hopeful nibble
  tried light_way: as a night light
  tried catch_drips: tried catching the water
  tried keep_warm: tried snuggling
  tried be_raft: would make a splendid raft
  tried paddle: tried paddling
  tried call_help: as a foghorn
  tried signal_help: tried flashing
  flaw too_bendy: bent slowly|drooped
  flaw bends: would not bend
  flaw long: too short|not nearly long enough
  flaw big: too small
  flaw heavy: so light that|weighed next to nothing
  flaw loud: as much noise as a cloud|no louder
  flaw edible: Not food|not to be food
  flaw shiny: gave off no light
  flaw hollow: held no water
  flaw soft: cuddling a bus stop|cosy as a drainpipe
  flaw floats: did not float
  flaw floats creature: could not swim
  doubt too_bendy: would stay straight
  doubt bends: would bend, so
  doubt long: long enough, so we gave
  doubt big: big enough, and we were not
  doubt heavy: heavy enough, and we were not
  doubt loud: loud enough, and we lost
  doubt edible: could be eaten, so
  doubt shiny: would shine
  doubt hollow: would hold water
  doubt soft: soft enough, and
  doubt floats: nobody offered to go first
  missed eaten: hadn't been eaten
  missed broken: perfect, in one piece
  missed sunk: at the bottom of the sea|looked down into the water
  missed adrift: a mile out to sea
  missed vanished: wherever
  missed scattered: broken and then washed away
  overlooked: would have done, but|would have done, as
  overlooked be_raft: would have done as a raft
  overlooked call_help: would have done for making a noise
  overlooked signal_help: would have done for flashing
  appeared pulled_from_tent: came, and down came the tent|out, and the tent lay down
  appeared pulled_from_tent creature: resigned as tent pole
  appeared carried: saved|would not leave without|got hold of
  appeared climbed: helped up|got there first
  appeared swam: swam across|floated over
  appeared idled: no help at all|not to worry
  lost gull_ate: The gull ate
  lost snapped: broke in two
  lost sat_on: The crunch was|thoroughly broken
  lost sank: sank with|sank, leaving|straight to the bottom|excellent at sinking
  lost launched: sink all the way down
  lost floated_off: floated away|bobbed off|floated out of reach
  lost swept_off: washed away in the dark|while nobody was looking|wouldn't say where
  pieces saved: scooped up the pieces
  pieces lost: sea tidied away the pieces
  recovered glued: mended
  recovered hooked: we hooked
  recovered picked_up: the crew fished
  recovered washed_ashore: washed up ahead
  recovered low_tide: lying where
  home: drove home with the|we still had
  home empty: drove home with nothing at all
  home pieces: nothing that was in one piece
  ended eaten: having been eaten|at mealtimes
  ended broken: still in pieces
  ended sunk: still down there|on the seabed|never came up
  ended adrift: floating by|heading for Norway|still sailing|so much as a postcard
  ended vanished: put up a poster|Nobody has seen|What became of
  ended scattered: sea still has every bit
  after hunger: Having missed supper
  after cold: had colds
  after gull: gull came too
  moral: has been a good deal|the trip made us
  next year: Next year
  next year one: never forget
  """

data Phrase { words: Text, meaning: Text }

const phrases: List<Phrase> = phrase_table.lines().flat_map(line => {
  (meaning, some(list)) = line.cut_text(": ") else panic("a line of the table has no colon")
  list.split('|').map(words => Phrase { words, meaning })
})

pub fn knows(meaning: Str) -> Bool { phrases.any(phrase => phrase.meaning == meaning) }

// `subject` is the thing that was named last, by its place among the names.
pub data Reading { meaning: Text, subject: Int? }

// Returns all that the text says, in order.
pub fn read(text: Str, names: [Str]) -> List<Reading> {
  var readings = List<Reading>(), subject: Int? = none
  for sentence in text.replace(".\" ", "\". ").split_text(". ") {
    subject = names.find_where(name => sentence.contains(name)) else subject
    for phrase in phrases {
      if sentence.contains(phrase.words) {
        readings.push(Reading { meaning: phrase.meaning, subject })
      }
    }
  }

  readings
}
