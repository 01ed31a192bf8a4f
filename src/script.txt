# The story's passages. src/script.stet explains the layout, and src/blanks.stet the blanks.
#
# A passage may say only what its cue makes certain, since the thing in it could be anything.
# A cue that ends in "creature" is used in place of the plain one for a person or an animal.
# One that ends in "needlessly" is used when we passed over a thing that would have done, so it can't
# say that we had nothing.
# Every passage of a cue marked "Has" must keep those blanks, so that every word gets in the story.
# A packed thing is called "the spare" one if any passage has "the" before the same words. Other
# scenery has to be listed in src/script.stet.
# Every passage needs a phrase in src/reader.tests, by which the tests tell what it says.

# ---- Setting off

# Has {everything} and {adj1-est}.
= packing
> It was {leader} who found the {adj1-est} beach in the country, and it was {leader} who packed the
  car. We had a tent. Its poles and pegs were still at home. What we had instead was {everything}.
> "Leave the packing to me," said {leader}, so we did. That is how we came to camp on the {adj1-est}
  beach for miles with a tent, none of its poles, and {everything}.
> The brochure promised the {adj1-est} beach on the coast, and told us to bring only essentials.
  {leader} thought hard, took the poles out of the tent bag to make room, and packed {everything}.

# Has {verb1-ed}.
= journey
- {child} {verb1-ed} the whole way there.
- {partner} looked in the back of the car, and then {verb1-ed} quietly for a while.
- When we got our first sight of the sea, {child} {verb1-ed} for joy.

# ---- Scenes

= scene pitching
> We chose a lovely flat spot, just below a long line of seaweed. Now something had to hold up the
  tent.
> Everyone else had camped up on the cliff, so we had the whole damp beach to ourselves. We unrolled
  the tent and looked about for something to hold it up.
> {leader} picked a place beside a sign that was too barnacled to read. All we needed now was a tent
  pole.

= scene tent_stays_flat
- In the end we spread the tent out flat and crawled in, like the filling in a pie.
- So the tent stayed flat. {leader} said that low tents were very fashionable.

= scene tent_falls
- Down came the tent.
- The tent, with nothing left to lean on, fainted.

= scene gull_arrives
> At three o'clock {a-adj3} gull landed, and began going through our belongings.
> We had hardly sat down when {a-adj3} gull walked into the camp as if it had booked.

= scene gull_stays
- With nothing to scare it off, the gull settled on {leader}'s head and became one of the family.
- After that there was no getting rid of the gull. {child} named it Kevin.

= scene gull_stays needlessly
- So we were stuck with the gull, and soon it was giving orders.

= scene wind_rises
> Then the wind got up, and the tent started walking towards the horizon.
> Around teatime it turned breezy. The tent began to flap, and then to hop.

= scene tent_blows_away
- The tent rose, turned over twice and left the country. We waved.
- The next gust took the tent clean over the cliff. It was the only one of us to go abroad that year.

= scene suppertime
> By six o'clock {child}'s stomach could be heard from the cliff.
> "What's for supper?" asked {child}. There was a long silence.

= scene no_supper
- So we had no supper. {leader} described one to us instead, in some detail.
- For supper we took turns at remembering lunch.

= scene darkness
> Night fell, and it was so dark that {partner} said goodnight to a sand dune.
> When the sun went down, we couldn't see our own feet.

= scene stumble
- {leader} chose this moment to {verb2} in the pitch dark, tripped, and sat down very hard.
- Somewhere in the blackness {leader} was {verb2-ing}. There was a yelp, and then a thump.

= scene stubbed_toe
- Nothing was damaged except {leader}'s dignity.
- "I meant to do that," said a voice from the ground.

= scene rain_on_tent
> At bedtime it rained. The tent kept out all of it but one drip, which had found {partner}'s ear.
> Later the rain came, and we learned that the tent had a hole exactly over {partner}.

= scene soaked_in_tent
- By midnight we were all as wet as soup.
- The drip sent for its friends, and soon we were soaked.

= scene soaked_in_the_open
> At bedtime it poured. A tent that was standing up would have been a great help. We were soaked.
> Then it rained, and we thought fondly of tents with roofs until we were wet through.

# Has {a-adj2}.
= scene tide_comes_in
> In the middle of the night {child} asked why the floor was splashing. The tide had come in, and
  {a-adj2} wave was on its way up the beach. "Grab something!" cried {leader}. "Run for that rock!"
> We woke to find the sea in bed with us. "It won't come any higher," said {leader}, just as {a-adj2}
  wave came higher. There was one rock still above water, and we ran for it.

= scene tide_takes_camp
- Then the sea closed over the camp.
- Behind us, the sea helped itself to the campsite.

# Has {verb2-ing}.
= scene on_the_rock
> The rock was about the size of a doormat. {partner} kept our spirits up by {verb2-ing}, until we
  asked for it to stop.
> We counted ourselves twice, and got the same answer both times. There was only room on the rock
  for one of us to {verb2}, so {child} did the {verb2-ing} for everybody.

= scene shivering
- Before long our teeth were chattering in harmony.
- It grew bitterly cold, and {child} began to turn an interesting blue.

= scene stays_cold
- We went on shivering. It passed the time.
- There was nothing to do but shiver, so we did it properly.

= scene stays_cold needlessly
- Instead we stayed cold, and got rather good at it.

= scene stranded
> The water was still rising. Far away we could see a lighthouse. "I have a plan," said {leader}, and
  we all groaned.
> By now the beach was a long way off, and so was the lighthouse. Either we had to get ashore, or
  somebody had to notice us.

= scene lifeboat
- Twenty minutes later the lifeboat arrived. The captain counted us aboard, opened his mouth to ask a
  question, and thought better of it.
- Out of the dark came the lifeboat. "You'll be the people from below the seaweed," said the captain.

= scene paddled_ashore
- We landed at dawn, right beside the car, and {leader} took a bow.
- By sunrise we were ashore, and hardly going round in circles at all.

= scene ridden_ashore
- We reached the shore in style, and said thank you for the ride.
- Ten minutes later we were on dry land, and {child} was asking for another go.

= scene drifted_ashore
- So we went where the sea was going, and ran aground at breakfast time, eleven miles from the car.
- With nothing to row with, we revolved slowly down the coast until we bumped into a golf course.

= scene drifted_ashore needlessly
- Instead we drifted, and were washed up at breakfast time, eleven miles from the car.

= scene long_night
- Nobody came. We stood on that rock until morning, when the tide got bored and went out.
- So we stayed where we were, and played I Spy for six hours. It was always S, for sea. At dawn the
  tide went out and we walked back.

# ---- A thing does a job

= solved prop_tent
- {leader} stood {the} on end under the canvas. {It} {was} long enough and didn't bend, and up went
  the tent.
- "Something long and stiff," muttered {partner}, and wedged {the} under the roof. The tent stood up
  and looked surprised.

= solved prop_tent creature
- {The}, being long and not at all bendy, {was} asked to be the pole, and took the job very seriously.

= solved drape_tent
- {partner} threw the canvas over {the}, which {was} big enough to camp beside. It was a tent, if you
  didn't know much about tents.

= solved drape_tent creature
- We threw the canvas over {the}, who {was} big enough not to mind. We had a tent, as long as nobody
  sneezed.

= solved prop_tent again
- Then we put the tent up again, on {the}, and agreed that nobody was to lean on anything.
- After that {leader} stood {the} under the canvas, and the tent went up again, a little warily.
- "Places, everyone," said {partner}, and we got the tent up again on {the}.

= solved prop_tent again creature
- Then the tent went up again on {the}, who promised to stand very still.
- We asked {the} nicely, and soon had the tent up again, with {the} as its pole.

= solved drape_tent again
- Then {partner} dragged the canvas over {the}, and the tent was up again, in a lumpy sort of way.
- After that we put the tent up again by hanging it over {the}.

= solved drape_tent again creature
- Then we got the tent up again by spreading it over {the}, who {was} very patient about it.

= solved weigh_tent
- We tucked one corner under {the}. The wind tugged until it was out of breath, but {the} {was} much
  too heavy to budge.
- {partner} pinned the canvas under {the}, and the wind went off to find someone with lighter luggage.

= solved weigh_tent creature
- {The} {was} heavy enough to hold down one corner just by being on it, and that was the end of the argument.

= solved tie_tent
- {partner} bent {the} into a knot, and tied the tent to {leader}'s leg until the wind dropped.

= solved scare_gull
- {child} crept up behind it with {the}, and made the loudest noise ever heard on that beach. The gull
  left at once, backwards.
- {partner} got one tremendous noise out of {the}. The gull remembered an appointment.

= solved scare_gull creature
- {The} made such a din that the gull apologised and left.

= solved be_supper
- Everyone turned slowly to look at {the}. We ate {them} to the last scrap, and {it} {was} only a
  little bit gritty.
- So we ate {the}. {leader} said that people pay a fortune for that sort of thing in restaurants.

= solved light_way
- Luckily {the} shone just enough to steer by, and we all got to bed without treading on anything.
- {child} found that {the} gave off a faint gleam, and led us to bed in a procession.

= solved catch_drips
- {partner} put {the} underneath to catch the water, and we fell asleep, dry, to the sound of plinking.

= solved glue
- {partner} sighed, and got to work with a sticky dab of {the}.

= solved hook
- {partner} leaned out over the water with {the}, which {was} just long enough.
- {child} went fishing with {the}, while we held on to {child}.

= solved keep_warm
- We took turns cuddling {the}, and the feeling came back into our noses.
- Thank goodness {the} {was} so soft. We huddled up to {them} until we thawed.

= solved be_raft
- {partner} pushed {the} into the sea, and {it} floated! There was room for everyone and the luggage,
  if nobody breathed out.
- It was {child} who pointed out that {the} would float, and {was} big enough for all of us. We
  climbed aboard with everything we had left.

= solved be_raft creature
- {The} could float, and had room on top for passengers. We all climbed on, luggage and all.

= solved paddle
- {leader} seized {the} and paddled, singing a sea shanty with no tune.

= solved call_help
- {partner} took up {the}, and sent a noise across the bay that woke the lighthouse keeper and three
  villages.
- {child} did SOS on {the}, as loudly as possible. Lights came on all along the coast.

= solved call_help creature
- Then {the} let out a noise that knocked the lighthouse keeper out of bed.

= solved signal_help
- {partner} held {the} up high, and flashed {them} at the lighthouse. After a while, the lighthouse
  winked back.

= solved signal_help creature
- The lighthouse beam swept round, and {the} shone so brightly that the keeper dropped his cocoa.

# ---- A thing is tried, and has a flaw

= tried prop_tent
- {leader} tried {the} as a pole.

= tried drape_tent
- {leader} tried hanging the canvas over {the}.

= tried weigh_tent
- {leader} tried holding it down with {the}.

= tried tie_tent
- {leader} tried tying it down with {the}.

= tried scare_gull
- {leader} tried to frighten it with {the}.

= tried be_supper
- {leader} had a hopeful nibble at {the}.

= tried light_way
- {leader} tried using {the} as a night light.

= tried catch_drips
- {leader} tried catching the water in {the}.

= tried keep_warm
- {leader} tried snuggling up to {the}.

= tried be_raft
- {leader} announced that {the} would make a splendid raft, and led the way to the edge.

= tried paddle
- {leader} tried paddling with {the}.

= tried call_help
- {leader} tried using {the} as a foghorn.

= tried signal_help
- {leader} tried flashing {the} at the lighthouse.

= flaw too_bendy
- {It} bent slowly in the middle, like a waiter bowing.
- {It} drooped. We all watched {them} do it.

= flaw bends
- {It} would not bend an inch.

= flaw long
- {It} {was} much too short, even with {leader} saying "Come on."
- This would have worked if we had been beetles, but {it} {was} not nearly long enough.

= flaw big
- {It} {was} far too small for a family of four.

= flaw heavy
- {It} {was} so light that the wind didn't even notice.
- {It} weighed next to nothing, and the tent kept going.

= flaw loud
- {It} made about as much noise as a cloud.
- We listened hard, but {it} {was} no louder than before.

= flaw edible
- "Not food," {leader} reported, indistinctly.
- {It} turned out not to be food, which the rest of us had known.

= flaw shiny
- {It} gave off no light whatever, however hard {leader} stared.

= flaw hollow
- {It} held no water at all, and passed it straight on to {partner}.

= flaw soft
- It was like cuddling a bus stop.
- {It} {was} about as cosy as a drainpipe.

= flaw floats
- {It} did not float.

= flaw floats creature
- {The} could not swim, and firmly refused to go in.

# ---- A thing is tried, and nobody is sure enough of it

= doubt too_bendy
- But nobody was sure that {it} would stay straight, so we gave that up.

= doubt bends
- But nobody was sure that {it} would bend, so we gave that up.

= doubt long
- But nobody was sure that {it} {was} long enough, so we gave that up.

= doubt big
- But nobody was sure that {it} {was} big enough, and we were not going to risk it.

= doubt heavy
- But nobody was sure that {it} {was} heavy enough, and we were not going to risk it.

= doubt loud
- But nobody was sure that {it} {was} loud enough, and we lost our nerve.

= doubt edible
- But nobody was sure that {it} could be eaten, so we gave that up.

= doubt shiny
- But nobody was sure that {it} would shine, and we soon tired of waiting.

= doubt hollow
- But nobody was sure that {it} would hold water, so we gave that up.

= doubt soft
- But nobody was sure that {it} {was} soft enough, and it's hard to relax while you're wondering.

= doubt floats
- But nobody was sure that {it} would float, and nobody offered to go first.

# ---- A thing would have done the job

= missed eaten
- {The} would have been just the thing, if {it} hadn't been eaten.

= missed broken
- {The} would have been perfect, in one piece. Nobody looked at {leader}.

= missed sunk
- {The} would have been just the thing, but {it} {was} at the bottom of the sea.
- "If only we had {the}," said {child}. We all looked down into the water.

= missed adrift
- {The} could have done it, but {it} {was} a mile out to sea by now.

= missed vanished
- We thought longingly of {the}, wherever {it} {was}.

= missed scattered
- {The} would have done nicely, if {it} hadn't been broken and then washed away.

# ---- A thing at hand would have done the job, but we didn't pick it

= overlooked
- {The} would have done, but we only worked that out afterwards.
- {The} would have done, as {child} has often told us since.

# On the rock we may have tried the right thing in the wrong way, so these say how.
= overlooked be_raft
- {The} would have done as a raft, but we only saw that afterwards.

= overlooked call_help
- {The} would have done for making a noise, but we only saw that afterwards.

= overlooked signal_help
- {The} would have done for flashing a signal, but we only saw that afterwards.

# ---- A thing appears

= appeared pulled_from_tent
- {leader}'s eye fell on {the}, which {was} holding up the tent. "Don't," said {partner}. Out {it}
  came, and down came the tent.
- We needed {the}, but so did the tent. We pulled {them} out, and the tent lay down with a sigh.

= appeared pulled_from_tent creature
- {The} resigned as tent pole, and the tent lay down with a sigh.

= appeared carried
- {partner} saved {the}.
- {child} would not leave without {the}.
- I got hold of {the}, and hauled {them} along.

= appeared climbed
- {The} {was} helped up, with a good deal of pushing.
- {The} somehow got there first.

= appeared swam
- {The} swam across, showing off.
- {The} floated over, quite unbothered.

= appeared idled
- {The} had been no help at all so far, and {was} put in charge of morale.
- {child} told {the} not to worry, and {it} didn't.

# ---- A thing is lost

= lost gull_ate
- The gull ate {the}, every bit, without breaking eye contact.

= lost snapped
- There was a huge gust and a nasty crack, and {the} broke in two.

= lost sat_on
- The crunch was {the}, which {was} now in several pieces.
- Underneath {leader}, when we came to look, {was} {the}, thoroughly broken.

= lost sank
- {The} sank with a small, polite glug.
- {The} went straight to the bottom.
- {The} sank, leaving three bubbles.
- {The} turned out to be excellent at sinking.

= lost launched
- We watched {them} sink all the way down. "Ah," said {leader}.

= lost floated_off
- {The} floated away into the night.
- {The} bobbed off out to sea without saying goodbye.
- {The} sailed past us, turning gently, and floated out of reach.

= lost swept_off
- {The} {was} washed away in the dark, and we never did learn whether {it} could float.
- A wave washed {the} away while nobody was looking.
- The sea swept {the} off, and wouldn't say where.

# ---- The tide reaches a broken thing

= pieces saved
- {partner} scooped up the pieces of {the}, and brought them along.

= pieces lost
- The sea tidied away the pieces of {the}.

# ---- A thing comes back

= recovered glued
- An hour later {the} {was} mended, and nearly the same shape as before.

= recovered hooked
- On the ninth try we hooked {the} and got {them} back, dripping.

= recovered picked_up
- On the way in, the crew fished {the} out of the sea. "Yours?" they asked. We had to admit it.

= recovered washed_ashore
- And there on the shore {was} {the}, washed up ahead of us and waiting to be collected.

= recovered low_tide
- On the way we found {the}, lying where {it} sank, and took {them} back from a limpet.

# ---- Home again

= home
> We drove home with {survivors}.
> When we unpacked the car, we still had {survivors}.

= home empty
> We drove home with nothing at all. It made the unpacking very quick.

= home pieces
> We drove home with nothing that was in one piece.

= ended eaten
- {The}, having been eaten, {is} now only a memory.
- We don't mention {the} at mealtimes.

= ended broken
- {The} {is} still in pieces. {leader} is going to see to {them} next weekend.

= ended sunk
- {The} {is} still down there, puzzling the crabs.
- Somewhere on the seabed, a lobster is very proud of {the}.
- {The} never came up again.

= ended adrift
- If you should ever see {the} floating by, please let us know.
- {The} {was} last seen heading for Norway.
- As far as we know, {the} {is} still sailing round the world.
- We never had so much as a postcard from {the}.

= ended vanished
- We put up a poster about {the}, but nobody has called.
- Nobody has seen {the} since.
- What became of {the} is between {them} and the sea.

= ended scattered
- The sea still has every bit of {the}, and is welcome to try the jigsaw.

= after hunger
- Having missed supper, we stopped at the first café and ate everything but the menu.

= after cold
- We all had colds for a week, and sneezed in shifts.

= after gull
- The gull came too. It has the spare room.

# Has {adj3-er} and {verb3-s}.
= moral
> {leader} has been a good deal {adj3-er} ever since, and still {verb3-s} at the sound of a running
  tap.
> {partner} says that the trip made us {adj3-er} as a family. {leader} just {verb3-s} whenever it's
  mentioned.

= next year
- Next year we're taking {doubled}.
- But we have learned our lesson. Next year we're packing {doubled}.

= next year one
- And we will never forget {the}.
