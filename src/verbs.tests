const conjugations = """
  jump,jumps,jumped,jumping
  dance,dances,danced,dancing
  hop,hops,hopped,hopping
  yap,yaps,yapped,yapping
  squat,squats,squatted,squatting
  gallop,gallops,galloped,galloping
  vomit,vomits,vomited,vomiting
  visit,visits,visited,visiting
  admit,admits,admitted,admitting
  zigzag,zigzags,zigzagged,zigzagging
  yodel,yodels,yodelled,yodelling
  squeal,squeals,squealed,squealing
  panic,panics,panicked,panicking
  cry,cries,cried,crying
  play,plays,played,playing
  fix,fixes,fixed,fixing
  chew,chews,chewed,chewing
  tie,ties,tied,tying
  boogie,boogies,boogied,boogieing
  tiptoe,tiptoes,tiptoed,tiptoeing
  argue,argues,argued,arguing
  ski,skis,skied,skiing
  moo,moos,mooed,mooing
  go,goes,went,going
  be,is,was,being
  swim,swims,swam,swimming
  sing,sings,sang,singing
  singe,singes,singed,singeing
  forget,forgets,forgot,forgetting
  overeat,overeats,overate,overeating
  outrun,outruns,outran,outrunning
  unpin,unpins,unpinned,unpinning
  overlap,overlaps,overlapped,overlapping
  outbid,outbids,outbid,outbidding
  uncover,uncovers,uncovered,uncovering
  debug,debugs,debugged,debugging
  reckon,reckons,reckoned,reckoning
  proofread,proofreads,proofread,proofreading
  uphold,upholds,upheld,upholding
  relay,relays,relayed,relaying
  throw up,throws up,threw up,throwing up
  do a dance,does a dance,did a dance,doing a dance
  tap dance,tap dances,tap danced,tap dancing
  belly-flop,belly-flops,belly-flopped,belly-flopping
  """

test "verbs take the right endings" {
  for line in conjugations.lines() {
    verb = Verb { plain: line.cut(',').0 }
    expect "{verb.plain},{verb.present()},{verb.past()},{verb.participle()}" == line
    expect not verb.seems_inflected()
  }
}

test "an ending that's already there is noticed" {
  expect Verb { plain: each("running", "ran", "runs", "jumped", "threw up") }.seems_inflected()
  expect not Verb {
    plain: each("bring", "need", "shred", "kiss", "focus", "saw"),
  }.seems_inflected()
}

test "any text can be conjugated" (verb: Verb) {
  expect [verb.present(), verb.past(), verb.participle()].all(form => not form.is_empty())
  _ = verb.seems_inflected()
}
