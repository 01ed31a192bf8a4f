// Words with their articles and endings, written out by hand.

pub const conjugations = """
  jump,jumps,jumped,jumping
  dance,dances,danced,dancing
  hop,hops,hopped,hopping
  yap,yaps,yapped,yapping
  squat,squats,squatted,squatting
  gallop,gallops,galloped,galloping
  vomit,vomits,vomited,vomiting
  visit,visits,visited,visiting
  admit,admits,admitted,admitting
  zigzag,zigzags,zigzagged,zigzagging
  yodel,yodels,yodelled,yodelling
  squeal,squeals,squealed,squealing
  panic,panics,panicked,panicking
  cry,cries,cried,crying
  play,plays,played,playing
  fix,fixes,fixed,fixing
  chew,chews,chewed,chewing
  tie,ties,tied,tying
  boogie,boogies,boogied,boogieing
  tiptoe,tiptoes,tiptoed,tiptoeing
  argue,argues,argued,arguing
  ski,skis,skied,skiing
  moo,moos,mooed,mooing
  go,goes,went,going
  be,is,was,being
  swim,swims,swam,swimming
  sing,sings,sang,singing
  singe,singes,singed,singeing
  forget,forgets,forgot,forgetting
  overeat,overeats,overate,overeating
  outrun,outruns,outran,outrunning
  unpin,unpins,unpinned,unpinning
  overlap,overlaps,overlapped,overlapping
  outbid,outbids,outbid,outbidding
  uncover,uncovers,uncovered,uncovering
  debug,debugs,debugged,debugging
  reckon,reckons,reckoned,reckoning
  proofread,proofreads,proofread,proofreading
  uphold,upholds,upheld,upholding
  relay,relays,relayed,relaying
  throw up,throws up,threw up,throwing up
  do a dance,does a dance,did a dance,doing a dance
  tap dance,tap dances,tap danced,tap dancing
  karate chop,karate chops,karate chopped,karate chopping
  tip toe,tip toes,tip toed,tip toeing
  baby sit,baby sits,baby sat,baby sitting
  throw paint,throws paint,threw paint,throwing paint
  huff and puff,huffs and puffs,huffed and puffed,huffing and puffing
  jump up and down,jumps up and down,jumped up and down,jumping up and down
  belly-flop,belly-flops,belly-flopped,belly-flopping
  backstab,backstabs,backstabbed,backstabbing
  joyride,joyrides,joyrode,joyriding
  housesit,housesits,housesat,housesitting
  mishit,mishits,mishit,mishitting
  preset,presets,preset,presetting
  forgo,forgoes,forwent,forgoing
  behave,behaves,behaved,behaving
  belie,belies,belied,belying
  allot,allots,allotted,allotting
  suntan,suntans,suntanned,suntanning
  trial,trials,trialled,trialling
  """

pub const comparisons = """
  a tall,taller,tallest
  a big,bigger,biggest
  a red,redder,reddest
  a green,greener,greenest
  a slow,slower,slowest
  a blue,bluer,bluest
  a huge,huger,hugest
  a dry,drier,driest
  a grey,greyer,greyest
  a smelly,smellier,smelliest
  a gooey,gooier,gooiest
  an unhappy,unhappier,unhappiest
  a gentle,gentler,gentlest
  a quiet,quieter,quietest
  a good,better,best
  a bad,worse,worst
  a well,better,best
  a royal,more royal,most royal
  a neon,more neon,most neon
  a cyan,more cyan,most cyan
  a fun,more fun,most fun
  a fried,more fried,most fried
  a bored,more bored,most bored
  a flying,more flying,most flying
  a giant,more giant,most giant
  a purple,more purple,most purple
  a bitter,more bitter,most bitter
  an honest,more honest,most honest
  an ordinary,more ordinary,most ordinary
  a one-eyed,more one-eyed,most one-eyed
  a left,more left,most left
  a buoyant,more buoyant,most buoyant
  a lit,more lit,most lit
  a stone,more stone,most stone
  a navy,more navy,most navy
  a daily,more daily,most daily
  a French,more French,most French
  """
