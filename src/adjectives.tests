const comparisons = """
  tall,taller,tallest
  big,bigger,biggest
  red,redder,reddest
  green,greener,greenest
  slow,slower,slowest
  blue,bluer,bluest
  huge,huger,hugest
  dry,drier,driest
  grey,greyer,greyest
  smelly,smellier,smelliest
  gooey,gooier,gooiest
  unhappy,unhappier,unhappiest
  gentle,gentler,gentlest
  quiet,quieter,quietest
  good,better,best
  bad,worse,worst
  well,better,best
  royal,more royal,most royal
  neon,more neon,most neon
  cyan,more cyan,most cyan
  fun,more fun,most fun
  fried,more fried,most fried
  bored,more bored,most bored
  flying,more flying,most flying
  giant,more giant,most giant
  purple,more purple,most purple
  bitter,more bitter,most bitter
  honest,more honest,most honest
  ordinary,more ordinary,most ordinary
  one-eyed,more one-eyed,most one-eyed
  French,more French,most French
  """

test "adjectives take the right endings" {
  for line in comparisons.lines() {
    adjective = Adjective { plain: line.cut(',').0 }
    expect "{adjective.plain},{adjective.comparative()},{adjective.superlative()}" == line
    expect not adjective.seems_inflected()
  }
}

test "an ending that's already there is noticed" {
  expect Adjective {
    plain: each("bigger", "best", "smellier", "oddest", "more fun"),
  }.seems_inflected()
}

test "any text can be compared" (adjective: Adjective) {
  expect adjective.comparative() != adjective.superlative()
  _ = adjective.seems_inflected()
}
