const take_an = """
  apple,Egg,éclair,hour,honest,heirloom,umbrella,unusual,unimportant,unidentified,upbeat,ugly
  usher,onion,onerous,x-ray,Xbox,MP3 player,SUV,8-ball,11-legged,18th,'odd',udon noodle
  """

const take_a = """
  trombone,hat,hotel,honey pot,unicorn,ukulele,useful,utensil,unanimous,European,ewe,one-eyed
  onesie,UFO,U-boat,T-shirt,xylophone,yak,Mr Whippy,110-year-old,7-Up,RED,寿司
  """

const separators = ascii_set(",\n")

test "a vowel sound takes an" {
  for phrase in take_an.split_in(separators) {
    expect (article_for(phrase), phrase) == (:an, phrase)
  }
}

test "a consonant sound takes a" {
  for phrase in take_a.split_in(separators) { expect (article_for(phrase), phrase) == (:a, phrase) }
}

test "any text gets an article" (phrase: Text) { _ = article_for(phrase) }
