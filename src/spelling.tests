test "a word is tidied, and a line with no word is refused" {
  expect tidy("  \"rubber \t chicken!\" ") == "rubber chicken"
  expect tidy(each("", "  ", "?!", "--", "a\u{1b}[2J")) is none
}

test "no mark that ends a sentence or a quotation stays on a word" {
  word = each("hop", "rock 'n' roll", "Dad's hat", "C++", "£5 note", "sock (left)")
  mark = each(`.,;:!?…"'“”‘’«»`.char_list())
  for line in ["{word}{mark}", "{mark}{word}{mark}", "{mark} {word} {mark}!"] {
    expect tidy(line) == word
  }
}
