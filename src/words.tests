fn mentions(text: Str, phrase: Str) -> Bool {
  Words.of([text]).has(Phrase.read(phrase) else panic("that's a phrase"))
}

test mentions {
  "Remove ASBESTOS.", "asbestos"     => true
  "Carpet for a school", "car"       => false
  "Sidecar", "car"                   => false
  "Road\n salt, bagged", "road salt" => true
  "Salt for the road", "road salt"   => false
  "An e-mail system", "E-Mail"       => true
  "CAFE\u{301} fittings", "café"     => true
  "Café fittings", "caf"             => false
  "", "salt"                         => false
}

test "excluding C++ doesn't hide C or C#" {
  expect not mentions("Block C roof", "C++") and not mentions("C# developers", "C++")
  expect mentions("Written in C#/C++.", "C++") and mentions("Written in C++", "C")
}

test "a soft hyphen doesn't end a word" {
  expect not mentions("Car\u{ad}pet for a school", "car")
  expect mentions("Remove as\u{ad}bes\u{ad}tos", "asbestos")
}

test "an emoji doesn't hide the word after it" {
  expect mentions("\u{26a0}\u{fe0f}Asbestos removal", "asbestos")
}

test "a phrase doesn't span two texts" {
  words = Words.of(["New road", "Salt isn't needed"])
  expect Phrase.read("road salt") is some(phrase) and not words.has(phrase)
}

expect Phrase.read(" - ") is none

test "a phrase reads back from its text" (text: Text) {
  if Phrase.read(text) is some(phrase) { expect Phrase.read("{phrase}") == phrase }
}

// Some of these are parts of others, or differ only by an accent.
table Word | plain: Str | varied: Str {
  car      | "car"      | "CAR"
  carpet   | "carpet"   | "Carpet"
  pet      | "pet"      | "pEt"
  cafe     | "cafe"     | "Cafe"
  accented | "café"     | "CAFE\u{301}"
  grade    | "b2"       | "B2"
  letter   | "b"        | "B"
}

table Gap | text: Str {
  space   | " "
  comma   | ", "
  hyphen  | "-"
  newline | "\r\n"
  unicode | "\u{a0}“"
  unseen  | "\u{200b}"
  emoji   | "\u{26a0}\u{fe0f}"
  marked  | " \u{301}"
  symbol  | "&"
  stray   | " +"
  apart   | "\u{200b}#"
}

table Signs | text: Str {
  plus      | "+"
  plus_plus | "++"
  hash      | "#"
  plus_hash | "+#"
}

// A reader sees the same word with any of these in it.
table Unseen  | text: Str {
  soft_hyphen | "\u{ad}"
  joiner      | "\u{200d}"
  word_joiner | "\u{2060}"
  direction   | "\u{200e}"
  variation   | "\u{fe0f}"
}

// A suffix ends its word, so there needn't be a gap after it.
type Ending = bare(Gap) | signed(Signs, Gap?)

data Token { word: Word, is_varied: Bool, unseen: (Unseen, u8)?, ending: Ending }

fn Token.suffix(self) -> Signs? {
  if @ending is :signed(suffix, _) { suffix } else { none }
}

fn Token.spell(self) -> Text {
  word = if @is_varied { @word.varied } else { @word.plain }
  (seen, gap) = match @ending {
    :bare(after) => ("{word}", "{after.text}")
    :signed(suffix, after) => ("{word}{suffix.text}", "{after?.text else ""}")
  }

  (unseen, place) = @unseen else return "{seen}{gap}"
  start = seen.first_bytes(Int(place) % (seen.size + 1))
  "{start}{unseen.text}{seen[start.size..]}{gap}"
}

fn spell(tokens: [Token]) -> Text { tokens.map(token => token.spell()).join("") }

// The model, which compares words and suffixes, and never sees their spelling.
fn has_run(tokens: [Token], run: [Token]) -> Bool {
  for start in 0..tokens.size - run.size + 1 {
    if List.filled_by(run.size, at => tokens[start + at].fits(run[at])).all(fits => fits) {
      return true
    }
  }

  false
}

fn Token.fits(self, excluded: Token) -> Bool {
  @word == excluded.word and (excluded.suffix() is none or @suffix() == excluded.suffix())
}

type ShortPhrase = List<Token> where 1 <= it.size <= 2

test "a phrase is found just where its words come in a row" (
  title: List<Token>,
  description: List<Token>,
  phrase: ShortPhrase,
) {
  check_phrase(title, description, phrase)
}

type Endings = List<Ending> where 1 <= it.size <= 3

// With only one word, the phrase nearly fits at every place.
test "a phrase is found just where its words come in a row, when only their signs differ" (
  title: List<Ending>,
  description: List<Ending>,
  phrase: Endings,
) {
  check_phrase(one_word(title), one_word(description), one_word(phrase))
}

fn one_word(endings: [Ending]) -> List<Token> {
  endings.map(ending => Token { word: :accented, is_varied: true, unseen: none, ending })
}

fn check_phrase(title: [Token], description: [Token], phrase: [Token]) {
  words = Words.of([spell(title), spell(description)])
  excluded = Phrase.read(spell(phrase)) else panic("that's a phrase")
  expect words.has(excluded) == (has_run(title, phrase) or has_run(description, phrase))

  // The journal saves a phrase as its text.
  expect Phrase.read("{excluded}") == excluded
}

test "signs are found at any distance into a text and into a phrase" {
  lead = "x".repeat(each(1..70))
  middle = "y".repeat(each(1, 58, 59, 60, 130))
  text = "{lead} a+ {middle} b# a+ {middle} b+"
  expect mentions(text, "a+ {middle} b#") and mentions(text, "a+ {middle} b+")
  expect not mentions(text, "a# {middle} b+") and not mentions(text, "b+ a+")
}
