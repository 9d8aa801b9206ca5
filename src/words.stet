// Finding whole words in a tender's text, whatever their case and the punctuation around them.
import unicode

// The words of some texts. Each word has a space on both sides, so that a search can't match part
// of one, and each text has a line of its own, so that a phrase can't span two.
pub type Words { spaced: Text }

pub fn Words.of(texts: [Str]) -> Words {
  Words { spaced: texts.map(text => spaced_words(text)).join("\n") }
}

pub fn Words.has(self, phrase: Phrase) -> Bool { @spaced.contains(phrase.spaced) }

// One word, or several in a row.
pub type Phrase { spaced: Text }

pub Phrase is Shown, FromText {
  misfit = "must have a letter or a digit"

  fn text(self) -> Text { copy @spaced.trim() }

  fn read(text: Str) -> Phrase? {
    spaced = spaced_words(text)
    if spaced.is_blank() { none } else { Phrase { spaced } }
  }
}

fn spaced_words(text: Str) -> Text {
  folded = unicode.name_key(text)
  var spaced = " "
  for word in unicode.split_where(folded, c => not is_part_of_word(c)) {
    if not word.is_empty() { spaced.add("{word} ") }
  }

  spaced
}

fn is_part_of_word(c: Char) -> Bool {
  unicode.is_letter(c)
    or unicode.is_digit(c)
    or unicode.category(c) is :nonspacing_mark | :spacing_mark
}
