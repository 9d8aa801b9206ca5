// Finding whole words in a tender's text, whatever their case and the punctuation around them.
import unicode

// The words of some texts. Each word has a space on both sides, so that a search can't match part
// of one, and each text has a line of its own, so that a phrase can't span two.
pub type Words { spaced: Text }

pub fn Words.of(texts: [Str]) -> Words {
  Words { spaced: texts.map(text => spaced_words(text)).join("\n") }
}

pub fn Words.has(self, phrase: Phrase) -> Bool { @spaced.contains(phrase.spaced) }

// One word, or several in a row.
pub type Phrase { spaced: Text }

pub Phrase is Shown, FromText {
  misfit = "must have a letter or a digit"

  fn text(self) -> Text { copy @spaced.trim() }

  fn read(text: Str) -> Phrase? {
    spaced = spaced_words(text)
    if not spaced.is_blank() { return Phrase { spaced } }

    // A journal may hold a phrase of marks alone, so that has to be read. It's never found.
    folded = unicode.name_key(text)
    if folded.chars.any(c => is_part_of_word(c)) { Phrase { spaced: " {folded} " } } else { none }
  }
}

fn spaced_words(text: Str) -> Text {
  folded = unicode.name_key(unicode.split_where(text, c => is_ignored(c)).join(""))
  var spaced = " "
  for run in unicode.split_where(folded, c => not is_part_of_word(c)) {
    // A mark belongs to the character before it, so it can't begin a word.
    (_, word) = unicode.split_prefix_where(run, c => is_mark(c))
    if not word.is_empty() { spaced.add("{word} ") }
  }

  spaced
}

const zero_width_space: Char = '\u{200b}'

// A soft hyphen, a joiner or the like can't be seen, and doesn't end a word.
fn is_ignored(c: Char) -> Bool { unicode.is_default_ignorable(c) and c != zero_width_space }

fn is_part_of_word(c: Char) -> Bool { unicode.is_letter(c) or unicode.is_digit(c) or is_mark(c) }

fn is_mark(c: Char) -> Bool { unicode.category(c) is :nonspacing_mark | :spacing_mark }
