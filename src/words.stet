// Finding whole words in a tender's text, whatever their case and the punctuation around them.
import bitset { BitSet }
import unicode

// The words of some texts.
pub type Words {
  // Each word has a space on both sides, so that a search can't match part of one, and each text
  // has a line of its own, so that a phrase can't span two.
  spaced: Text,
  // For each run of signs, the ends of the words that have it.
  ends_by_signs: Map<Text, List<Size>>,
}

// The + and # signs that directly follow a word, as in C++, and where it ends in the spaced text.
data Suffix { signs: Text, end: Size }

pub fn Words.of(texts: [Str]) -> Words {
  var spaced = "", ends_by_signs = Map<Text, List<Size>>()
  for text in texts {
    for suffix in add_words(edit spaced, text) {
      ends_by_signs.get_or_insert(suffix.signs, []).push(suffix.end)
    }

    spaced.push('\n')
  }

  Words { spaced, ends_by_signs }
}

// Where the phrase has signs, the text needs the same ones. Its other signs don't count.
pub fn Words.has(self, phrase: Phrase) -> Bool {
  if not @spaced.contains(phrase.spaced) { return false }
  if phrase.suffixes.is_empty() { return true }

  // This has a bit for each place where the phrase may start. A long one can nearly fit at every
  // place, so each suffix is checked at 64 of them at once.
  var starts = List.filled((@spaced.size - phrase.spaced.size) / 64 + 1, ~u64(0))
  for signs, suffixes in phrase.suffixes.group_by(suffix => suffix.signs) {
    var ends = List.filled(@spaced.size / 64 + 2, u64(0))
    for end in @ends_by_signs.get(signs) else return false {
      ends[end / 64] |= u64(1) << (end % 64)
    }

    for suffix in suffixes { keep_if_followed(edit starts, ends, suffix.end) }
  }

  BitSet.of_words(starts).list().any(start => @spaced.bytes[start..].starts_with(phrase.spaced))
}

// Clears each bit of `starts` unless `ends` has the bit that's `distance` further on.
fn keep_if_followed(edit starts: [u64], ends: [u64], distance: Size) {
  from = ends[distance / 64..]
  shift = distance % 64
  for at in 0..starts.size {
    starts[at] &= (from[at] >> shift) | ((from[at + 1] <<% 1) <<% (63 - shift))
  }
}

// One word, or several in a row.
pub type Phrase { spaced: Text, suffixes: List<Suffix> }

pub Phrase is Shown, FromText {
  misfit = "must have a letter or a digit"

  fn text(self) -> Text {
    var text = "", done = 0
    for suffix in @suffixes {
      text.add("{@spaced[done..suffix.end]}{suffix.signs}")
      done = suffix.end
    }

    text.add(@spaced[done..])
    copy text.trim()
  }

  fn read(text: Str) -> Phrase? {
    var spaced = ""
    suffixes = add_words(edit spaced, text)
    if not spaced.is_blank() { return Phrase { spaced, suffixes } }

    // A journal may hold a phrase of marks alone, so that has to be read. It's never found.
    folded = unicode.name_key(text)
    if not folded.chars.any(c => is_part_of_word(c)) { return none }
    Phrase { spaced: " {folded} ", suffixes: [] }
  }
}

// Adds the text's words, with a space on both sides of each, and returns their suffixes.
fn add_words(edit spaced: Text, text: Str) -> List<Suffix> {
  folded = unicode.name_key(unicode.split_where(text, c => is_ignored(c)).join(""))
  var rest: Str = folded, suffixes = List<Suffix>()
  loop {
    spaced.push(' ')

    // A mark belongs to the character before it, so it can't begin a word.
    (_, from_word) = unicode.split_prefix_where(rest, c => not is_part_of_word(c) or is_mark(c))
    if from_word.is_empty() { return suffixes }

    (word, after_word) = unicode.split_prefix_where(from_word, c => is_part_of_word(c))
    (signs, after_signs) = unicode.split_prefix_where(after_word, c => c is '+' | '#')
    spaced.add(word)
    if not signs.is_empty() { suffixes.push(Suffix { signs, end: spaced.size }) }
    rest = after_signs
  }
}

const zero_width_space: Char = '\u{200b}'

// A soft hyphen, a joiner or the like can't be seen, and doesn't end a word.
fn is_ignored(c: Char) -> Bool { unicode.is_default_ignorable(c) and c != zero_width_space }

fn is_part_of_word(c: Char) -> Bool { unicode.is_letter(c) or unicode.is_digit(c) or is_mark(c) }

fn is_mark(c: Char) -> Bool { unicode.category(c) is :nonspacing_mark | :spacing_mark }
