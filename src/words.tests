fn mentions(text: Str, phrase: Str) -> Bool {
  Words.of([text]).has(Phrase.read(phrase) else panic("that's a phrase"))
}

test mentions {
  "Remove ASBESTOS.", "asbestos"     => true
  "Carpet for a school", "car"       => false
  "Sidecar", "car"                   => false
  "Road\n salt, bagged", "road salt" => true
  "Salt for the road", "road salt"   => false
  "An e-mail system", "E-Mail"       => true
  "CAFE\u{301} fittings", "café"     => true
  "Café fittings", "caf"             => false
  "", "salt"                         => false
}

test "a phrase doesn't span two texts" {
  words = Words.of(["New road", "Salt isn't needed"])
  expect Phrase.read("road salt") is some(phrase) and not words.has(phrase)
}

expect Phrase.read(" - ") is none

test "a phrase reads back from its text" (text: Text) {
  if Phrase.read(text) is some(phrase) { expect Phrase.read("{phrase}") == phrase }
}
