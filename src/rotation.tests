import ./samples { supplier }

fn Rotation.order(edit self, names: Str) -> Text {
  line = @line_up(names.words().map(name => supplier(name)))
  line.map(each => each.address.cut('@').0).join(" ")
}

test "the same suppliers each take every place in turn" {
  var rotation = Rotation.new()
  for expected in ["a b c", "b c a", "c a b", "a b c"] {
    expect rotation.order("a b c") == expected
  }
}

test "tenders for others, or for one supplier alone, don't upset a pair's turns" {
  var rotation = Rotation.new()
  for expected in ["a b", "b a", "a b", "b a"] {
    expect rotation.order("a b") == expected
    expect rotation.order("a") == "a" and rotation.order("") == ""
    _ = rotation.order("c d")
  }
}

type Person = a | b | c | d

test "nobody is first twice while someone who was behind them still waits" (
  rounds: List<Set<Person>>,
) {
  var rotation = Rotation.new(), beaten = Set<(Supplier, Supplier)>()
  for people in rounds {
    line = rotation.line_up(people.map(person => supplier(person.name)))
    [leader, _, ..] = line else continue
    for other in line[1..] { expect beaten.add((leader, other)) }
    beaten.retain(((_, loser)) => loser != leader)
  }
}
