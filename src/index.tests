import ./samples { bridge, codes, supplier }
import ./wishes { Label, Offer, Person, Wish }

type Step = save(Wish) | remove(Person, Label) | publish(Offer)

test "the index finds what checking every interest would" (steps: List<Step>, last: Offer) {
  var index = Index.new(), wishes = List<Wish>()
  for step in steps + [:publish(last)] {
    match step {
      :save(wish) => {
        index.save(wish.interest())
        wishes.retain(other => other.person != wish.person or other.label != wish.label)
        wishes.push(wish)
      }
      :remove(person, label) => {
        index.remove(InterestId { supplier: supplier(person.name), name: label.name })
        wishes.retain(other => other.person != person or other.label != label)
      }
      :publish(offer) => {
        expected = wishes.filter(wish => wish.wants(offer)).map(wish => supplier(wish.person.name))
        expect index.matches(offer.tender()) == Set.of(expected)
      }
    }
  }
}

test "an interest in another category or region isn't even looked at" {
  var index = Index.new()
  ann = supplier("ann")
  index.save(Interest { supplier: ann, name: "far", regions: codes("fr") })
  index.save(Interest { supplier: ann, name: "farther", regions: codes("nz") })
  index.save(Interest { supplier: ann, name: "near", regions: codes("uk") })
  index.save(Interest { supplier: ann, name: "next door", regions: codes("uk/scotland") })
  index.save(Interest { supplier: ann, name: "same", regions: codes("uk/wales") })
  index.save(Interest { supplier: ann, name: "inside", regions: codes("uk/wales/conwy") })
  expect index.candidates(bridge()).map(id => id.name) == ["near", "same", "inside"]
}
