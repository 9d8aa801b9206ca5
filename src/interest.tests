import json
import ./samples { bridge, codes }

fn read(criteria: Str) -> Interest {
  json.decode_strict<Interest>(`{"supplier":"Ann@Example.com","name":"mine",` + criteria + "\}")
}

fn wants(criteria: Str, tender: Tender) -> Bool { read(criteria).matches(tender, tender.words()) }

fn wants_bridge(criteria: Str) -> Bool { wants(criteria, bridge()) }

test wants_bridge {
  `"categories":[]`                            => true
  `"categories":["works"]`                     => true
  `"categories":["Works / Roads / Bridges"]`   => true
  `"categories":["it","works/roads"]`          => true
  `"categories":["works/road"]`                => false
  `"categories":["roads"]`                     => false
  `"categories":["works/roads/bridges/steel"]` => false
  `"regions":["uk"]`                           => true
  `"regions":["uk/wales/conwy"]`               => true
  `"regions":["uk/scotland"]`                  => false
  `"categories":["works"],"regions":["fr"]`    => false
  `"min_value":50000,"max_value":50000`        => true
  `"min_value":50000.01`                       => false
  `"max_value":49999.99`                       => false
  `"excluded_words":["asbestos","rep"]`        => true
  `"excluded_words":["asbestos","LEAD"]`       => false
  `"excluded_words":["repaint"]`               => false
  `"excluded_words":["T-1","roads","wales"]`   => true
}

test "one of a tender's categories is enough" {
  expect wants(`"categories":["it"]`, Tender { ..bridge(), categories: codes("works it/web") })
}

test "a tender with no region matches any, but one with no category doesn't" {
  expect wants(`"regions":[]`, Tender { ..bridge(), regions: [] })
  expect wants(`"regions":["uk"]`, Tender { ..bridge(), regions: [] })
  expect not wants(`"categories":["works"]`, Tender { ..bridge(), categories: [] })
}

test "a tender with no value is in every range" {
  expect wants(`"min_value":5,"max_value":6`, Tender { ..bridge(), value: none })
}

test "a canceled tender matches nothing" {
  expect not wants(`"regions":[]`, Tender { ..bridge(), status: :canceled })
}

test "an interest that makes no sense is refused" {
  expect read(`"min_value":2,"max_value":1`) fails json.Error { .. }
  expect read(`"min_value":-1`) fails json.Error { .. }
  expect read(`"categories":["works//roads"]`) fails json.Error { .. }
  expect read(`"excluded_words":["?"]`) fails json.Error { .. }
}

expect read(`"regions":[]`).supplier.address == "ann@example.com"
expect Supplier.read("ann") is none
