// These tests give the program feeds that are written out as a user would write them. The lines
// that other tests build have every field, in the program's own spelling.
import server/scenarios
import ./tool { run_tool }

with scenarios

test "an interest is replaced or removed by its exact name, and its address in any case" {
  feed: List<Text> = [
    `{"type":"interest","supplier":"ann@example.com","name":"main","categories":["works"]}`,
    `{"type":"interest","supplier":"bo@example.com","name":"main","categories":["works"]}`,
    `{"type":"interest","supplier":"ann@example.com","name":"other","categories":["goods"]}`,
    `{"type":"tender","id":"T-1","version":1,"title":"Repairs","deadline":"2091-05-01T12:00:00Z","categories":["works"]}`,
    `{"type":"interest","supplier":"ANN@example.com","name":"main","categories":["services"]}`,
    `{"type":"tender","id":"T-2","version":1,"title":"Repairs","deadline":"2091-05-01T12:00:00Z","categories":["works"]}`,
    `{"type":"tender","id":"T-3","version":1,"title":"Repairs","deadline":"2091-05-01T12:00:00Z","categories":["services","goods"]}`,
    `{"type":"remove_interest","supplier":"ann@example.com","name":"Main"}`,
    `{"type":"remove_interest","supplier":"zed@example.com","name":"main"}`,
    `{"type":"tender","id":"T-4","version":1,"title":"Repairs","deadline":"2091-05-01T12:00:00Z","categories":["services"]}`,
    `{"type":"remove_interest","supplier":"Ann@example.com","name":"main"}`,
    `{"type":"tender","id":"T-5","version":1,"title":"Repairs","deadline":"2091-05-01T12:00:00Z","categories":["services","works"]}`,
    `{"type":"tender","id":"T-6","version":1,"title":"Repairs","deadline":"2091-05-01T12:00:00Z","categories":["goods"]}`,
  ]

  ended = run_tool("match", feed.join("\n") + "\n")
  expect ended.exit_code == 0
  expect ended.stdout.lines() == [
    `{"tender":"T-1","version":1,"suppliers":["ann@example.com","bo@example.com"]}`,
    `{"tender":"T-2","version":1,"suppliers":["bo@example.com"]}`,
    `{"tender":"T-3","version":1,"suppliers":["ann@example.com"]}`,
    `{"tender":"T-4","version":1,"suppliers":["ann@example.com"]}`,
    `{"tender":"T-5","version":1,"suppliers":["bo@example.com"]}`,
    `{"tender":"T-6","version":1,"suppliers":["ann@example.com"]}`,
  ]
}

test "a value range includes its ends, and a tender with no value is in every range" {
  feed: List<Text> = [
    `{"type":"interest","supplier":"ann@example.com","name":"main","min_value":100}`,
    `{"type":"interest","supplier":"bo@example.com","name":"main","max_value":0}`,
    `{"type":"interest","supplier":"cy@example.com","name":"main","min_value":99.99,"max_value":99.99}`,
    `{"type":"tender","id":"T-1","version":1,"title":"Repairs","deadline":"2091-05-01T12:00:00Z","value":0}`,
    `{"type":"tender","id":"T-2","version":1,"title":"Repairs","deadline":"2091-05-01T12:00:00Z","value":99.99}`,
    `{"type":"tender","id":"T-3","version":1,"title":"Repairs","deadline":"2091-05-01T12:00:00Z","value":100}`,
    `{"type":"tender","id":"T-4","version":1,"title":"Repairs","deadline":"2091-05-01T12:00:00Z"}`,
    `{"type":"tender","id":"T-4","version":2,"title":"Repairs","deadline":"2091-05-01T12:00:00Z","status":"canceled"}`,
    `{"type":"tender","id":"T-4","version":3,"title":"Repairs","deadline":"2091-05-01T12:00:00Z","status":"open","value":0.01}`,
    `{"type":"tender","id":"T-5","version":1,"title":"Repairs","deadline":"2020-01-01T00:00:00Z","value":100}`,
  ]

  ended = run_tool("match", feed.join("\n") + "\n")
  expect ended.exit_code == 0
  expect ended.stdout.lines() == [
    `{"tender":"T-1","version":1,"suppliers":["bo@example.com"]}`,
    `{"tender":"T-2","version":1,"suppliers":["cy@example.com"]}`,
    `{"tender":"T-3","version":1,"suppliers":["ann@example.com"]}`,
    `{"tender":"T-4","version":1,"suppliers":["ann@example.com","bo@example.com","cy@example.com"]}`,
    `{"tender":"T-4","version":2,"suppliers":[]}`,
    `{"tender":"T-4","version":3,"suppliers":[]}`,
    `{"tender":"T-5","version":1,"suppliers":["ann@example.com"]}`,
  ]
}

test "an excluded phrase is found across a full stop, but not across fields or inside a word" {
  feed: List<Text> = [
    `{"type":"interest","supplier":"ann@example.com","name":"main","excluded_words":["heavy plant"]}`,
    `{"type":"interest","supplier":"bo@example.com","name":"main","excluded_words":[".NET"]}`,
    `{"type":"interest","supplier":"cy@example.com","name":"main","excluded_words":["café","roof"]}`,
    `{"type":"tender","id":"T-1","version":1,"title":"The soil is heavy","deadline":"2091-05-01T12:00:00Z","description":"Plant 40 trees."}`,
    `{"type":"tender","id":"T-2","version":1,"title":"Repairs","deadline":"2091-05-01T12:00:00Z","description":"The soil is heavy. Plant 40 trees."}`,
    `{"type":"tender","id":"T-3","version":1,"title":"Repairs","deadline":"2091-05-01T12:00:00Z","description":"Prices are net of VAT"}`,
    `{"type":"tender","id":"T-4","version":1,"title":"Fit out a CAFÉ","deadline":"2091-05-01T12:00:00Z"}`,
    `{"type":"tender","id":"T-5","version":1,"title":"Roofing for a cafe network","deadline":"2091-05-01T12:00:00Z"}`,
    `{"type":"tender","id":"T-6","version":1,"title":"Re-ro`
      + "\u{ad}"
      + `of a school","deadline":"2091-05-01T12:00:00Z"}`,
  ]

  ended = run_tool("match", feed.join("\n") + "\n")
  expect ended.exit_code == 0
  expect ended.stdout.lines() == [
    `{"tender":"T-1","version":1,"suppliers":["ann@example.com","bo@example.com","cy@example.com"]}`,
    `{"tender":"T-2","version":1,"suppliers":["bo@example.com","cy@example.com"]}`,
    `{"tender":"T-3","version":1,"suppliers":["ann@example.com","cy@example.com"]}`,
    `{"tender":"T-4","version":1,"suppliers":["ann@example.com","bo@example.com"]}`,
    `{"tender":"T-5","version":1,"suppliers":["ann@example.com","bo@example.com","cy@example.com"]}`,
    `{"tender":"T-6","version":1,"suppliers":["ann@example.com","bo@example.com"]}`,
  ]
}

test "codes ignore spaces and case, but a Turkish İ is not an i" {
  feed: List<Text> = [
    `{"type":"interest","supplier":"ann@example.com","name":"main","categories":[" Works / Roads "]}`,
    `{"type":"interest","supplier":"bo@example.com","name":"main","regions":["tr/istanbul"]}`,
    `{"type":"interest","supplier":"cy@example.com","name":"main","regions":["TR"],"categories":["works/road"]}`,
    `{"type":"tender","id":"T-1","version":1,"title":"Repairs","deadline":"2091-05-01T12:00:00Z","categories":["works/ROADS/bridges"],"regions":["TR/Istanbul"]}`,
    `{"type":"tender","id":"T-2","version":1,"title":"Repairs","deadline":"2091-05-01T12:00:00Z","categories":["works/road"],"regions":["tr/İstanbul"]}`,
  ]

  ended = run_tool("match", feed.join("\n") + "\n")
  expect ended.exit_code == 0
  expect ended.stdout.lines() == [
    `{"tender":"T-1","version":1,"suppliers":["ann@example.com","bo@example.com"]}`,
    `{"tender":"T-2","version":1,"suppliers":["cy@example.com"]}`,
  ]
}

test "invalid lines are skipped, in a feed with CR LF endings and none after its last line" {
  feed: List<Text> = [
    `{"type":"interest","supplier":"ann@example.com","name":"main","categories":["works"]}`,
    `{"type":"interest","supplier":"ann@example.com","name":"main","min_value":2,"max_value":1}`,
    `{"type":"interest","supplier":"bo@example.com","name":"main","categories":["works//roads"]}`,
    `{"type":"interest","supplier":"cy@example.com","name":"main","excluded_words":["?"]}`,
    "",
    `{"type":"tender","id":"T-1","version":0,"title":"Repairs","deadline":"2091-05-01T12:00:00Z","categories":["works"]}`,
    `{"type":"tender","id":"T-2","version":1,"title":"Repairs","deadline":"2091-05-01T12:00:00Z","categories":["works"],"value":1.001}`,
    `{"type":"tender","id":"T-3","version":1,"title":"Repairs","deadline":"2091-05-01T12:00:00Z","categories":["works"],"state":"canceled"}`,
    `{"type":"tender","id":"T-4","version":1,"title":"Repairs","deadline":"2091-05-01","categories":["works"]}`,
    `{"type":"tender","id":"T-5","version":1,"title":"Repairs","deadline":"2091-05-01T12:00:00Z","categories":["goods"]}`,
    `{"type":"tender","id":"T-6","version":1,"title":"Repairs","deadline":"2091-05-01T12:00:00Z","categories":["works"]}`,
  ]

  ended = run_tool("match", feed.join("\r\n"))
  expect ended.exit_code == 1 and ended.stderr.contains("invalid")
  expect ended.stdout.lines() == [
    `{"tender":"T-5","version":1,"suppliers":[]}`,
    `{"tender":"T-6","version":1,"suppliers":["ann@example.com"]}`,
  ]
}

test "a run with no senders is refused before it reads the feed" {
  feed: List<Text> = [
    `{"type":"interest","supplier":"ann@example.com","name":"main"}`,
    `{"type":"tender","id":"T-1","version":1,"title":"Repairs","deadline":"2091-05-01T12:00:00Z"}`,
  ]

  ended = run_tool("run --data data --senders 0", feed.join("\n") + "\n")
  expect ended.exit_code == 2 and ended.stdout == "" and ended.stderr.contains("senders")
}
