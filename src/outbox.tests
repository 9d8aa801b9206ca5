import ./samples { bridge, day, supplier }
import ./tender { Status }

type Person = ann | bo | cy
type Lot = one | two
type Day = u8 where it <= 3
data Terms { status: Status, deadline: Day, is_large: Bool }
type Ending = delivered | refused | lost | unconfirmed | paused | paused_for_no_time | unreachable

type Step =
  | publish(Lot, Terms, Set<Person>)
  | catch_up(Set<Person>)
  | decline(Lot, Person)
  | send
  | end_call(u8, Ending)
  | release_retries
  | five_minutes
  | recall
  | cancel_recalls
  | next_day
  | set_clock(Day)
  | restart

// What a supplier has gathered about one tender, from the text of their letters alone.
data Belief { version: Int = 0, fields: Map<Text, Text> = Map() }

data Call { errand: Errand, letter: Letter }

// An outbox, with a mail service that drops repeats, and the suppliers who read its letters.
type World {
  outbox: Outbox,
  today: u8 = 0,
  published: Map<Text, Tender> = Map(),
  matches: Map<Text, List<Supplier>> = Map(),
  calls: List<Call> = [],
  resting: Set<Errand> = Set(),
  failed: Set<Errand> = Set(),
  has_retry_failed: Bool = false,
  has_feed_ended: Bool = false,
  // How this run's calls ended, and how many of them did so five minutes ago or more.
  endings: List<(Supplier, Ending)> = [],
  expired: Size = 0,
  seen: List<Letter> = [],
  was_refused: Set<Errand> = Set(),
  begun: Set<Errand> = Set(),
  beliefs: Map<Errand, Belief> = Map(),
  declined: Set<Errand> = Set(),
  // The tender as it stood when each letter with no outcome began, and each that was last
  // delivered.
  under_way: Map<Errand, Tender> = Map(),
  told: Map<Errand, Tender> = Map(),
}

fn Outbox.begin_next(edit self, errand: Errand) -> Letter { @begin(errand, @next_notice(errand)) }

fn Outbox.at_stage(self, stage: Stage) -> List<Errand> {
  @refusals.stages.keys().filter(errand => @refusals.is_at(errand, stage))
}

fn Outbox.set_aside(self) -> List<Errand> { @at_stage(:resting) + @at_stage(:recalled) }

fn World.take_step(edit self, step: Step) {
  now = day(@today)
  match step {
    :publish(lot, terms, people) => @publish(lot.name, terms, people)
    :catch_up(people) => @catch_up(people)
    :decline(lot, person) => @decline(Errand { tender: lot.name, supplier: supplier(person.name) })
    :send => _ = @send()
    :end_call(which, ending) => if @calls.size > 0 { @end_call(Int(which) % @calls.size, ending) }
    :release_retries => {
      @outbox.release_retries(MonotonicTime.distant_future(), now)
      @resting.clear()
    }
    :five_minutes => {
      @outbox.lineup.expire_pauses(Clock.monotonic() + 5m)
      @expired = @endings.size
    }
    :recall => {
      @outbox.recall(MonotonicTime.distant_future(), now)
      expect @outbox.at_stage(:resting).is_empty() or @has_feed_ended
    }
    :cancel_recalls => {
      @outbox.cancel_recalls()
      @has_feed_ended = true
    }
    :next_day => @today = min(@today + 1, 4)
    :set_clock(today) => @today = today
    :restart => {
      @outbox = Outbox.new(@outbox.ledger, now)
      @calls.clear()
      @failed.clear()
      @has_retry_failed = false
      @has_feed_ended = false
      @endings.clear()
      @expired = 0
      @resting.clear()
    }
  }
}

fn World.publish(edit self, id: Str, terms: Terms, people: Set<Person>) {
  tender = Tender {
    ..bridge(),
    id,
    version: (@published.get(id)?.version else 0) + 1,
    status: terms.status,
    deadline: day(terms.deadline),
    title: if terms.is_large { "large" } else { "small" },
  }

  matches = people.map(person => supplier(person.name)).filter(_ => terms.status is :open)
  @outbox.publish(tender, matches, day(@today))
  @published[id] = tender
  @matches[id] = matches.filter(to => not @declined.has(Errand { tender: id, supplier: to }))
}

fn World.decline(edit self, errand: Errand) {
  @outbox.decline(errand)
  @declined.add(errand)
  if edit @matches.get(errand.tender) is some(matches) {
    matches.retain(other => other != errand.supplier)
  }
}

// Returns whether they were told of the tender, and have yet to get its cancellation or deadline.
fn World.needs_warning(self, errand: Errand) -> Bool {
  told = @told.get(errand) else return false
  latest = @published[errand.tender]
  told.deadline != latest.deadline or (told.status, latest.status) is (:open, :canceled)
}

// Picks every open tender for these people, unless they have a letter of it or have declined it.
fn World.catch_up(edit self, people: Set<Person>) {
  var picks = List<Pick>()
  for id, tender in @published {
    missed = people.map(person => supplier(person.name)).filter(to => {
      has_letter = @matches[id].has(to) or @begun.has(Errand { tender: id, supplier: to })
      expect @outbox.ledger.dossiers[id].has_letter_for(to) == has_letter
      tender.status is :open
        and not has_letter
        and not @declined.has(Errand { tender: id, supplier: to })
    })

    @matches[id].extend(missed)
    picks.push(Pick { tender: id, version: tender.version, suppliers: missed })
  }

  request = Request { id: "C-{@outbox.ledger.requests.size}" }
  if not @outbox.ledger.can_catch_up(request, picks) { panic("the ledger can't take that request") }
  @outbox.catch_up(request, picks, day(@today))
}

fn Ending.is_pause(self) -> Bool { self is :paused | :paused_for_no_time }

// While the last two calls to end were both paused, it has been paused since the last delivery.
fn World.is_suspect(self, address: Supplier) -> Bool {
  since = @endings.find_last_where(call => call.1 is :delivered) else 0
  @endings.last_items(2).count(call => call.1.is_pause()) == 2
    and @endings[since..].any(call => call.0 == address and call.1.is_pause())
}

// Since its own last delivery, it has had a pause and then another, with a delivery in between.
fn World.is_behind(self, address: Supplier) -> Bool {
  since = @endings.find_last_where(call => call == (address, :delivered)) else 0
  var pauses = List<Int>()
  for at in since..@endings.size {
    if @endings[at].0 != address or not @endings[at].1.is_pause() { continue }
    if at >= @expired
        and pauses.last() is some(earlier)
        and @endings[earlier..at].any(call => call.1 is :delivered) {
      return true
    }

    pauses.push(at)
  }

  false
}

fn World.send(edit self) -> Bool {
  now = day(@today)
  waiting = @outbox.ledger.turns.keys().filter(errand => {
    not (@calls.any(call => call.errand == errand)
      or @resting.has(errand)
      or @outbox.refusals.is_at(errand, :resting))
  })

  next = waiting.min_by(errand => {
    rank = @outbox.ledger.rank(errand, now) else panic("it's owed")
    tier = (@is_suspect(errand.supplier), @is_behind(errand.supplier))
    (@has_retry_failed and @failed.has(errand), tier, rank)
  })

  expect @outbox.take_next(now) == next
  errand = next else return false
  @has_retry_failed = false

  // Nobody's first notice is of a tender that doesn't match.
  if @begun.add(errand) { expect @matches[errand.tender].has(errand.supplier) }

  // After a decline, the only letters that begin are those with a cancellation or a new deadline.
  if not @under_way.has(errand) {
    expect not @declined.has(errand) or @needs_warning(errand)
    @under_way[errand] = @published[errand.tender]
  }

  @calls.push(Call { errand, letter: @outbox.begin_next(errand) })
  true
}

fn World.end_call(edit self, at: Int, ending: Ending) {
  call = @calls.remove(at)
  @endings.push((call.errand.supplier, ending))
  if ending is :delivered | :unconfirmed { @receive(call) }
  if ending is :delivered { @told[call.errand] = @under_way[call.errand] }
  if ending is :delivered | :refused {
    @failed.swap_remove(call.errand)
    _ = @under_way.swap_remove(call.errand)
  }

  match ending {
    :delivered => @outbox.finish(call.errand, :delivered, Clock.monotonic(), day(@today))
    :refused => {
      @outbox.finish(call.errand, :refused, Clock.monotonic(), day(@today))
      @was_refused.add(call.errand)
    }
    else => {
      has_hold = ending is :paused | :unreachable
      failure = Failure {
        cause: if ending.is_pause() { :paused } else { :other },
        hold: if has_hold { 5s } else { 0s },
      }

      _ = @outbox.retry_later(call.errand, failure, Clock.monotonic())
      if not @failed.add(call.errand) and not has_hold { @has_retry_failed = true }
      @resting.add(call.errand)
    }
  }
}

fn World.receive(edit self, call: Call) {
  if @seen.has(call.letter) { return }
  @seen.push(call.letter)

  var fields = Map<Text, Text>()
  for line in call.letter.text.lines() {
    if line.cut_text(": ") is (label, some(value)) { fields[label] = value }
  }

  // Any one letter, read by itself, leaves no doubt whether the tender is canceled.
  is_canceled = @under_way[call.errand].status is :canceled
  expect call.letter.subject.lower_ascii().contains("canceled") == is_canceled
  expect call.letter.text.contains("canceled") == is_canceled

  edit belief = @beliefs.get_or_insert(call.errand, Belief {})
  if call.letter.text.contains("The other details couldn't be sent.") {
    expect @was_refused.has(call.errand) and call.letter.version >= belief.version > 0
    expect fields.keys() == ["Status", "Deadline"]
  } else if @was_refused.has(call.errand) {
    expect call.letter.version >= belief.version
  } else if belief.version == 0 {
    expect fields.size == 7
  } else {
    expect call.letter.version > belief.version
    expect fields.size > 0 and fields.all((label, value) => belief.fields[label] != value)
  }

  belief.version = call.letter.version
  for label, value in fields { belief.fields[label] = value }
}

// Lets the mail service recover, and sends all that's left.
fn World.settle(edit self) {
  while @calls.size > 0 { @end_call(0, :delivered) }
  @take_step(:release_retries)
  while @send() { @end_call(0, :delivered) }
  expect @outbox.is_idle()
  expect @outbox.set_aside().size == @outbox.refusals.set_aside_count
  expect @outbox.set_aside().all(errand => @was_refused.has(errand))
  expect @outbox.refusals.stages.all((errand, _) => {
    @outbox.refusals.is_set_aside(errand) or @declined.has(errand)
  })

  @take_step(:restart)
  while @send() { @end_call(0, :delivered) }
  expect @under_way.is_empty()
}

fn check_story(steps: [Step]) {
  var world = World { outbox: Outbox.new(Ledger.new(), day(0)) }
  for step in steps { world.take_step(step) }
  world.settle()

  for id, suppliers in world.matches {
    expect suppliers.all(supplier => world.beliefs.has(Errand { tender: id, supplier }))
  }

  expect world.declined.all(errand => not world.needs_warning(errand))
  for errand, belief in world.beliefs {
    if world.declined.has(errand) { continue }
    tender = world.published[errand.tender]
    expect belief.fields["Status"] == tender.status.name and belief.fields["Title"] == tender.title
    expect belief.fields["Deadline"] == "{tender.deadline}".replace(".000", "")
  }
}

test "whatever happens, each supplier hears in order and ends up knowing the truth" (
  steps: List<Step>,
) {
  check_story(steps)
}

// Steps in no order seldom get a supplier through several versions.
test "each supplier ends up knowing the truth when each amendment overtakes a call" (
  rounds: List<(Terms, Set<Person>, u8, Ending, Step)>,
) {
  check_story(rounds.flat_map(((terms, people, which, ending, extra)) => {
    [Step.publish(:one, terms, people), :end_call(which, ending), :send, extra]
  }))
}

// Steps in no order seldom have a retry fail while other retries and first tries wait.
test "each supplier ends up knowing the truth when calls overlap and most are retried" (
  rounds: List<(Lot, Terms, Set<Person>, List<(u8, Ending)>)>,
) {
  check_story(rounds.flat_map(((lot, terms, people, endings)) => {
    var steps: List<Step> = [:publish(lot, terms, people), :send]
    for (which, ending) in endings {
      steps.extend([:send, :end_call(which, ending), :release_retries])
    }

    steps
  }))
}

// Steps in no order seldom pause one address again and again.
test "each supplier ends up knowing the truth when most calls are paused" (
  rounds: List<(Lot, Terms, List<(Ending?, Step?)>)>,
) {
  check_story(rounds.flat_map(((lot, terms, calls)) => {
    var steps: List<Step> = [:publish(lot, terms, Set.of(Person.all))]
    for (ending, extra) in calls {
      steps.extend([:send, :end_call(0, :paused), :send, :end_call(0, ending else :delivered)])
      steps.push(extra else :release_retries)
    }

    steps
  }))
}

test "someone who was told and declines midway still gets each cancellation and new deadline" (
  rounds: List<(Terms, Ending, Ending, Step)>,
  decline_at: u8,
) {
  var steps = rounds.flat_map(((terms, first, second, extra)) => {
    [
      Step.publish(:one, terms, Set()),
      :send,
      :end_call(0, first),
      :send,
      :end_call(0, second),
      extra,
    ]
  })

  steps.insert(Int(decline_at) % (steps.size + 1), :decline(:one, :ann))
  terms = Terms { status: :open, deadline: 1, is_large: false }
  telling: List<Step> = [
    :publish(:one, terms, Set.of([Person.ann])),
    :send,
    :end_call(0, :delivered),
  ]
  check_story(telling + steps)
}

const lost_reply = Failure { cause: :other }

test "a failing errand waits longer each time, up to a limit" {
  var outbox = Outbox.new(Ledger.new(), day(0)), clock = Clock.monotonic()
  outbox.publish(bridge(), [supplier("ann")], day(0))
  for seconds in [1, 2, 4, 8, 16, 32, 64, 128, 256, 300, 300] {
    errand = outbox.take_next(day(0)) else panic("it's due")
    _ = outbox.begin_next(errand)
    expect outbox.retry_later(errand, lost_reply, clock) == 1s * seconds
    clock += 1s * seconds
    outbox.release_retries(clock - 1ms, day(0))
    expect outbox.take_next(day(0)) is none and not outbox.is_idle()
    outbox.release_retries(clock, day(0))
  }
}

test "a refused notice is set aside until the tender changes" {
  var outbox = Outbox.new(Ledger.new(), day(0))
  outbox.publish(bridge(), [supplier("ann")], day(0))
  errand = outbox.take_next(day(0)) else panic("it's owed")
  _ = outbox.begin_next(errand)
  outbox.finish(errand, :refused, Clock.monotonic(), day(0))
  expect outbox.is_idle() and outbox.take_next(day(0)) is none

  outbox.publish(Tender { ..bridge(), version: 2 }, [], day(0))
  expect not outbox.is_idle() and outbox.take_next(day(0)) == errand
}

test "a request doesn't bring back another supplier's refused notice of the same tender" {
  var world = World { outbox: Outbox.new(Ledger.new(), day(0)) }
  world.publish("T-1", Terms { status: :open, deadline: 3, is_large: false }, Set.of([Person.ann]))
  expect world.send()
  world.end_call(0, :refused)
  world.catch_up(Set.of(Person.all))
  while world.send() {}
  expect world.calls.map(call => call.letter.to) == [supplier("bo"), supplier("cy")]
}

test "a tender that only seemed closed goes first again when the clock is put back" {
  var outbox = Outbox.new(Ledger.new(), day(0))
  outbox.publish(Tender { ..bridge(), id: "near", deadline: day(2) }, [supplier("ann")], day(9))
  outbox.publish(Tender { ..bridge(), id: "far", deadline: day(30) }, [supplier("ann")], day(9))
  expect outbox.take_next(day(1))?.tender == "near"
}

test "the delay starts again for the next notice" {
  var outbox = Outbox.new(Ledger.new(), day(0))
  for version in 1..=2 {
    outbox.publish(Tender { ..bridge(), version, title: "{version}" }, [supplier("ann")], day(0))
    errand = outbox.take_next(day(0)) else panic("it's owed")
    _ = outbox.begin_next(errand)
    expect outbox.retry_later(errand, lost_reply, Clock.monotonic()) == 1s
    outbox.release_retries(MonotonicTime.distant_future(), day(0))
    expect outbox.take_next(day(0)) == errand
    outbox.finish(errand, :delivered, Clock.monotonic(), day(0))
  }
}

// Ann has been delivered a deadline of day 5, and its postponement to day 60 has been refused.
fn refused_postponement() -> (Outbox, Errand) {
  var outbox = Outbox.new(Ledger.new(), day(0))
  errand = Errand { tender: "T-1", supplier: supplier("ann") }
  for (version, deadline, outcome) in [
    (1, day(5), Outcome.delivered),
    (2, day(60), Outcome.refused),
  ] {
    outbox.publish(Tender { ..bridge(), version, deadline }, [errand.supplier], day(0))
    expect outbox.take_next(day(0)) == errand
    _ = outbox.begin_next(errand)
    outbox.finish(errand, outcome, Clock.monotonic(), day(0))
  }

  (outbox, errand)
}

// Sends all that's waiting, with one outcome. Returns the subjects.
fn Outbox.send_all(edit self, outcome: Outcome) -> List<Text> {
  var subjects = List<Text>()
  while @take_next(day(0)) is some(errand) {
    subjects.push(@begin_next(errand).subject)
    @finish(errand, outcome, Clock.monotonic(), day(0))
  }

  expect @is_idle()
  subjects
}

const short_subject = "New deadline for tender T-1"
const whole_subject = "Tender T-1: Repaint the bridge"

test "a short letter is ranked by the deadline that the supplier knows" {
  var (outbox, _) = refused_postponement()
  for (id, deadline) in [("near", day(2)), ("far", day(20))] {
    outbox.publish(Tender { ..bridge(), id, title: "x", deadline }, [supplier("bo")], day(0))
  }

  expect outbox.send_all(:delivered) == ["Tender near: x", short_subject, "Tender far: x"]
}

test "a short letter that's refused is tried again at the next run or version, after the whole" {
  var (outbox, _) = refused_postponement()
  expect outbox.send_all(:refused) == [short_subject] and outbox.set_aside().size == 1
  if each(false, true) {
    outbox = Outbox.new(outbox.ledger, day(0))
  } else {
    outbox.publish(Tender { ..bridge(), version: 3, deadline: day(60) }, [], day(0))
  }

  expect outbox.send_all(:refused) == [whole_subject, short_subject]
}

test "a short letter that's under way is finished, and the next run or version still sends all" {
  var (outbox, errand) = refused_postponement()
  expect outbox.take_next(day(0)) == errand
  _ = outbox.begin_next(errand)
  _ = outbox.retry_later(errand, lost_reply, Clock.monotonic())
  outbox.release_retries(MonotonicTime.distant_future(), day(0))
  if each(false, true) {
    outbox = Outbox.new(outbox.ledger, day(0))
  } else {
    outbox.publish(Tender { ..bridge(), version: 3 }, [], day(0))
  }

  expect outbox.send_all(:delivered) == [short_subject, whole_subject]
  expect outbox.set_aside().is_empty()
}

test "after a decline, a refused postponement is still sent short, but isn't followed by the whole" {
  var (outbox, errand) = refused_postponement()
  outbox.decline(errand)
  expect outbox.send_all(:delivered) == [short_subject] and outbox.refusals.stages.size == 1
  outbox = Outbox.new(outbox.ledger, day(0))
  expect outbox.is_idle()
}

test "after a decline, a refused postponement is dropped if the deadline is put back" {
  var (outbox, errand) = refused_postponement()
  if each(false, true) { _ = outbox.send_all(:refused) }
  outbox.decline(errand)
  outbox.publish(Tender { ..bridge(), version: 3, deadline: day(5) }, [supplier("bo")], day(0))
  expect not outbox.is_idle()
  expect outbox.send_all(:delivered) == [whole_subject] and outbox.at_stage(:shortened).is_empty()
}

test "declining a tender whose letter was refused doesn't end the work while another waits" {
  var outbox = Outbox.new(Ledger.new(), day(0))
  outbox.publish(bridge(), [supplier("ann"), supplier("bo")], day(0))
  errand = outbox.take_next(day(0)) else panic("it's owed")
  _ = outbox.begin_next(errand)
  if each(false, true) { outbox.decline(errand) }
  outbox.finish(errand, :refused, Clock.monotonic(), day(0))
  outbox.decline(errand)
  expect not outbox.is_idle()
  expect outbox.send_all(:delivered) == [whole_subject]
    and outbox.refusals.stages.keys() == [errand]
}
