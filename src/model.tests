// Plays long random negotiations on the real State and on a slow model, and compares everything
// that each person can see after every step. The model follows NOTES.md, and calls none of the
// code.
import random
import server/saved_state
import ./audiences { Audience }
import ./disclosure_plan { Proposal }
import ./posting { Draft, Quotation }
import ./state { State }
import ./threads { Participant, Thread, Viewer }
import ./views

const cast: List<Text> = ["ann", "al", "sue", "sam", "eve"]

// The model names a message by its position in `said`, and that's also the message's text.
data Said { author: Text, answers: List<Int>, quotes: List<Int> }

// `shows` has each message and each person that it would be new to.
data Asked { by: Text, shows: List<(Int, Text)>, approvers: Set<Text>, is_open: Bool = true }

// A person's thread is the list of the messages that they can read, each with when it reached them.
data Model {
  said: List<Said> = [],
  asked: List<Asked> = [],
  threads: Map<Text, List<(Int, Moment)>> = Map.of(cast, name => (name, [])),
}

fn Model.number(self, name: Str, message: Int) -> Int? {
  @threads[name].find_where(it => it.0 == message).map(at => at + 1)
}

fn Model.reads(self, name: Str, message: Int) -> Bool { @number(name, message) is not none }

fn Model.numbers(self, name: Str, messages: [Int]) -> List<Int> {
  messages.filter_map(message => @number(name, message))
}

fn Model.goes_with(self, message: Int, root: Int) -> Bool {
  var reached = Set.of([root])
  for each in reverse 0..=root {
    if reached.has(each) { reached.extend(@said[each].quotes) }
  }

  reached.has(message)
}

fn Model.authors(self, asked: Asked) -> Set<Text> {
  Set.of(asked.shows.map(it => @said[it.0].author))
}

data Game { state: State, model: Model = Model {}, rng: random.Rng, now: Moment = Moment.epoch() }

fn new_game(seed: u64) -> Game {
  participants = cast.map(name => Participant { account: name, name, company: "Acme" })
  var state = State {}
  state.threads.insert("t", Thread { title: "Sale", opened_at: Moment.epoch(), participants })
  Game { state, rng: random.new(seed) }
}

fn Game.viewer(self, name: Str) -> Viewer { @state.viewer(name, "t") }

fn Game.anyone(edit self) -> Text { cast[@rng.below(cast.size)] }

fn Game.some_people(edit self) -> List<Text> { [@anyone(), @anyone()] }

// Up to `most` of the last few messages that a person can read.
fn Game.some_messages(edit self, name: Str, most: Int) -> List<Int> {
  var recent = @model.threads[name].last_items(4).map(it => it.0)
  @rng.shuffle(edit recent)
  recent.truncate(@rng.below(most + 1))
  recent
}

fn went_through<E>(action: fn() fails E) -> Bool {
  action() catch _ { return false }
  true
}

fn Game.post(edit self, author: Str) {
  (answers, quotes, named) = (@some_messages(author, 1), @some_messages(author, 2), @some_people())
  sources = answers + quotes
  safe = cast.filter(name => sources.all(source => @model.reads(name, source)))
  is_widest = not sources.is_empty() and @rng.below(4) > 0
  audience = if is_widest { safe } else { cast.filter(name => name == author or named.has(name)) }
  draft = Draft {
    to: if is_widest { Audience.widest } else { :people(named) },
    text: "{@model.said.size}",
    answers: @model.numbers(author, answers),
    quotes: @model.numbers(author, quotes).map(message => Quotation { message }),
  }

  (viewer, now) = (@viewer(author), @now)
  is_sent = went_through(() => { _ = posting.post(edit @state.transcript, viewer, draft, now) })
  expect is_sent == audience.all(name => safe.has(name))
  if not is_sent { return }
  for name in audience { @model.threads[name].push((@model.said.size, now)) }
  @model.said.push(Said { author, answers, quotes })
}

fn Game.ask(edit self, by: Str) {
  (roots, to) = (@some_messages(by, 2), @some_people())
  if roots.is_empty() { return }
  var shows = List<(Int, Text)>()
  for message in 0..@model.said.size {
    if not roots.any(root => @model.goes_with(message, root)) { continue }
    for name in cast {
      if to.has(name) and not @model.reads(name, message) { shows.push((message, name)) }
    }
  }

  (viewer, id, now) = (@viewer(by), "{@model.asked.size}", @now)
  proposal = Proposal { messages: @model.numbers(by, roots), to: :people(to) }
  items = disclosure_plan.plan(@state.transcript, viewer, proposal)
  expect went_through(() => @state.disclosures.request(viewer, id, items, now))
    == not shows.is_empty()
  if not shows.is_empty() {
    @model.asked.push(Asked { by, shows, approvers: Set.of([Text(by)]) })
  }
}

fn Game.answer(edit self, name: Str, at: Int, approves: Bool) {
  (viewer, asked) = (@viewer(name), copy @model.asked[at])
  is_allowed = asked.is_open and @model.authors(asked).has(name)
  expect went_through(() => @state.disclosures.answer(viewer, "{at}", approves)) == is_allowed
  if not is_allowed { return }
  edit approvers = @model.asked[at].approvers
  if approves { approvers.add(name) } else { approvers.swap_remove(name) }
}

fn Game.release(edit self, name: Str, at: Int) {
  (viewer, asked, now) = (@viewer(name), copy @model.asked[at], @now)
  is_allowed = asked.is_open and asked.by == name and asked.approvers.has_all(@model.authors(asked))
  expect went_through(() => @state.disclosures.release(edit @state.transcript, viewer, "{at}", now))
    == is_allowed
  if not is_allowed { return }
  @model.asked[at].is_open = false
  for (message, reader) in asked.shows {
    if not @model.reads(reader, message) { @model.threads[reader].push((message, now)) }
  }
}

fn Game.withdraw(edit self, name: Str, at: Int) {
  viewer = @viewer(name)
  is_allowed = @model.asked[at].is_open and @model.asked[at].by == name
  expect went_through(() => @state.disclosures.withdraw(viewer, "{at}")) == is_allowed
  if is_allowed { @model.asked[at].is_open = false }
}

// Takes one step, and returns who took it. A step on a disclosure is usually on an open one, by
// someone who has a say in it.
fn Game.step(edit self) -> Text {
  @now += 1s
  (name, kind) = (@anyone(), @rng.below(20))
  open = @model.asked.find_where(it => it.is_open)
  if kind < 10 or open is none {
    if kind < 9 { @post(name) } else { @ask(name) }
    return name
  }

  is_stray = @rng.below(6) == 0
  at = if is_stray { @rng.below(@model.asked.size) } else { open else panic("it's tested above") }
  asked = copy @model.asked[at]
  awaited = @model.authors(asked).difference(asked.approvers).keys().first()
  actor = if is_stray { name } else if kind < 15 { awaited else name } else { asked.by }
  match kind {
    10..=13 => @answer(actor, at, true)
    14 => @answer(actor, at, false)
    15..=18 => @release(actor, at)
    else => @withdraw(actor, at)
  }

  actor
}

fn Game.compare_thread(self, name: Str) {
  (viewer, thread) = (@viewer(name), @model.threads[name])
  summary = views.thread(@state, viewer)
  expect summary.message_count == thread.size and summary.last_activity == thread.last()?.1

  page = views.message_page(@state.transcript, viewer, 0, 100)
  expect page.count == thread.size and page.messages.size == thread.size
  for at, (message, _) in thread {
    (shown, said) = (page.messages[at], @model.said[message])
    expect shown.number == at + 1 and shown.text == "{message}" and shown.author == said.author
    expect Set.of(shown.readers) == Set.of(cast.filter(reader => @model.reads(reader, message)))
    expect shown.answers == @model.numbers(name, said.answers)
    expect shown.quotes.map(quote => quote.number) == @model.numbers(name, said.quotes)
    expect shown.quotes.map(quote => quote.words) == said.quotes.map(source => "{source}")
  }
}

fn Game.compare_disclosures(self, name: Str) {
  viewer = @viewer(name)
  var ids = List<Text>()
  for at, asked in reverse @model.asked {
    known = asked.shows.filter(it => asked.by == name or @model.said[it.0].author == name)
    expect (@state.disclosures.find(viewer, "{at}") is none) == known.is_empty()
    if known.is_empty() { continue }
    ids.push("{at}")
    shown = views.disclosure(@state, viewer, "{at}")
    expect shown.messages?.flat_map(item => item.new_readers.map(reader => "{item.text} {reader}"))
      == known.map(it => "{it.0} {it.1}")
    expect Set.of(shown.consents.keys()) == @model.authors(Asked { ..asked, shows: known })
    expect (shown.status is :open) == asked.is_open
  }

  expect views.disclosure_page(@state, viewer, "", 100).disclosures.map(it => it.id) == ids
}

test "a negotiation agrees with the model, and keeps the store's rules" (seed: u64) {
  set_time_limit(5m)
  var game = new_game(seed)
  for _ in 0..150 {
    before = copy game.state
    var tx = saved_state.fake_tx(game.step(), game.now)
    saved_state.run_rules(before, game.state, edit tx)
    expect tx.broken_rule is none
    for name in cast {
      game.compare_thread(name)
      game.compare_disclosures(name)
    }
  }
}

test "the random steps often release an aside along with what others wrote" {
  var found = 0
  for seed in 0..20 {
    var game = new_game(u64(seed))
    for _ in 0..150 { _ = game.step() }
    found += game.model.asked.count(asked => {
      game.model.authors(asked).size > 1 and asked.shows.all(it => game.model.reads(it.1, it.0))
    })
  }

  expect found >= 10
}
