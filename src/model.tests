// Plays long random negotiations on the real State and on a slow model, and compares everything
// that each person can see after every step. The model follows README.md and NOTES.md, and calls
// none of the code.
import error
import random
import server/saved_state
import ./audiences { Audience, Group }
import ./disclosure_plan
import ./disclosure_record { Consent, Status }
import ./listed_messages { Proposal }
import ./posting { Draft, Quotation }
import ./state { State }
import ./threads { Participant, Thread, Viewer }
import ./views { QuoteView }

// ## The model

const cast: List<Text> = ["ann", "al", "sue", "sam", "eve"]
const companies: List<Text> = ["Acme", "Globex", "Initech"]

data Person { name: Text, company: Text, added_by: Text? }

// The model names a message by its position in `said`. A quotation is a message and some words.
data Said {
  author: Text,
  to: List<Text>,
  at: Moment,
  answers: List<Int>,
  quotes: List<(Int, Text)>,
}

// Each side has nothing more, or about as many words as are shown around a quotation.
fn text_of(message: Int) -> Text {
  opening = " so\t".repeat([0, 7, 8, 9][message % 4])
  closing = "\r\nrepay ".repeat([0, 7, 8][message % 3])
  "{opening}№{message}: pay €{message * 7}{closing}"
}

fn word_count(text: Str) -> Int {
  text
    .replace("\t", " ")
    .replace("\n", " ")
    .replace("\r", " ")
    .split(' ')
    .filter(it => it != "").size
}

// What's shown on either side of some words. A side that's too long loses a character at a time.
fn around(text: Str, words: Str) -> (Text, Text) {
  (front, back) = text.cut_text(words)
  var before = front, after = back else panic("the words are in the text")
  if word_count(before) > 8 {
    while word_count(before) > 8 or before != before.trim_start() {
      before = before.last_bytes(before.size - 1)
    }
  }

  if word_count(after) > 8 {
    while word_count(after) > 8 or after != after.trim_end() {
      after = after.first_bytes(after.size - 1)
    }
  }

  (before, after)
}

// Some words of a message, and one person who would be shown them.
data Shown { source: Int, words: Text, to: Text }

// `shows` has each message and each person that it would be new to.
data Asked {
  by: Text,
  at: Moment,
  shows: List<(Int, Text)>,
  excerpts: List<Shown>,
  answers: Map<Text, Consent>,
  status: Status = :open,
}

// One answer that an author gave, to the disclosure at that position in `asked`.
data Answer { author: Text, about: Int, approves: Bool }

// A person's thread is the list of the messages that they can read, each with when it reached them.
data Model {
  id: Text,
  people: List<Person>,
  said: List<Said> = [],
  asked: List<Asked> = [],
  answered: List<Answer> = [],
  threads: Map<Text, List<(Int, Moment)>> = Map.of(cast, name => (name, [])),
}

fn Model.names(self) -> List<Text> { @people.map(person => person.name) }

fn Model.number(self, name: Str, message: Int) -> Int? {
  @threads[name].find_where(it => it.0 == message).map(at => at + 1)
}

fn Model.reads(self, name: Str, message: Int) -> Bool { @number(name, message) is not none }

fn Model.numbers(self, name: Str, messages: [Int]) -> List<Int> {
  messages.filter_map(message => @number(name, message))
}

fn Model.goes_with(self, message: Int, root: Int) -> Bool {
  var reached = Set.of([root])
  for each in reverse 0..=root {
    whole = @said[each].quotes.filter(((source, words)) => words == text_of(source))
    if reached.has(each) { reached.extend(whole.map(it => it.0)) }
  }

  reached.has(message)
}

// The excerpts that go with `shows`, if `by` asks for it.
fn Model.excerpts(self, by: Str, shows: [(Int, Text)]) -> List<Shown> {
  var shown = List<Shown>()
  for (message, name) in shows {
    for (source, words) in @said[message].quotes {
      is_taken_off = if @reads(by, source) {
        @reads(name, source) or shows.has((source, name))
      } else {
        name == @said[source].author
      }

      if words != text_of(source) and not is_taken_off {
        shown.push(Shown { source, words, to: name })
      }
    }
  }

  shown
}

fn Model.consents(self, asked: Asked) -> Map<Text, Consent> {
  authors =
    asked.shows.map(it => @said[it.0].author) + asked.excerpts.map(it => @said[it.source].author)
  Map.of(authors, author => (author, asked.answers.get(author) else Consent.waiting))
}

// The part of a disclosure that a person may know of.
fn Model.known(self, name: Str, asked: Asked) -> Asked {
  Asked {
    ..asked,
    shows: asked.shows.filter(it => asked.by == name or @said[it.0].author == name),
    excerpts: asked.excerpts.filter(it => asked.by == name or @said[it.source].author == name),
  }
}

fn Asked.is_empty(self) -> Bool { @shows.is_empty() and @excerpts.is_empty() }

// Whether the same requester asks again for all of an author's part of `earlier`.
fn Model.repeats(self, author: Str, asked: Asked, earlier: Asked) -> Bool {
  asked.by == earlier.by
    and earlier.shows.all(it => @said[it.0].author != author or asked.shows.has(it))
    and earlier.excerpts.all(
      it => @said[it.source].author != author or asked.excerpts.any(same => {
        (@said[same.source].author, same.words, same.to) == (author, it.words, it.to)
      })
    )
}

// The harm, stated by what each author said and when. It's whether the last that one of them said
// about this disclosure, or against one that it repeats, was no.
fn Model.is_declined(self, at: Int) -> Bool {
  @names().any(author => {
    last = @answered.last_where(it => {
      it.author == author
        and (it.about == at or (not it.approves and @repeats(author, @asked[at], @asked[it.about])))
    })

    last?.approves == false
  })
}

// Who a group means now, and the refusals that it deserves.
fn Model.meant_by(self, group: Group) -> (List<Text>, List<Text>) {
  match group {
    :everyone => (@names(), [])
    :people(named) => (
      @names().filter(name => named.has(name)),
      refusal_if(named.any(name => not @names().has(name)), "400 unknown_person"),
    )
    :companies(named) => (
      @people.filter(person => named.has(person.company)).map(person => person.name),
      refusal_if(
        named.any(company => @people.all(person => person.company != company)),
        "400 unknown_company",
      ),
    )
  }
}

fn refusal_if(applies: Bool, refusal: Str) -> List<Text> {
  if applies { [refusal] } else { [] }
}

// The refusals that a person deserves for releasing or withdrawing a disclosure.
fn Model.closing_refusals(self, name: Str, asked: Asked) -> List<Text> {
  if @known(name, asked).is_empty() { return ["404 "] }
  refusal_if(asked.by != name, "403 not_the_requester")
    + refusal_if(asked.status is not :open, "409 closed")
}

// ## Steps

// Two threads share the State, and steps are taken in `model`. Now and then they change places.
data Game {
  state: State,
  model: Model,
  other: Model,
  rng: random.Rng,
  now: Moment = Moment.epoch(),
  refusals: Set<Text> = Set(),
  taken_back: List<Asked> = [],  // What was declined, for each approval that was taken back.
}

fn open_thread(edit state: State, id: Str, people: [Person]) -> Model {
  participants = people.map(person => Participant {
    account: "account of {person.name}",
    name: person.name,
    company: person.company,
    added_by: person.added_by,
  })

  state.threads.insert(id, Thread { title: "Sale", opened_at: Moment.epoch(), participants })
  Model { id, people }
}

// Sam and Eve are in neither thread at first. One thread's id begins with the other's.
fn new_game(seed: u64) -> Game {
  ann = Person { name: "ann", company: "Acme", added_by: none }
  al = Person { name: "al", company: "Acme", added_by: "ann" }
  sue = Person { name: "sue", company: "Globex", added_by: "ann" }
  var state = State {}
  model = open_thread(edit state, "t", [ann, al, sue])
  other = open_thread(edit state, "t2", [ann, sue, Person { ..al, company: "Initech" }])
  Game { state, model, other, rng: random.new(seed) }
}

fn Game.viewer(self, name: Str) -> Viewer { @state.viewer("account of {name}", @model.id) }

fn Game.one_in(edit self, times: Int) -> Bool { @rng.below(times) == 0 }

fn Game.one_of(edit self, choices: [Text]) -> Text { choices[@rng.below(choices.size)] }

// Now and then it names someone, or a company, that isn't in the thread yet.
fn Game.some_group(edit self) -> Group {
  is_stray = @one_in(8)
  names = if is_stray { cast } else { @model.names() }
  firms = if is_stray { companies } else { @model.people.map(person => person.company) }
  match @rng.below(10) {
    0 => :everyone
    1 | 2 => :companies([@one_of(firms)])
    3 => :companies([@one_of(firms), @one_of(firms)])
    4..=6 => :people([@one_of(names)])
    else => :people([@one_of(names), @one_of(names)])
  }
}

// Up to `most` of the last few messages that a person can read.
fn Game.some_messages(edit self, name: Str, most: Int) -> List<Int> {
  var recent = @model.threads[name].last_items(4).map(it => it.0)
  @rng.shuffle(edit recent)
  recent.truncate(@rng.below(most + 1))
  recent
}

// What to disclose. Often that includes messages with an excerpt whose source the person can't
// read, or else with any excerpt.
fn Game.some_roots(edit self, name: Str) -> List<Int> {
  recent = @some_messages(name, 2)
  if @one_in(2) { return recent }
  all = @model.threads[name].map(it => it.0)
  passed_on = all.filter(it => @model.said[it].quotes.any(quote => not @model.reads(name, quote.0)))
  excerpting = all.filter(it => @model.said[it].quotes.any(quote => quote.1 != text_of(quote.0)))
  recent + if passed_on.is_empty() { excerpting.last_items(4) } else { passed_on.last_items(4) }
}

// Now and then, a number just outside a person's thread.
fn Game.stray_numbers(edit self, name: Str) -> List<Int> {
  match @rng.below(50) {
    0 => [0]
    1 => [@model.threads[name].size + 1]
    else => []
  }
}

// None, the start, middle or end of a message, or now and then words that aren't in it.
fn Game.some_words(edit self, message: Int) -> Text? {
  if @one_in(2) { return none }
  if @one_in(15) { "€{message * 7 + 1}" } else { @one_of(["№{message}", "pay", "€{message * 7}"]) }
}

fn refusal_of(action: fn() fails error.Error) -> Text? {
  action() catch refusal { return "{refusal.status} {refusal.code}" }
  none
}

// Expects one of the refusals that are deserved, or none if none is. Returns true if there was
// none.
fn Game.went_through(edit self, refusal: Text?, deserved: [Text]) -> Bool {
  expect if refusal is some(given) { deserved.has(given) } else { deserved.is_empty() }
  if refusal is some(given) { @refusals.add(given) }
  refusal is none
}

fn Game.add(edit self, by: Str) {
  (viewer, name, company) = (@viewer(by), @one_of(cast[2..]), @one_of(companies))
  staff = @model.people.filter(person => person.company == company).map(person => person.name)
  deserved = refusal_if(@model.names().has(name), "409 already_participant")
    + refusal_if(not staff.is_empty() and not staff.has(by), "403 not_your_company")

  spelling = if not staff.is_empty() and @one_in(2) { company.upper_ascii() } else { company }
  refusal = refusal_of(() => {
    @state.threads.put(viewer.thread_id, viewer.thread_with("account of {name}", name, spelling))
  })

  if @went_through(refusal, deserved) { @model.people.push(Person { name, company, added_by: by }) }
}

fn Game.post(edit self, author: Str) {
  (answers, quoted) = (@some_messages(author, 1), @some_messages(author, 2))
  is_alike = @one_in(4)  // Every message has this word.
  excerpts = quoted.map(message => if is_alike { some(Text("pay")) } else { @some_words(message) })
  quotes = List.filled_by(quoted.size, i => (quoted[i], excerpts[i] else text_of(quoted[i])))
  (sources, strays) = (answers + quoted, @stray_numbers(author))
  safe = @model.names().filter(name => sources.all(source => @model.reads(name, source)))

  (group, is_widest) = (@some_group(), @one_in(12) or not (sources.is_empty() or @one_in(3)))
  (named, misnamed) = if is_widest {
    (safe, refusal_if(sources.is_empty(), "400 not_a_reply"))
  } else {
    @model.meant_by(group)
  }

  to = @model.names().filter(name => name == author or named.has(name))
  deserved = misnamed
    + refusal_if(not strays.is_empty(), "400 unknown_message")
    + refusal_if(to.any(name => not safe.has(name)), "409 audience_too_wide")
    + refusal_if(quotes.any(it => not text_of(it.0).contains(it.1)), "400 misquoted")

  numbers = @model.numbers(author, quoted)
  draft = Draft {
    to: match group {
      _ if is_widest => Audience.widest
      :everyone => :everyone
      :people(names) => :people(names)
      :companies(names) => :companies(names)
    },
    text: text_of(@model.said.size),
    answers: @model.numbers(author, answers) + strays,
    quotes: List.filled_by(numbers.size, i => Quotation {
      message: numbers[i],
      words: excerpts[i],
    }),
  }

  (viewer, now, next) = (@viewer(author), @now, @model.threads[author].size + 1)
  refusal = refusal_of(() => {
    number = posting.post(edit @state.transcript, viewer, draft, now)
    expect number == next
  })

  if not @went_through(refusal, deserved) { return }
  for name in to { @model.threads[name].push((@model.said.size, now)) }
  @model.said.push(Said { author, to, at: now, answers, quotes })
}

fn Game.ask(edit self, by: Str) {
  (roots, group, strays) = (@some_roots(by), @some_group(), @stray_numbers(by))
  if roots.is_empty() { return }
  (recipients, misnamed) = @model.meant_by(group)
  var shows = List<(Int, Text)>()
  for message in 0..@model.said.size {
    if not roots.any(root => @model.goes_with(message, root)) { continue }
    for name in recipients {
      if not @model.reads(name, message) { shows.push((message, name)) }
    }
  }

  excerpts = @model.excerpts(by, shows)
  deserved = misnamed
    + refusal_if(not strays.is_empty(), "400 unknown_message")
    + refusal_if(shows.is_empty(), "409 nothing_to_disclose")

  (viewer, id, now) = (@viewer(by), "{@model.asked.size}", @now)
  proposal = Proposal { messages: @model.numbers(by, roots) + strays, to: group }
  refusal = refusal_of(() => {
    preview = views.preview(@state.transcript, viewer, proposal)
    @model.compare_items(by, preview.messages, shows)
    expect preview.excerpts == @model.excerpt_views(by, excerpts)
    plan = disclosure_plan.plan(@state.transcript, viewer, proposal)
    expect plan.excerpts.size == preview.excerpts.size
    @state.disclosures.request(viewer, id, plan, now)
  })

  if not @went_through(refusal, deserved) { return }
  answers = Map.of_pairs([(Text(by), Consent.approved)])
  @model.answered.push(Answer { author: by, about: @model.asked.size, approves: true })
  @model.asked.push(Asked { by, at: now, shows, excerpts, answers })
}

fn Game.answer(edit self, name: Str, at: Int, approves: Bool) {
  (viewer, asked) = (@viewer(name), copy @model.asked[at])
  deserved: List<Text> = if @model.known(name, asked).is_empty() {
    ["404 "]
  } else {
    refusal_if(not @model.consents(asked).has(name), "403 not_an_author")
      + refusal_if(asked.status is not :open, "409 closed")
  }

  refusal = refusal_of(() => @state.disclosures.answer(@state.transcript, viewer, "{at}", approves))
  if not @went_through(refusal, deserved) { return }
  @model.asked[at].answers[name] = if approves { :approved } else { :declined }
  @model.answered.push(Answer { author: name, about: at, approves })
  if approves { return }
  for other in 0..@model.asked.size {
    if @model.asked[other].status is :open
        and @model.asked[other].answers.get(name) == :approved
        and @model.repeats(name, @model.asked[other], asked) {
      @model.asked[other].answers[name] = :declined
      @taken_back.push(@model.known(name, asked))
    }
  }
}

fn Game.release(edit self, name: Str, at: Int) {
  (viewer, asked, now) = (@viewer(name), copy @model.asked[at], @now)

  // Only the requester may learn that a consent is missing.
  lacks_consent = @model.consents(asked).any((_, consent) => consent is not :approved)
  deserved = @model.closing_refusals(name, asked)
    + refusal_if(asked.by == name and lacks_consent, "409 consent_missing")

  refusal =
    refusal_of(() => @state.disclosures.release(edit @state.transcript, viewer, "{at}", now))
  expect refusal is not none or not @model.is_declined(at)
  if not @went_through(refusal, deserved) { return }
  @model.asked[at].status = :released
  for (message, reader) in asked.shows {
    if not @model.reads(reader, message) { @model.threads[reader].push((message, now)) }
  }
}

fn Game.withdraw(edit self, name: Str, at: Int) {
  (viewer, deserved) = (@viewer(name), @model.closing_refusals(name, @model.asked[at]))
  refusal = refusal_of(() => @state.disclosures.withdraw(viewer, "{at}"))
  if @went_through(refusal, deserved) { @model.asked[at].status = :withdrawn }
}

// Takes one step, and returns who took it. A step on a disclosure is usually on an open one, by
// someone who has a say in it.
fn Game.step(edit self) -> Text {
  @now += 1s
  if @one_in(30) { swap(edit @model, edit @other) }
  (name, kind) = (@one_of(@model.names()), @rng.below(22))
  open = @model.asked.find_where(it => it.status is :open)
  if kind < 12 or open is none {
    if kind < 2 { @add(name) } else if kind < 11 { @post(name) } else { @ask(name) }
    return name
  }

  is_stray = @one_in(6)
  at = if is_stray { @rng.below(@model.asked.size) } else { open else panic("it's tested above") }
  asked = copy @model.asked[at]
  consents = @model.consents(asked)
  awaited = consents.keys().filter(author => consents[author] is not :approved).first()
  actor = if is_stray { name } else if kind < 17 { awaited else name } else { asked.by }
  match kind {
    12..=15 => @answer(actor, at, true)
    16 => @answer(actor, at, false)
    17..=20 => @release(actor, at)
    else => @withdraw(actor, at)
  }

  actor
}

// Like `step`, but nothing new is said, so that many open requests list the same few things.
fn Game.haggle(edit self) -> Text {
  @now += 1s
  if @one_in(30) { swap(edit @model, edit @other) }
  open = List.filled_by(@model.asked.size, i => i).filter(i => @model.asked[i].status is :open)
  kind = @rng.below(20)
  if kind < 8 or open.is_empty() {
    name = @one_of(@model.names().first_items(2))
    @ask(name)
    return name
  }

  at = open[@rng.below(open.size)]
  asked = copy @model.asked[at]
  actor = if kind < 18 { @one_of(@model.consents(asked).keys()) } else { asked.by }
  match kind {
    8..=14 => @answer(actor, at, true)
    15..=17 => @answer(actor, at, false)
    18 => @release(actor, at)
    else => @withdraw(actor, at)
  }

  actor
}

// ## Comparing

fn Model.compare_summary(self, name: Str, summary: views.ThreadView) {
  thread = @threads[name]
  expect summary.message_count == thread.size and summary.last_activity == thread.last()?.1
  expect summary.awaiting_your_consent
    == @asked.count(asked => asked.status is :open and @consents(asked).get(name) == :waiting)
  expect summary.participants.map(it => Person {
    name: it.name,
    company: it.company,
    added_by: it.added_by,
  }) == @people
}

fn Game.compare_summaries(self, name: Str) {
  listed = views.thread_page(@state, "account of {name}", "", 100).threads
  models = [@model, @other].filter(model => model.names().has(name))
  expect listed.map(it => it.id).sorted() == models.map(it => it.id).sorted()
  for model in models {
    summary = views.thread(@state, @state.viewer("account of {name}", model.id))
    model.compare_summary(name, summary)
    expect listed.has(summary)
  }
}

// The harm, stated without the rules for what's listed.
fn Model.may_see(self, name: Str, source: Int, words: Str) -> Bool {
  @said[source].to.has(name) or @asked.any(asked => {
    asked.status is :released
      and asked.answers.get(@said[source].author) == :approved
      and (asked.shows.has((source, name)) or asked.excerpts.has(Shown { source, words, to: name }))
  })
}

fn Model.quote_view(self, name: Str, source: Int, words: Str) -> QuoteView {
  (before, after) = if @reads(name, source) { around(text_of(source), words) } else { ("", "") }
  QuoteView { number: @number(name, source), author: @said[source].author, words, before, after }
}

fn Game.compare_messages(self, name: Str) {
  (viewer, thread) = (@viewer(name), @model.threads[name])
  var messages = List<views.MessageView>()
  for after in 0..=thread.size by 20 {
    page = views.message_page(@state.transcript, viewer, after, 20)
    expect page.count == thread.size
    messages.extend(page.messages)
  }

  expect messages.size == thread.size
  for at, (message, arrived_at) in thread {
    (shown, said) = (messages[at], @model.said[message])
    readers = @model.names().filter(reader => @model.reads(reader, message))
    expect shown.number == at + 1 and shown.text == text_of(message) and shown.author == said.author
    expect shown.to == said.to and shown.readers.sorted() == readers.sorted()
    expect shown.sent_at == said.at
    expect shown.disclosed_at == if said.to.has(name) { none } else { some(arrived_at) }
    expect shown.answers == @model.numbers(name, said.answers)
    expect shown.quotes
      == said.quotes.map(((source, words)) => @model.quote_view(name, source, words))

    for i, quote in shown.quotes {
      expect @model.may_see(name, said.quotes[i].0, quote.before + quote.words + quote.after)
    }
  }

  recent = thread.last_items(2).map(it => it.0)
  expect views.reply_audience(@state.transcript, viewer, @model.numbers(name, recent)).people
    == @model.names().filter(reader => recent.all(message => @model.reads(reader, message)))
}

fn Model.compare_items(self, name: Str, items: [views.ItemView], shows: [(Int, Text)]) {
  var messages = shows.map(it => it.0)
  messages.dedup()
  expect items == messages.map(message => views.ItemView {
    number: @number(name, message) else panic("a listed message is unreadable"),
    author: @said[message].author,
    text: text_of(message),
    new_readers: shows.filter(it => it.0 == message).map(it => it.1),
  })
}

// 0 stands for a null number.
fn Model.entry(self, name: Str, shown: Shown) -> (Text, Text, Int) {
  (@said[shown.source].author, shown.words, @number(name, shown.source) else 0)
}

fn Model.excerpt_views(self, name: Str, excerpts: [Shown]) -> List<views.ExcerptView> {
  var entries = excerpts.map(it => @entry(name, it)).sorted()
  entries.dedup()
  entries.map(entry => views.ExcerptView {
    number: if entry.2 == 0 { none } else { entry.2 },
    author: entry.0,
    words: entry.1,
    new_readers: @names()
      .filter(to => excerpts.any(it => it.to == to and @entry(name, it) == entry)),
  })
}

fn Game.compare_disclosures(self, name: Str) {
  viewer = @viewer(name)
  var summaries = List<views.DisclosureView>()
  for at, asked in reverse @model.asked {
    known = @model.known(name, asked)
    expect (@state.disclosures.find(viewer, "{at}") is none) == known.is_empty()
    if known.is_empty() { continue }
    summary = views.DisclosureView {
      id: "{at}",
      requested_by: asked.by,
      requested_at: asked.at,
      status: asked.status,
      consents: @model.consents(known),
    }

    shown = views.disclosure(@state, viewer, "{at}")
    expect views.DisclosureView { ..shown, messages: none, excerpts: none } == summary
    @model.compare_items(name, shown.messages else [], known.shows)
    expect shown.excerpts == @model.excerpt_views(name, known.excerpts)
    summaries.push(summary)
  }

  expect views.disclosure_page(@state, viewer, "", 100).disclosures == summaries
}

// Takes a step, which returns who took it, and compares all that it may have changed.
fn Game.check(edit self, take_step: fn(edit Game) -> Text) {
  before = copy @state
  var tx = saved_state.fake_tx("account of {take_step(edit self)}", @now)
  saved_state.run_rules(before, @state, edit tx)
  expect tx.broken_rule is none
  for name in cast { @compare_summaries(name) }
  for name in @model.names() {
    @compare_messages(name)
    @compare_disclosures(name)
  }
}

const steps = 220

test "a negotiation agrees with the model, and keeps the store's rules" (seed: u64) {
  set_time_limit(5m)
  var game = new_game(seed)
  for _ in 0..steps { game.check(it => it.step()) }
}

const haggles = 100

fn game_to_haggle_over(seed: u64) -> Game {
  var game = new_game(seed)
  for _ in 0..60 { _ = game.step() }
  game
}

test "among requests for the same things, declining takes back just what it should" (seed: u64) {
  set_time_limit(5m)
  var game = game_to_haggle_over(seed)
  for _ in 0..haggles { game.check(it => it.haggle()) }
}

test "haggling often takes back approvals, of messages and of excerpts" {
  set_time_limit(2m)
  var declined = List<Asked>()
  for seed in 0..20 {
    var game = game_to_haggle_over(u64(seed))
    for _ in 0..haggles { _ = game.haggle() }
    declined.extend(game.taken_back)
  }

  expect declined.count(it => it.excerpts.is_empty()) >= 10
  expect declined.count(it => not it.excerpts.is_empty()) >= 10
}

fn Model.count_released(self, is_counted: fn(Asked) -> Bool) -> Int {
  @asked.count(asked => asked.status is :released and is_counted(asked))
}

// Every refusal that a step can get, apart from 409 `too_many` and `look_alike`, which need more
// people, messages or spellings than a game has. A 404 has no code.
const expected_refusals: List<Text> = [
  "400 misquoted",
  "400 not_a_reply",
  "400 unknown_company",
  "400 unknown_message",
  "400 unknown_person",
  "403 not_an_author",
  "403 not_the_requester",
  "403 not_your_company",
  "404 ",
  "409 already_participant",
  "409 audience_too_wide",
  "409 closed",
  "409 consent_missing",
  "409 nothing_to_disclose",
]

test "the random steps often release an aside with what others wrote, and meet every refusal" {
  set_time_limit(2m)
  var with_others = 0
  var to_late_joiner = 0
  var with_excerpts = 0
  var passed_on = 0
  var merged = 0
  var refusals = Set<Text>()
  for seed in 0..20 {
    var game = new_game(u64(seed))
    for _ in 0..steps { _ = game.step() }
    refusals.add_all(game.refusals)
    for model in [game.model, game.other] {
      with_others += model.count_released(asked => model.consents(asked).size > 1)
      to_late_joiner += model.count_released(asked => asked.shows.any(it => it.1 == "eve"))
      merged += model.asked.count(asked => asked.excerpts.any(a => asked.excerpts.any(b => {
        a.source != b.source and model.entry(asked.by, a) == model.entry(asked.by, b)
      })))

      with_excerpts += model.count_released(asked => not asked.excerpts.is_empty())
      passed_on += model.asked.count(
        asked => asked.excerpts.any(it => not model.reads(asked.by, it.source))
      )
    }
  }

  expect with_others >= 10 and to_late_joiner >= 10
  expect with_excerpts >= 10 and passed_on >= 10 and merged >= 1
  expect refusals.keys().sorted() == expected_refusals
}
