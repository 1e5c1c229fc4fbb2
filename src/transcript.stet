// Every thread's messages, and who can read each one. The tables are private, so other modules get
// a message only through a Viewer who can read it, and an excerpt of one only through a Viewer who
// can read a message that quotes it.
//
// Each reader has their own numbering, which counts the messages in the order that they reached
// that reader. Callers name messages by those numbers alone, so a hidden message leaves no gap, and
// an outsider has no way even to ask for it.
import error
import server/saved_state { Tx }
import server/store
import ./threads { Viewer }

const max_messages_sent = 100_000

// A message's place in its whole thread. That counts hidden messages, so it's never sent to anyone.
pub type MessageId = distinct Int

pub type Words = Text
  where is_words(it),
    "must be 1 to 10,000 bytes, with no control characters but tabs and line breaks"

fn is_words(text: Str) -> Bool {
  1 <= text.size <= 10_000
    and text.chars.all(char => char is '\t' | '\n' | '\r' | ' '..='~' or char >= '\u{a0}')
}

// A range of another message's bytes. The words aren't copied, so only `Transcript.quoted` has them
// for someone who can't read that message.
pub data Quote { source: MessageId, start: Size, end: Size }

// A quotation that isn't whole is an excerpt. The top of excerpts.stet follows one all the way.
pub fn Quote.is_whole(self, source: Message) -> Bool { @start == 0 and @end == source.text.size }

// `audience` is the people that it was sent to, including its author. `text` isn't Words, so that a
// stricter rule for new messages leaves the saved ones readable.
pub data Message {
  author: Text,
  audience: List<Text>,
  text: Text,
  sent_at: Moment,
  answers: List<MessageId> = [],
  quotes: List<Quote> = [],
}

// Each person who can read a message, and their number for it.
pub type Readers = Map<Text, Int>

data Arrival { message: MessageId, at: Moment }

type Arrivals = store.Table<(Text, Text, Int), Arrival>  // by thread, reader and number

data MessageIndexes { author: store.Index<Text> }

MessageIndexes is store.Indexes<(Text, MessageId), Message> {
  fn add_keys(edit self, _key: (Text, MessageId), message: Message) { @author.add(message.author) }
}

// Every key begins with a thread's id.
pub type Transcript {
  messages: store.Table<(Text, MessageId), Message, store.InMemory, MessageIndexes> = store.Table(),
  readers: store.Table<(Text, MessageId), Readers> = store.Table(),
  arrivals: Arrivals = store.Table(),
}

pub Transcript is store.Tables

pub fn Transcript.new() -> Transcript { Transcript {} }

// ## Reading

pub spec fn Transcript.can_read(self, name: Str, thread_id: Str, id: MessageId) -> Bool {
  @readers.row((thread_id, id)) is some(readers) and readers.has(name)
}

pub spec fn Transcript.sent(self, thread_id: Str, id: MessageId) -> Message? {
  @messages.row((thread_id, id))
}

// Whether that's the id that the thread's next message will get.
pub spec fn Transcript.is_next(self, thread_id: Str, id: MessageId) -> Bool {
  Int(id) == @messages.count_under(thread_id) + 1
}

// Whether `name` can read the message that has this number in the viewer's thread.
pub spec fn Transcript.shares(self, viewer: Viewer, number: Int, name: Str) -> Bool {
  @arrivals.row((viewer.thread_id, viewer.name, number)) is some(arrival)
    and @can_read(name, viewer.thread_id, arrival.message)
}

// A message as one of its readers has it.
pub data Seen { id: MessageId, number: Int, message: Message, readers: Readers }

// Returns none unless the viewer can read that message.
pub fn Transcript.find(self, viewer: Viewer, id: MessageId) -> Seen? {
  claim if result is some(seen) {
    seen.id == id and @can_read(viewer.name, viewer.thread_id, id) and every name: Text {
      seen.readers.has(name) == @can_read(name, viewer.thread_id, id)
    }
  }

  claim if result is some(seen) { identical(@sent(viewer.thread_id, id), some(seen.message)) }

  readers = try @readers.get((viewer.thread_id, id))
  number = try readers.get(viewer.name)
  Seen { id, number, message: try @messages.get((viewer.thread_id, id)), readers }
}

// Returns the message that has this number in the viewer's thread.
pub fn Transcript.numbered(self, viewer: Viewer, number: Int) -> Seen? {
  @find(viewer, (try @arrivals.get((viewer.thread_id, viewer.name, number))).message)
}

pub spec fn Transcript.first_unknown(self, viewer: Viewer, numbers: [Int]) -> Int? {
  numbers[try numbers.find_where(number => @numbered(viewer, number) is none)]
}

// Like `numbered`, for the numbers in a request's body or query.
pub fn Transcript.named(self, viewer: Viewer, numbers: [Int]) -> List<Seen> {
  claim succeeds == every number in numbers { @numbered(viewer, number) is not none }
  claim if succeeds {
    result.size == numbers.size and every i, seen in result {
      identical(@numbered(viewer, numbers[i]), some(seen))
        and every name: Text { seen.readers.has(name) == @shares(viewer, numbers[i], name) }
    }
  }

  claim if fails refusal {
    @first_unknown(viewer, numbers) is some(number) and identical(refusal, unknown_message(number))
  }

  var found = List<Seen>()
  for done, number in numbers {
    invariant found.size == done
      and every i, seen in found { identical(@numbered(viewer, numbers[i]), some(seen)) }

    found.push(@numbered(viewer, number) else fail unknown_message(number))
  }

  found
}

pub fn unknown_message(number: Int) -> error.Error {
  error.bad_request("You have no message {number}.", code: "unknown_message")
}

// Like `find`, for a message that the viewer has read before, or that's quoted whole in one they
// can read.
pub fn Transcript.known(self, viewer: Viewer, id: MessageId) -> Seen {
  @find(viewer, id) else panic("a reader keeps their messages, and can read what those quote whole")
}

// A quotation as one person is shown it. If they can't read its source, they have no number for it,
// and this is all that they may know of it.
pub data Quoted { number: Int?, author: Text, words: Text }

// Whether that's the quotation's words and their author, and the viewer's own number for its
// source.
pub spec fn Transcript.shows_as(self, viewer: Viewer, quote: Quote, quoted: Quoted) -> Bool {
  @sent(viewer.thread_id, quote.source) is some(source)
    and quoted.number == @find(viewer, quote.source)?.number
    and quoted.author == source.author
    and quote.words_in(source) == quoted.words.bytes
}

pub spec fn Transcript.words_of(self, thread_id: Str, quote: Quote) -> [u8]? {
  quote.words_in(try @sent(thread_id, quote.source))
}

spec fn Quote.words_in(self, source: Message) -> [u8]? {
  if @start <= @end <= source.text.size { source.text.bytes[@start..@end] } else { none }
}

// The viewer has to be able to read the quotation's source, or else `quoted_in`, which has it.
pub fn Transcript.quoted(self, viewer: Viewer, quote: Quote, quoted_in: MessageId?) -> Quoted {
  claim @shows_as(viewer, quote, result)

  // Without its source, they get only an excerpt, and only from a message that they can read.
  claim if result.number is none {
    @sent(viewer.thread_id, quote.source) is some(source)
      and not quote.is_whole(source)
      and quoted_in is some(id)
      and @find(viewer, id) is some(seen)
      and seen.message.quotes.has(quote)
  }

  if @find(viewer, quote.source) is some(seen) { return quote.cut_from(seen.message, seen.number) }

  if not (quoted_in is some(id) and @known(viewer, id).message.quotes.has(quote)) {
    panic("an excerpt is read in a message that quotes it")
  }

  source = @messages.get((viewer.thread_id, quote.source)) else panic("a quotation has a source")
  if quote.is_whole(source) { panic("a reader can read what their messages quote whole") }
  quote.cut_from(source, none)
}

// Passes `look_at` the words that a quotation takes from one of the author's own messages. Unlike
// `quoted`, it copies nothing, which matters to a `Decline`.
pub fn Transcript.read_own<T: Owned>(
  self,
  author: Viewer,
  quote: Quote,
  look_at: fn(Str) -> T,
) -> T {
  @messages.read((author.thread_id, quote.source), source => {
    if source.author != author.name { panic("an excerpt is listed with its true author") }
    look_at(source.text[quote.start..quote.end])
  }) else panic("a quotation has a source")
}

// Whether that's all of a message that the viewer can read.
pub fn Transcript.is_whole(self, viewer: Viewer, quote: Quote) -> Bool {
  @find(viewer, quote.source) is some(source) and quote.is_whole(source.message)
}

fn Quote.cut_from(self, source: Message, number: Int?) -> Quoted {
  Quoted { number, author: source.author, words: source.text[@start..@end] }
}

// How many messages the viewer can read, which is also the number of their last one.
pub fn Transcript.count(self, viewer: Viewer) -> Int {
  @arrivals.count_under((viewer.thread_id, viewer.name))
}

// When the viewer's message of this number reached them.
pub fn Transcript.arrived_at(self, viewer: Viewer, number: Int) -> Moment? {
  @arrivals.get((viewer.thread_id, viewer.name, number))?.at
}

// Whether each way of reading gives the viewer the same here as in `other`. Of a message that they
// can't read, it compares only the author and the words that are quoted to them.
pub spec fn Transcript.looks_like(self, other: Transcript, viewer: Viewer) -> Bool {
  same_arrivals(@arrivals, other.arrivals, viewer.thread_id, viewer.name)
    and (every id: MessageId { identical(@find(viewer, id), other.find(viewer, id)) })
    and every id: MessageId {
      if @find(viewer, id) is some(seen) {
        every quote in seen.message.quotes { @quotes_like(other, viewer.thread_id, quote) }
      }
    }
}

spec fn Transcript.quotes_like(self, other: Transcript, thread_id: Str, quote: Quote) -> Bool {
  if @sent(thread_id, quote.source) is some(a) and other.sent(thread_id, quote.source) is some(b) {
    a.author == b.author and quote.words_in(a) == quote.words_in(b)
  } else {
    true
  }
}

// Whether each reader's numbers run from 1 with no gaps, and name each message that they can read
// once.
pub spec fn Transcript.is_seamless(self) -> Bool {
  has_no_gaps(@arrivals) and every thread: Text, id: MessageId {
    numbers_agree(@arrivals, thread, id, @readers.row((thread, id)))
  }
}

spec fn has_no_gaps(arrivals: Arrivals) -> Bool {
  every thread: Text, name: Text, number: Int {
    (arrivals.row((thread, name, number)) is not none)
      == (1 <= number <= arrivals.count_in(:under((thread, name))))
  }
}

spec fn numbers_agree(
  arrivals: Arrivals,
  thread_id: Str,
  id: MessageId,
  readers: Readers?,
) -> Bool {
  every name: Text, number: Int {
    (arrivals.row((thread_id, name, number))?.message == id) == (readers?.get(name) == number)
  }
}

// Whether every number from `before` still names the same message, which came at the same time.
pub spec fn Transcript.keeps_numbers(self, before: Transcript) -> Bool {
  keeps_arrivals(@arrivals, before.arrivals)
}

spec fn keeps_arrivals(now: Arrivals, before: Arrivals) -> Bool {
  every thread: Text, name: Text, number: Int {
    before.row((thread, name, number)) is not some(arrival)
      or now.row((thread, name, number)) == arrival
  }
}

spec fn adds_only(now: Arrivals, before: Arrivals, arrival: Arrival) -> Bool {
  every key: (Text, Text, Int) { now.row(key) == before.row(key) or now.row(key) == arrival }
}

// ## Writing

// Adds a message to the end of the thread of each person in its audience.
pub fn Transcript.append(edit self, thread_id: Str, message: Message) {
  claim every viewer: Viewer {
    if viewer.thread_id != thread_id or not message.audience.has(viewer.name) {
      @looks_like(old self, viewer)
    }
  }

  claim every name: Text, thread: Text, id: MessageId {
    @can_read(name, thread, id)
      == ((old self).can_read(name, thread, id)
        or (thread == thread_id and (old self).is_next(thread, id) and message.audience.has(name)))
  }

  claim every thread: Text, id: MessageId {
    if thread == thread_id and (old self).is_next(thread, id) {
      (old self).sent(thread, id) is none and identical(@sent(thread, id), some(message))
    } else {
      identical(@sent(thread, id), (old self).sent(thread, id))
    }
  }

  claim @keeps_numbers(old self)
  claim if (old self).is_seamless() { @is_seamless() }

  claim every viewer: Viewer {
    if (old self).is_seamless()
        and viewer.thread_id == thread_id
        and message.audience.has(viewer.name) {
      @numbered(viewer, @count(viewer)) is some(last) and (old self).is_next(thread_id, last.id)
    }
  }

  id = MessageId(@messages.count_under(thread_id) + 1)
  @messages.insert((thread_id, id), message)
  @readers.insert((thread_id, id), Map())
  @deliver(thread_id, id, message.audience, message.sent_at)
  prove every viewer: Viewer {
    if (old self).is_seamless()
        and viewer.thread_id == thread_id
        and message.audience.has(viewer.name) {
      @arrivals.row((thread_id, viewer.name, @count(viewer)))?.message == id
    }
  } by {
    if @readers.row((thread_id, id))?.get(viewer.name) is some(number) {
      prove @arrivals.row((thread_id, viewer.name, number))?.message == id
      prove (old @arrivals).row((thread_id, viewer.name, number)) is none
      prove (old self).count(viewer) < number <= @count(viewer)
      prove (old @arrivals).row((thread_id, viewer.name, @count(viewer))) is none
    }
  }
}

// Adds a message to the end of each person's thread, unless they already have it. package.stet says
// which modules may call this.
pub fn Transcript.deliver(edit self, thread_id: Str, id: MessageId, names: [Text], now: Moment) {
  claim identical(@messages, old @messages)
    and @readers.differs_only_at(old @readers, (thread_id, id))
  claim every name: Text, thread: Text {
    if thread != thread_id or not names.has(name) {
      same_arrivals(@arrivals, old @arrivals, thread, name)
    }
  }

  claim every name: Text, thread: Text, message: MessageId {
    @can_read(name, thread, message)
      == ((old self).can_read(name, thread, message)
        or (thread == thread_id and message == id and names.has(name)))
  }

  claim every viewer: Viewer {
    if viewer.thread_id != thread_id or not @can_read(viewer.name, thread_id, id) {
      @looks_like(old self, viewer)
    }
  }

  claim @keeps_numbers(old self)
  claim if (old self).is_seamless() { @is_seamless() }

  claim adds_only(@arrivals, old @arrivals, Arrival { message: id, at: now })

  var readers = @readers.get((thread_id, id)) else panic("every message has its readers")
  spec earlier = readers
  for done, name in names {
    invariant every other: Text {
      readers.has(other) == (earlier.has(other) or names[..done].has(other))
    }

    invariant keeps_arrivals(@arrivals, old @arrivals)
    invariant adds_only(@arrivals, old @arrivals, Arrival { message: id, at: now })
    invariant if (old self).is_seamless() {
      has_no_gaps(@arrivals) and every thread: Text, message: MessageId {
        numbers_agree(
          @arrivals,
          thread,
          message,
          if thread == thread_id and message == id {
            some(readers)
          } else {
            @readers.row((thread, message))
          },
        )
      }
    }

    if readers.has(name) { continue }
    readers[name] = add_arrival(edit @arrivals, thread_id, name, Arrival { message: id, at: now })
  }

  @readers.put((thread_id, id), readers)
}

// Returns the number that the reader has for it.
fn add_arrival(edit arrivals: Arrivals, thread_id: Str, reader: Str, arrival: Arrival) -> Int {
  claim every name: Text, thread: Text {
    if thread != thread_id or name != reader { same_arrivals(arrivals, old arrivals, thread, name) }
  }

  claim (old arrivals).row((thread_id, reader, result)) is none
  claim arrivals.row((thread_id, reader, result)) == arrival
  claim arrivals.differs_only_at(old arrivals, (thread_id, reader, result))
  claim if has_no_gaps(old arrivals) { has_no_gaps(arrivals) }

  number = arrivals.count_under((thread_id, reader)) + 1
  arrivals.insert((thread_id, reader, number), arrival)
  number
}

spec fn same_arrivals(a: Arrivals, b: Arrivals, thread_id: Str, name: Str) -> Bool {
  a.count_in(:under((thread_id, name))) == b.count_in(:under((thread_id, name)))
    and every number: Int {
      identical(a.row((thread_id, name, number)), b.row((thread_id, name, number)))
    }
}

// ## Rules

// Returns whether all of these people can read a message.
pub fn Transcript.has_reached(self, thread_id: Str, id: MessageId, names: [Text]) -> Bool {
  @readers.get((thread_id, id)) is some(readers) and names.all(name => readers.has(name))
}

// Returns whether each of these people can read the source of each quotation in a message, or else
// is among those that its author has approved it for.
pub fn Transcript.may_see_quotes(
  self,
  thread_id: Str,
  id: MessageId,
  names: [Text],
  approved_for: fn(Quote, Str) -> List<Text>,
) -> Bool {
  @messages.get((thread_id, id)) is some(message) and message.quotes.all(quote => {
    readers = @readers.get((thread_id, quote.source)) else return false
    if names.all(name => readers.has(name)) { return true }
    source = @messages.get((thread_id, quote.source)) else return false
    approved = approved_for(quote, source.author)
    names.all(name => readers.has(name) or approved.has(name))
  })
}

// The part of `State.rules` that's about these tables. `is_caller` says whether a name in a thread
// is that of the person who is making the change. `has_granted` says whether a message's author
// has disclosed it to a reader.
pub fn Transcript.guard_rules(
  self,
  before: Transcript,
  edit tx: Tx,
  is_caller: fn(Str, Str) -> Bool,
  has_granted: fn((Text, MessageId), Str, Str) -> Bool,
) {
  Transcript { messages, readers, arrivals } = self

  keeps_numbers = readers.all_changes(before.readers, (_, was, now) => {
    was is not some(numbers) or numbers.all((name, number) => now?.get(name) == number)
  })

  tx.guard_rule(
    "a message is never edited, removed or renumbered",
    messages.all_old_rows(before.messages, _ => false)
      and arrivals.all_old_rows(before.arrivals, _ => false)
      and keeps_numbers,
  )

  by_author = messages.all_changes(before.messages, ((thread_id, _), _, now) => {
    now is some(message) and is_caller(thread_id, message.author)
  })

  tx.guard_rule("nobody writes in another's name", by_author)

  only_audience = readers.all_changes(before.readers, (key, _, now) => {
    now is some(numbers)
      and messages.get(key) is some(message)
      and numbers.all(
        (name, _) => message.audience.has(name) or has_granted(key, message.author, name)
      )
  })

  tx.guard_rule("a message leaves its audience only with its author's consent", only_audience)

  quotes_readable = readers.all_changes(before.readers, ((thread_id, id), _, now) => {
    now is some(numbers)
      and messages.get((thread_id, id)) is some(message)
      and message.quotes.all(quote => {
        readers.get((thread_id, quote.source)) is some(theirs)
          and (numbers.all((name, _) => theirs.has(name))
            or (message.audience.all(name => theirs.has(name))
              and messages.read((thread_id, quote.source), it => quote.is_whole(it)) == false))
      })
  })

  tx.guard_rule(
    "a message's readers can read what it quotes, but for disclosed excerpts",
    quotes_readable,
  )

  no_gaps = arrivals.all_changes(before.arrivals, ((thread_id, name, number), _, now) => {
    now is some(arrival)
      and 1 <= number <= arrivals.count_under((thread_id, name))
      and readers.read((thread_id, arrival.message), numbers => numbers.get(name) == number) == true
  })

  tx.guard_rule("a reader's numbers count just the messages that they can read", no_gaps)

  // A quota on a whole thread would count its asides.
  within_quota = messages.all_new_values(
    before.messages,
    message => message.author,
    author => {
      messages.count_by(it => it.author, author) <= max_messages_sent
    },
  )
  tx.guard_rule(
    "a member sends a limited number of messages",
    within_quota,
    message: "You have sent too many messages.",
  )
}

expect is_words("Clause 4:\n\tas agreed") and is_words("é".repeat(5_000))
expect not is_words("") and not is_words("a".repeat(10_001)) and not is_words("a\u{0}")
