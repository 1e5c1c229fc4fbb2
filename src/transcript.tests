// These tests break each of the transcript's rules on purpose.

import unicode
import ./fixtures { thread_of, viewer_in }

const first = MessageId(1)

fn message_to(audience: [Text]) -> Message {
  Message { author: "ann", audience, text: "pay 8", sent_at: Moment.epoch() }
}

// Returns the words of the first rule that `caller` would break by this edit, or "" for none. It
// starts from one message, which Ann sent to Al and has agreed to show to Sam.
fn broken_rule(caller: Str, make_edit: fn(edit Transcript)) -> Text {
  var before = Transcript {}
  before.append("t", message_to(["ann", "al"]))
  var after = copy before, tx = saved_state.fake_tx(caller, Moment.epoch())
  make_edit(edit after)
  after.guard_rules(before, edit tx, (_, name) => name == caller, (_, _, reader) => reader == "sam")
  if tx.broken_rule is some(rule) { "{rule}" } else { "" }
}

test "a message is never edited, removed or renumbered" {
  rule = "a message is never edited, removed or renumbered"
  expect broken_rule("ann", it => it.messages.put(("t", first), message_to(["ann"]))) == rule
  expect broken_rule("ann", it => it.messages.remove(("t", first))) == rule
  expect broken_rule("ann", it => it.arrivals.remove(("t", "al", 1))) == rule
  expect broken_rule("ann", it => it.readers.put(("t", first), Map.of_pairs([("ann", 1)]))) == rule
}

test "nobody writes in another's name" {
  expect broken_rule("ann", it => it.append("t", message_to(["ann", "sue"]))) == ""
  expect broken_rule("sue", it => it.append("t", message_to(["ann", "sue"])))
    == "nobody writes in another's name"
}

test "a message leaves its audience only with its author's consent" {
  expect broken_rule("ann", it => it.deliver("t", first, ["sam"], Moment.epoch())) == ""
  expect broken_rule("ann", it => it.deliver("t", first, ["sue"], Moment.epoch()))
    == "a message leaves its audience only with its author's consent"
}

test "a message's readers can read what it quotes, but for disclosed excerpts" {
  quotes: List<Quote> = [Quote { source: first, start: 0, end: 3 }]
  expect broken_rule("ann", it => it.append("t", Message { ..message_to(["ann", "al"]), quotes }))
    == ""
  expect broken_rule("ann", it => it.append("t", Message { ..message_to(["ann", "sue"]), quotes }))
    == "a message's readers can read what it quotes, but for disclosed excerpts"
}

test "a message can be disclosed without the source of an excerpt, but not of a whole quotation" {
  end = each(4, 5)
  quotes: List<Quote> = [Quote { source: first, start: 0, end }]
  expect broken_rule("ann", it => {
    it.append("t", Message { ..message_to(["ann"]), quotes })
    it.deliver("t", MessageId(2), ["sam"], Moment.epoch())
  })
    == if end == 4 {
      ""
    } else {
      "a message's readers can read what it quotes, but for disclosed excerpts"
    }
}

test "a reader's numbers count just the messages that they can read" {
  arrival = Arrival { message: first, at: Moment.epoch() }
  expect broken_rule("ann", it => it.arrivals.insert(("t", each("sue", "al"), 2), arrival))
    == "a reader's numbers count just the messages that they can read"
}

test "an excerpt has a number only for those who can read its source" {
  sue = viewer_in(thread_of(["ann", "sue"]), "sue")
  quote = Quote { source: first, start: 0, end: 3 }
  var sent = Transcript {}
  sent.append("t", message_to(["ann"]))
  sent.append("t", Message { ..message_to(["ann"]), quotes: [quote] })
  sent.deliver("t", MessageId(2), ["sue"], Moment.epoch())
  expect sent.quoted(sue, quote, MessageId(2))
    == Quoted { number: none, author: "ann", words: "pay" }

  sent.deliver("t", first, ["sue"], Moment.epoch())
  expect sent.quoted(sue, quote, none) == Quoted { number: 2, author: "ann", words: "pay" }
}

test "a member sends at most 100,000 messages" {
  set_time_limit(120s)
  expect broken_rule(
    "ann",
    it => for i in 1..=100_000 { it.messages.insert(("u", MessageId(i)), message_to(["ann"])) },
  ) == "You have sent too many messages."
}

test "words may have every character but the controls, apart from tabs and line breaks" {
  for code in 0..=0x10_ffff {
    char = Char.of(u32(code)) else continue
    is_allowed = unicode.category(char) is not :control or char is '\t' | '\n' | '\r'
    expect (Words.of("a{char}") is not none) == is_allowed
  }
}
