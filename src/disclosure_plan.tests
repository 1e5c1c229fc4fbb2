import error
import ./fixtures { thread_of, viewer_in }
import ./transcript { Message, MessageId, Quote }

test "a plan has at most 200 messages, and counts each once however often it's quoted" {
  ann = viewer_in(thread_of(["ann", "sue"]), "ann")

  // Each message quotes the two before it.
  var sent = Transcript.new()
  for id in 1..=201 {
    quotes = [id - 1, id - 2]
      .filter(it => it >= 1)
      .map(it => Quote { source: MessageId(it), start: 0, end: 1 })
    sent.append("t", Message {
      author: "ann",
      audience: ["ann"],
      text: "x",
      sent_at: Moment.epoch(),
      quotes,
    })
  }

  expect plan(sent, ann, Proposal { messages: [200, 7], to: :everyone }).items.size == 200
  expect plan(sent, ann, Proposal { messages: [201], to: :everyone }) fails error.Error {
    status: 409,
    ..,
  }
}

// Otherwise a refusal would tell Sue whether the words come from one message or from several.
test "the same words from messages that the requester can't read count as one excerpt" {
  sue = viewer_in(thread_of(["ann", "sue", "sam"]), "sue")

  var sent = Transcript.new()
  aside = Message { author: "ann", audience: ["ann"], text: "pay 8", sent_at: Moment.epoch() }
  for pair in 0..200 {
    sent.append("t", aside)
    sent.append("t", Message {
      ..aside,
      quotes: [Quote { source: MessageId(2 * pair + 1), start: 0, end: 3 }],
    })

    sent.deliver("t", MessageId(2 * pair + 2), ["sue"], Moment.epoch())
  }

  first = List.filled_by(199, i => i + 1)
  expect plan(sent, sue, Proposal { messages: first, to: :everyone }).excerpts.size == 1
  expect plan(sent, sue, Proposal { messages: first + [200], to: :everyone }) fails error.Error {
    status: 409,
    ..,
  }
}
