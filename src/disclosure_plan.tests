import ./threads { Participant, Thread }
import ./transcript { Message, Quote }

test "a plan has at most 200 messages, and counts each once however often it's quoted" {
  participants = ["ann", "sue"].map(name => Participant { account: name, name, company: "Acme" })
  thread = Thread { title: "Sale", opened_at: Moment.epoch(), participants }
  ann = threads.viewer_for("ann", "t", thread) else panic("Ann takes part")

  // Each message quotes the two before it.
  var sent = Transcript.new()
  for id in 1..=201 {
    quotes = [id - 1, id - 2]
      .filter(it => it >= 1)
      .map(it => Quote { source: MessageId(it), start: 0, end: 1 })
    sent.append("t", Message {
      author: "ann",
      audience: ["ann"],
      text: "x",
      sent_at: Moment.epoch(),
      quotes,
    })
  }

  expect plan(sent, ann, Proposal { messages: [200, 7], to: :everyone }).items.size == 200
  expect plan(sent, ann, Proposal { messages: [201], to: :everyone }) fails error.Error {
    status: 409,
    ..,
  }
}
