// These tests break each of the disclosures' rules on purpose.
import ./excerpts { Excerpt, Source }
import ./transcript { Message, Quote }

// Ann asks to show Sue a message of Al's.
fn asked() -> Disclosure {
  Disclosure {
    requested_by: "ann",
    requested_at: Moment.epoch(),
    items: [Item { message: MessageId(1), author: "al", new_readers: ["sue"] }],
    consents: Map.of_pairs([("al", Consent.waiting)]),
  }
}

fn approved() -> Disclosure {
  Disclosure { ..asked(), consents: Map.of_pairs([("al", Consent.approved)]) }
}

const pay = Quote { source: MessageId(2), start: 0, end: 3 }

// Lex has agreed that Ann's message may show Sue and Sam a word of his.
fn with_excerpt() -> Disclosure {
  new_readers: List<Text> = ["sue", "sam"]
  Disclosure {
    ..asked(),
    items: [Item { message: MessageId(3), author: "ann", new_readers }],
    excerpts: [
      Excerpt {
        author: "lex",
        new_readers,
        sources: [Source { quote: pay, is_for: [true, true] }],
      },
    ],
    consents: Map.of_pairs([("ann", Consent.approved), ("lex", Consent.approved)]),
  }
}

// Returns the words of the first rule that `caller` would break by changing a row, or "" for none.
// `readers` is who can read Al's message afterward. Ann's, which quotes Lex, has reached Sue and
// Sam.
fn broken_rule(
  caller: Str,
  was: Disclosure?,
  now: Disclosure?,
  readers: [Text] = ["al", "sue"],
) -> Text {
  var sent = Transcript.new()
  sent.append("t", Message { author: "al", audience: readers, text: "x", sent_at: Moment.epoch() })
  sent.append("t", Message {
    author: "lex",
    audience: ["lex", "ann"],
    text: "pay 8",
    sent_at: Moment.epoch(),
  })

  sent.append("t", Message {
    author: "ann",
    audience: ["ann", "sue", "sam"],
    text: "x",
    sent_at: Moment.epoch(),
    quotes: [pay],
  })

  var before = Disclosures {}
  var after = Disclosures {}
  var tx = saved_state.fake_tx(caller, Moment.epoch())
  if was is some(row) { before.rows.put(("t", "d"), row) }
  if now is some(row) { after.rows.put(("t", "d"), row) }
  after.guard_rules(before, edit tx, sent, (_, name) => name == caller)
  if tx.broken_rule is some(rule) { "{rule}" } else { "" }
}

test "a disclosure stays as its requester made it" {
  rule = "a disclosure stays as its requester made it"
  var wider = approved()
  wider.items[0].new_readers.push("sam")
  expect broken_rule("ann", none, asked()) == ""
  expect broken_rule("al", none, asked()) == rule
  expect broken_rule("ann", approved(), wider) == rule
  expect broken_rule("ann", approved(), none) == rule
  expect broken_rule("ann", Disclosure { ..with_excerpt(), excerpts: [] }, with_excerpt()) == rule
}

test "only an author can give or take back their consent" {
  rule = "only an author can give or take back their consent"
  expect broken_rule("al", asked(), approved()) == ""
  expect broken_rule("ann", asked(), approved()) == rule
  expect broken_rule("ann", none, approved()) == rule
  expect broken_rule("ann", approved(), asked()) == rule
}

fn released() -> Disclosure { Disclosure { ..approved(), status: :released } }

test "only its requester closes a disclosure, and that's final" {
  rule = "only its requester closes a disclosure, and that's final"
  expect broken_rule("ann", approved(), released()) == ""
  expect broken_rule("al", approved(), released()) == rule
  expect broken_rule("ann", Disclosure { ..approved(), status: :withdrawn }, released()) == rule
}

test "a released disclosure was approved and shown in full" {
  rule = "a released disclosure was approved and shown in full"
  expect broken_rule("ann", asked(), Disclosure { ..asked(), status: :released }) == rule
  expect broken_rule("ann", approved(), released(), readers: ["al"]) == rule
}

// Returns the rule that Ann would break by releasing `with_excerpt`, had it been saved with this
// edit.
fn broken_by_release(make_edit: fn(edit Disclosure)) -> Text {
  var row = with_excerpt()
  make_edit(edit row)
  broken_rule("ann", row, Disclosure { ..row, status: :released })
}

test "an excerpt is shown only with its author's consent" {
  rule = "an excerpt is shown only with its author's consent"
  expect broken_by_release(_ => {}) == ""
  expect broken_by_release(row => row.consents["lex"] = :waiting)
    == "a released disclosure was approved and shown in full"
  expect broken_by_release(row => row.excerpts.clear()) == rule
  expect broken_by_release(row => row.excerpts[0].author = "ann") == rule
  expect broken_by_release(row => row.excerpts[0].sources[0].is_for[1] = false) == rule
  expect broken_by_release(row => row.excerpts[0].sources[0].quote.end = 2) == rule
}

test "a message is granted only once it's approved and released, and only as it was listed" {
  var all = Disclosures {}
  key: (Text, MessageId) = ("t", MessageId(1))
  all.rows.insert(("t", "open"), approved())
  all.rows.insert(("t", "unapproved"), Disclosure { ..asked(), status: :released })
  expect not all.has_granted(key, "al", "sue")

  all.rows.insert(("t", "released"), released())
  expect all.has_granted(key, "al", "sue")
  expect not all.has_granted(key, "al", "sam") and not all.has_granted(key, "ann", "sue")
  expect not all.has_granted(("t", MessageId(2)), "al", "sue")
}

test "a member requests at most 10,000 disclosures" {
  count = each(10_000, 10_001)
  expect may_request(count, asked()) == (count == 10_000)
}

fn longest_name(person: Int) -> Text { "{person}".pad_start(64, 'n') }

// Whether Ann may request this many disclosures that are just like `row`.
fn may_request(count: Int, row: Disclosure) -> Bool {
  var after = Disclosures {}, tx = saved_state.fake_tx("ann", Moment.epoch())
  for i in 0..count { after.rows.insert(("t", "{i}"), row) }
  after.guard_rules(Disclosures {}, edit tx, Transcript.new(), (_, name) => name == "ann")
  tx.broken_rule is none
}

// A row's printed size stands for what it takes to store, so that a new field counts too.
test "whatever their shape, a member may request 100 disclosures, but not 100 MB of them" {
  set_time_limit(120s)
  (messages, recipients) = (each(1, 10, 200), each(1, 10, 49))
  new_readers = List.filled_by(recipients, i => longest_name(i + 1))
  items = List.filled_by(messages, i => Item {
    message: MessageId(i + 1),
    author: longest_name(0),
    new_readers,
  })

  row = Disclosure { ..asked(), items }
  expect may_request(100, row)
  expect not may_request(min(100_000_000 / "{row}".size, 20_000), row)
}

test "an excerpt counts toward the quota as a message does, however many sources it has" {
  new_readers = List.filled_by(49, i => "{i}")
  sources = List.filled(each(1, 3), Source { quote: pay, is_for: List.filled(49, true) })
  row = Disclosure {
    ..asked(),
    items: List.filled(100, Item { message: MessageId(3), author: "ann", new_readers }),
    excerpts: List.filled(100, Excerpt { author: "lex", new_readers, sources }),
  }

  expect may_request(100, row) and not may_request(101, row)
}

// An earlier build may have saved more than the quota allows.
test "a requester's quota never stops an author from taking back their consent" {
  var before = Disclosures {}, tx = saved_state.fake_tx("al", Moment.epoch())
  for i in 0..=10_000 { before.rows.insert(("t", "{i}"), approved()) }
  var after = copy before
  after.rows.put(("t", "0"), Disclosure {
    ..asked(),
    consents: Map.of_pairs([("al", Consent.declined)]),
  })

  after.guard_rules(before, edit tx, Transcript.new(), (_, name) => name == "al")
  expect tx.broken_rule is none
}
