// These tests break each rule in `State.rules` on purpose. The routes never do, so nothing else
// would notice if a rule were weakened or removed.
import ./fixtures { thread_of }

fn with_thread() -> State {
  var state = State {}
  state.threads.insert("t", thread_of(["ann", "bo", "cy"]))
  state
}

// Returns the words of the first rule that this edit breaks, or "" if it breaks none.
fn broken_rule(before: State, account: Str, make_edit: fn(edit State)) -> Text {
  var after = copy before, tx = saved_state.fake_tx(account, Moment.epoch())
  make_edit(edit after)
  saved_state.run_rules(before, after, edit tx)
  if tx.broken_rule is some(rule) { "{rule}" } else { "" }
}

test "a thread keeps its participants" {
  rule = "a thread keeps its participants"
  expect broken_rule(with_thread(), "ann", state => state.threads.remove("t")) == rule
  expect broken_rule(with_thread(), "ann", state => state.threads.put("t", thread_of([
    "ann", "cy",
  ]))) == rule
}

test "only a participant can change a thread" {
  larger = thread_of(["ann", "bo", "cy", "di"])
  expect broken_rule(with_thread(), "bo", state => state.threads.put("t", larger)) == ""
  expect broken_rule(with_thread(), "di", state => state.threads.put("t", larger))
    == "only a participant can change a thread"
}

test "a member opens at most 1,000 threads, however many they're added to" {
  var before = with_thread()
  for i in 1..999 { before.threads.insert("{i}", thread_of(["ann", "bo"])) }
  expect broken_rule(before, "ann", state => state.threads.insert("last", thread_of(["ann", "bo"])))
    == ""
  before.threads.insert("last", thread_of(["ann", "bo"]))
  expect broken_rule(before, "ann", state => state.threads.insert("x", thread_of(["ann"])))
    == "You have opened too many threads."
  expect broken_rule(before, "bo", state => state.threads.insert("x", thread_of(["bo"]))) == ""
}
