test "a thread takes 50 participants, and no more" {
  opener = Participant { account: "0", name: "0", company: "Acme" }
  var thread = Thread { title: "Sale", opened_at: Moment.epoch(), participants: [opener] }
  for i in 1..=50 {
    viewer = viewer_for("0", "t", thread) else panic("the opener takes part")
    if i < 50 {
      thread = viewer.thread_with("{i}", "{i}", "Acme")
    } else {
      expect viewer.thread_with("{i}", "{i}", "Acme") fails error.Error { status: 409, .. }
    }
  }
}
