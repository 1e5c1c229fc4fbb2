// Threads and viewers for the tests that run without a server.
import ./threads { Label, Participant, Thread, Viewer, viewer_for }

// The first of these people opened it, and added the rest. Each one's account has their name.
pub fn thread_of(names: [Text], company: Label = "Acme") -> Thread {
  participants = names.map(name => Participant {
    account: name,
    name,
    company,
    added_by: if name == names[0] { none } else { names[0] },
  })

  Thread { title: "Sale", opened_at: Moment.epoch(), participants }
}

// The thread's id is "t".
pub fn viewer_in(thread: Thread, account: Str) -> Viewer {
  viewer_for(account, "t", thread) else panic("that account takes part")
}
