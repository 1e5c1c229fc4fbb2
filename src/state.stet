// The stored data, and the rules that it follows. Rows are kept in memory, and each change is
// synced to a log on disk before its response is sent.
import codec
import error
import server/saved_state { Tx }
import server/store
import ./disclosures { Disclosures }
import ./invariants
import ./threads { Thread, ThreadIndexes, Viewer, viewer_for }
import ./transcript { Transcript }

const max_threads_opened = 1_000

pub type State {
  pub threads: store.Table<Text, Thread, store.InMemory, ThreadIndexes> = store.Table(),
  pub transcript: Transcript = Transcript.new(),
  pub disclosures: Disclosures = Disclosures.new(),
}

pub State is store.Tables

pub const database = saved_state.Database<State>.new()

// Use this in place of `tx.new_id()`, whose ids begin with a counter that hidden changes move.
pub fn new_id() -> Text { codec.hex(Random.bytes(16)) }

// Someone else's thread gets 404, as if it didn't exist.
pub fn State.viewer(self, account: Str, thread_id: Str) -> Viewer {
  error.found(viewer_for(account, thread_id, error.found(@threads.get(thread_id))))
}

pub State is saved_state.Stored {
  keeps_members = true

  // This runs after every change, whichever route made it. If a rule is broken, nothing is saved.
  fn rules(before: State, after: State, edit tx: Tx) {
    // A new table won't compile until it's listed here.
    State { threads, transcript, disclosures } = after

    only_grows = threads.all_changes(before.threads, (_, was, now) => {
      now is some(thread) and (was is not some(earlier) or keeps_participants(earlier, thread))
    })

    kept_only_grows = tx.keeps_rule("a thread keeps its participants", only_grows)
    proved require kept_only_grows

    by_participant = threads.all_old_rows(before.threads, thread => {
      thread.participants.any(person => person.account == tx.user_id)
    })

    kept_by_participant = tx.keeps_rule("only a participant can change a thread", by_participant)
    proved require kept_by_participant

    tx.guard_rule(
      "a member opens a limited number of threads",
      threads.count_by(it => it.opener, tx.user_id) <= max_threads_opened,
      message: "You have opened too many threads.",
    )

    caller = copy tx.user_id
    transcript.guard_rules(
      before.transcript,
      edit tx,
      is_caller: (thread_id, name) => before.goes_by(caller, thread_id, name),
      has_granted: (message, author, reader) => disclosures.has_granted(message, author, reader),
    )

    disclosures.guard_rules(
      before.disclosures,
      edit tx,
      transcript,
      is_caller: (thread_id, name) => before.goes_by(caller, thread_id, name),
    )

    // Only tests skip these, since package.stet lets no route call `skip_proof`. The first two
    // are parts of the third, which is too large to prove in one step.
    if not tx.skips_proof {
      proved require if invariants.is_valid(before) { invariants.has_sound_disclosures(after) }
      proved require if invariants.is_valid(before) { invariants.has_complete_releases(after) }
      proved require if invariants.is_valid(before) { invariants.is_valid(after) }
      proved require invariants.keeps_messages(before, after, caller)
      proved require transcript.keeps_numbers(before.transcript)
      proved require invariants.keeps_consents(before, after, caller)
    }
  }
}

fn keeps_participants(was: Thread, now: Thread) -> Bool {
  now.participants.first_items(was.participants.size) == was.participants
}

fn State.goes_by(self, account: Str, thread_id: Str, name: Str) -> Bool {
  @threads.get(thread_id) is some(thread)
    and thread.participants.any(person => person.account == account and person.name == name)
}
