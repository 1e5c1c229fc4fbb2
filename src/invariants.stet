// What's true of the stored data whatever happens. `State.rules` has each write prove these, so
// they cover any route that's added later too. They never run, and share no code with the guards.
import ./disclosure_plan
import ./excerpts
import ./listed_messages
import ./state { State }
import ./threads { Viewer }
import ./transcript { MessageId, Quote }

// ## Every state

pub spec fn is_valid(state: State) -> Bool {
  has_unique_names(state)
    and state.transcript.is_seamless()
    and has_consent(state)
    and has_readable_quotes(state)
    and has_sound_disclosures(state)
    and has_complete_releases(state)
}

pub proof fn new_state_is_valid() { claim is_valid(State {}) }

// Messages and consents go by name, so two accounts that shared one would share those too.
spec fn has_unique_names(state: State) -> Bool {
  every thread_id: Text {
    if state.threads.row(thread_id) is some(thread) {
      thread.participants.all_distinct(person => person.name)
    }
  }
}

// Whoever can read a message was sent it, or else its author agreed to show it to them.
spec fn has_consent(state: State) -> Bool {
  every name: Text, thread_id: Text, id: MessageId {
    if state.transcript.can_read(name, thread_id, id) {
      state.transcript.sent(thread_id, id) is some(message)
        and (message.audience.has(name) or is_disclosed(state, thread_id, id, message.author, name))
    }
  }
}

spec fn is_disclosed(state: State, thread_id: Str, id: MessageId, author: Str, name: Str) -> Bool {
  any key: Text {
    state.disclosures.stored(thread_id, key) is some(disclosure)
      and disclosure.status is :released
      and disclosure.consents.get(author) == :approved
      and listed_messages.lists(disclosure.items, id, name)
  }
}

// Whoever was sent a message can read all that it quotes.
spec fn has_readable_quotes(state: State) -> Bool {
  every thread_id: Text, id: MessageId {
    if state.transcript.sent(thread_id, id) is some(message) {
      every name in message.audience {
        every quote in message.quotes { state.transcript.can_read(name, thread_id, quote.source) }
      }
    }
  }
}

pub spec fn has_sound_disclosures(state: State) -> Bool {
  every thread_id: Text, key: Text {
    if state.disclosures.stored(thread_id, key) is some(disclosure) {
      disclosure_plan.is_sound(disclosure.items, disclosure.excerpts, state.transcript, thread_id)
    }
  }
}

// All of a released disclosure was approved, and each message has reached all of its new readers.
pub spec fn has_complete_releases(state: State) -> Bool {
  every thread_id: Text, key: Text {
    if state.disclosures.stored(thread_id, key) is some(disclosure)
        and disclosure.status is :released {
      (every excerpt in disclosure.excerpts {
        disclosure.consents.get(excerpt.author) == :approved
      })
        and every item in disclosure.items {
          disclosure.consents.get(item.author) == :approved and every name in item.new_readers {
            state.transcript.can_read(name, thread_id, item.message)
          }
        }
    }
  }
}

// Whoever can read a message can read each message that it quotes. Or else that's an excerpt, and
// either they wrote it or its author agreed to show them those very words.
pub proof fn quoting_has_consent(
  state: State,
  thread_id: Str,
  id: MessageId,
  quote: Quote,
  name: Str,
) {
  require is_valid(state)
  require state.transcript.can_read(name, thread_id, id)
  require state.transcript.sent(thread_id, id) is some(message) and message.quotes.has(quote)

  claim state.transcript.can_read(name, thread_id, quote.source)
    or (state.transcript.sent(thread_id, quote.source) is some(source)
      and not quote.is_whole(source)
      and (name == source.author or is_excerpted(state, thread_id, quote, source.author, name)))
}

spec fn is_excerpted(state: State, thread_id: Str, quote: Quote, author: Str, name: Str) -> Bool {
  any key: Text {
    state.disclosures.stored(thread_id, key) is some(disclosure)
      and disclosure.status is :released
      and disclosure.consents.get(author) == :approved
      and excerpts.asks(disclosure.excerpts, author, quote, name)
  }
}

// The claims about views take a message and its number from `numbered` and `find`. This says that
// those hold nothing back, and give the reader's own number and not one that counts asides.
pub proof fn reader_gets_whole_thread(state: State, viewer: Viewer, number: Int, id: MessageId) {
  require is_valid(state)

  spec transcript = state.transcript
  claim (transcript.numbered(viewer, number) is not none)
    == (1 <= number <= transcript.count(viewer))
  claim if transcript.numbered(viewer, number) is some(seen) { seen.number == number }
  claim (transcript.find(viewer, id) is not none)
    == transcript.can_read(viewer.name, viewer.thread_id, id)
  claim if transcript.find(viewer, id) is some(seen) {
    transcript.numbered(viewer, seen.number)?.id == id
  }
}

// ## Every change

// Messages stay as they were, and a new one is by whoever made the change.
pub spec fn keeps_messages(before: State, after: State, account: Str) -> Bool {
  every thread_id: Text, id: MessageId {
    if before.transcript.sent(thread_id, id) is some(earlier) {
      identical(after.transcript.sent(thread_id, id), some(earlier))
    } else {
      after.transcript.sent(thread_id, id) is not some(new)
        or goes_by(before, account, thread_id, new.author)
    }
  }
}

// A consent is given only by its own author, and what it covers never changes. Only its
// requester closes a disclosure, and then nothing in it changes.
pub spec fn keeps_consents(before: State, after: State, account: Str) -> Bool {
  every thread_id: Text, key: Text {
    match (before.disclosures.stored(thread_id, key), after.disclosures.stored(thread_id, key)) {
      (none, none) => true
      (some(_), none) => false
      (none, some(new)) => goes_by(before, account, thread_id, new.requested_by)
        and every author, consent in new.consents {
          consent is :waiting or author == new.requested_by
        }
      (some(was), some(now)) => (now.items, now.requested_by) == (was.items, was.requested_by)
        and now.excerpts == was.excerpts
        and (now.status == was.status or goes_by(before, account, thread_id, was.requested_by))
        and (was.status is :open or identical(now, was))
        and every author: Text {
          now.consents.get(author) == was.consents.get(author)
            or goes_by(before, account, thread_id, author)
        }
    }
  }
}

spec fn goes_by(state: State, account: Str, thread_id: Str, name: Str) -> Bool {
  state.threads.row(thread_id) is some(thread)
    and any person in thread.participants { person.account == account and person.name == name }
}
