// Sending a message.
import error
import json { Json }
import ./audiences { Audience }
import ./threads { Viewer }
import ./transcript { Message, MessageId, Quote, Seen, Transcript, Words }

pub type Answers = List<Int> where it.size <= 20

// Without `words`, it quotes the whole message.
pub data Quotation { message: Int, words: Words? = none }
pub type Quotations = List<Quotation> where it.size <= 10

// Messages are named by the author's numbers for them.
pub data Draft { to: Audience, text: Words, answers: Answers = [], quotes: Quotations = [] }
pub Draft is Json

// Returns the author's number for the message.
pub fn post(edit transcript: Transcript, author: Viewer, draft: Draft, now: Moment) -> Int {
  claim if fails { identical(transcript, old transcript) }

  // Nobody gains anything but the new message, and only if it's meant for them and they could
  // already read all that it answers or quotes.
  claim every name: Text, thread: Text, id: MessageId {
    if transcript.can_read(name, thread, id) and not (old transcript).can_read(name, thread, id) {
      thread == author.thread_id
        and (old transcript).is_next(thread, id)
        and (name == author.name or draft.to.may_mean(author.thread, name))
        and (every number in draft.answers { (old transcript).shares(author, number, name) })
        and every quotation in draft.quotes {
          (old transcript).shares(author, quotation.message, name)
        }
    }
  }

  // To everyone who can't read the new message, it's as if nothing had happened.
  claim every viewer: Viewer, id: MessageId {
    if (old transcript).is_next(author.thread_id, id)
        and (viewer.thread_id != author.thread_id
          or not transcript.can_read(viewer.name, author.thread_id, id)) {
      transcript.looks_like(old transcript, viewer)
    }
  }

  answered = draft.answers.map(number => transcript.named(author, number))
  quoted = draft.quotes.map(quotation => transcript.named(author, quotation.message))
  message = Message {
    author: author.name,
    audience: safe_audience(author, draft.to, answered + quoted),
    text: draft.text,
    sent_at: now,
    answers: Set.of(answered.map(source => source.id)).keys(),
    quotes: List.filled_by(quoted.size, i => quote_from(quoted[i], draft.quotes[i].words)),
  }

  transcript.append(author.thread_id, message)
  transcript.count(author)
}

// An author is always in their own audience. One that's too wide is refused and not narrowed, so
// that nobody thinks they've told someone who wasn't told.
fn safe_audience(author: Viewer, to: Audience, sources: [Seen]) -> List<Text> {
  claim if succeeds {
    every name in result { name == author.name or to.may_mean(author.thread, name) }
  }

  claim if succeeds {
    every name in result {
      every source in sources { source.readers.has(name) }
    }
  }

  named = to.names_in(author.thread, sources)
  audience = author.thread.names().filter(name => name == author.name or named.has(name))
  safe = audiences.widest(author.thread, sources)
  if not audience.all(name => safe.has(name)) {
    fail error.conflict(
      "Someone in that audience can't read a message that you answer or quote.",
      code: "audience_too_wide",
    )
  }

  audience
}

fn quote_from(source: Seen, words: Words?) -> Quote {
  text = source.message.text
  excerpt = words else return Quote { source: source.id, start: 0, end: text.size }
  start = text.find_bytes(excerpt)
    else fail error.bad_request("Those words aren't in message {source.number}.", code: "misquoted")
  Quote { source: source.id, start, end: start + excerpt.size }
}
