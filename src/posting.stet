// Sending a message.
import error
import json { Json }
import ./audiences { Audience }
import ./threads { Viewer }
import ./transcript { Message, MessageId, Quote, Seen, Transcript, Words }

pub type Answers = List<Int> where it.size <= 20

// Without `words`, it quotes the whole message.
pub data Quotation { message: Int, words: Words? = none }
pub type Quotations = List<Quotation> where it.size <= 10

// Messages are named by the author's numbers for them.
pub data Draft { to: Audience, text: Words, answers: Answers = [], quotes: Quotations = [] }
pub Draft is Json

// Whether that person can read every message that the draft answers or quotes.
spec fn Draft.is_safe_for(self, transcript: Transcript, author: Viewer, name: Str) -> Bool {
  (every number in @answers { transcript.shares(author, number, name) })
    and every quotation in @quotes { transcript.shares(author, quotation.message, name) }
}

// Whether the draft is meant for that person.
pub spec fn Draft.is_for(self, transcript: Transcript, author: Viewer, name: Str) -> Bool {
  name == author.name
    or (@to.group().means(author.thread, name)
      and (@to is not :widest or @is_safe_for(transcript, author, name)))
}

// Whether the people, messages and words that the draft names are all there.
spec fn Draft.is_well_formed(self, transcript: Transcript, author: Viewer) -> Bool {
  @to.group().is_in(author.thread)
    and not (@to is :widest and @answers.is_empty() and @quotes.is_empty())
    and (every number in @answers { transcript.numbered(author, number) is not none })
    and every quotation in @quotes {
      transcript.numbered(author, quotation.message) is some(source)
        and (quotation.words is not some(words) or source.message.text.contains(words))
    }
}

spec fn Draft.may_be_sent(self, transcript: Transcript, author: Viewer) -> Bool {
  @is_well_formed(transcript, author) and every name: Text {
    if @is_for(transcript, author, name) { @is_safe_for(transcript, author, name) }
  }
}

// Whether a quote is of that message, and is the first place that has just those words, or else all
// of it.
spec fn is_quote_of(quote: Quote, source: Seen, words: Words?) -> Bool {
  quote.source == source.id
    and quote.start <= quote.end <= source.message.text.size
    and source.message.text.bytes[quote.start..quote.end] == (words else source.message.text).bytes
    and (words is not some(wanted) or source.message.text.find_bytes(wanted) == quote.start)
}

// Whether a message says what the draft does, and no more.
spec fn Draft.became(self, message: Message, transcript: Transcript, author: Viewer) -> Bool {
  message.author == author.name
    and message.text == @text
    and (every name: Text {
      message.audience.has(name) == @is_for(transcript, author, name)
    })
    and (every id: MessageId {
      message.answers.has(id)
        == any number in @answers { transcript.numbered(author, number)?.id == id }
    })
    and message.quotes.size == @quotes.size
    and every i, quotation in @quotes {
      transcript.numbered(author, quotation.message) is some(source)
        and is_quote_of(message.quotes[i], source, quotation.words)
    }
}

// Returns the author's number for the message.
pub fn post(edit transcript: Transcript, author: Viewer, draft: Draft, now: Moment) -> Int {
  claim succeeds == draft.may_be_sent(old transcript, author)
  claim if fails { identical(transcript, old transcript) }

  // It's saved as it was written, and everyone that it's meant for can read it.
  claim every id: MessageId {
    if succeeds and (old transcript).is_next(author.thread_id, id) {
      transcript.sent(author.thread_id, id) is some(message)
        and draft.became(message, old transcript, author)
        and message.sent_at == now
        and every name in message.audience { transcript.can_read(name, author.thread_id, id) }
    }
  }

  // No other message changes, and nobody loses one.
  claim every thread: Text, id: MessageId {
    if succeeds and thread == author.thread_id and (old transcript).is_next(thread, id) {
      (old transcript).sent(thread, id) is none
    } else {
      identical(transcript.sent(thread, id), (old transcript).sent(thread, id))
    }
  }

  claim every name: Text, thread: Text, id: MessageId {
    if (old transcript).can_read(name, thread, id) { transcript.can_read(name, thread, id) }
  }

  claim transcript.keeps_numbers(old transcript)
  claim if (old transcript).is_seamless() { transcript.is_seamless() }
  claim if succeeds and (old transcript).is_seamless() {
    transcript.numbered(author, result) is some(seen)
      and (old transcript).is_next(author.thread_id, seen.id)
  }

  // Nobody gains anything but the new message, and only if it's meant for them and they could
  // already read all that it answers or quotes.
  claim every name: Text, thread: Text, id: MessageId {
    if transcript.can_read(name, thread, id) and not (old transcript).can_read(name, thread, id) {
      thread == author.thread_id
        and (old transcript).is_next(thread, id)
        and draft.is_for(old transcript, author, name)
        and draft.is_safe_for(old transcript, author, name)
    }
  }

  // To everyone who can't read the new message, it's as if nothing had happened.
  claim every viewer: Viewer, id: MessageId {
    if (old transcript).is_next(author.thread_id, id)
        and (viewer.thread_id != author.thread_id
          or not transcript.can_read(viewer.name, author.thread_id, id)) {
      transcript.looks_like(old transcript, viewer)
    }
  }

  transcript.append(author.thread_id, compose(transcript, author, draft, now))
  transcript.count(author)
}

// Returns the message that `post` would save, or fails with its refusal.
pub fn compose(transcript: Transcript, author: Viewer, draft: Draft, now: Moment) -> Message {
  claim succeeds == draft.may_be_sent(transcript, author)
  claim if succeeds {
    draft.became(result, transcript, author) and result.sent_at == now
  }

  answered = transcript.named(author, draft.answers)
  quoted = transcript.named(author, draft.quotes.map(quotation => quotation.message))
  prove every name: Text {
    audiences.reads_all(name, answered + quoted) == draft.is_safe_for(transcript, author, name)
  }

  message_from(author, draft, answered, quoted, now)
}

// This isn't given the transcript, so it can't depend on a hidden message.
fn message_from(
  author: Viewer,
  draft: Draft,
  answered: [Seen],
  quoted: [Seen],
  now: Moment,
) -> Message {
  Message {
    author: author.name,
    audience: safe_audience(author, draft.to, answered + quoted),
    text: draft.text,
    sent_at: now,
    answers: Set.of(answered.map(source => source.id)).keys(),
    quotes: quotes_from(quoted, draft.quotes),
  }
}

spec fn is_addressed(name: Str, author: Viewer, to: Audience, sources: [Seen]) -> Bool {
  name == author.name
    or (to.group().means(author.thread, name)
      and (to is not :widest or audiences.reads_all(name, sources)))
}

// An author is always in their own audience. One that's too wide is refused and not narrowed, so
// that nobody thinks they've told someone who wasn't told.
fn safe_audience(author: Viewer, to: Audience, sources: [Seen]) -> List<Text> {
  claim succeeds
    == (to.group().is_in(author.thread)
      and not (to is :widest and sources.is_empty())
      and every name: Text {
        if is_addressed(name, author, to, sources) { audiences.reads_all(name, sources) }
      })

  claim if succeeds {
    every name: Text { result.has(name) == is_addressed(name, author, to, sources) }
  }

  named = to.names_in(author.thread, sources)
  audience = author.thread.names().filter(name => name == author.name or named.has(name))
  safe = audiences.widest(author.thread, sources)
  if not audience.all(name => safe.has(name)) {
    fail error.conflict(
      "Someone in that audience can't read a message that you answer or quote.",
      code: "audience_too_wide",
    )
  }

  audience
}

fn quotes_from(sources: [Seen], quotations: [Quotation]) -> List<Quote> {
  require sources.size == quotations.size
  claim succeeds == every i, source in sources {
    quotations[i].words is not some(words) or source.message.text.contains(words)
  }

  claim if succeeds {
    result.size == sources.size
      and every i, quote in result { is_quote_of(quote, sources[i], quotations[i].words) }
  }

  List.filled_by(sources.size, i => quote_from(sources[i], quotations[i].words))
}

fn quote_from(source: Seen, words: Words?) -> Quote {
  claim succeeds == (words is not some(wanted) or source.message.text.contains(wanted))
  claim if succeeds { is_quote_of(result, source, words) }

  text = source.message.text
  wanted = words else return Quote { source: source.id, start: 0, end: text.size }
  start = text.find_bytes(wanted)
    else fail error.bad_request("Those words aren't in message {source.number}.", code: "misquoted")
  Quote { source: source.id, start, end: start + wanted.size }
}
