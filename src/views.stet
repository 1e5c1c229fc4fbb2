// What a caller is sent. These have their own types, so that a field that's added to a stored row
// isn't sent by accident.
import error
import json { Json }
import ./audiences
import ./context
import ./disclosure_plan
import ./disclosure_record { Consent, Disclosure, Status }
import ./excerpts { Excerpt, Mention, Source }
import ./listed_messages { Item, Proposal }
import ./state { State }
import ./threads { Viewer, viewer_for }
import ./transcript { MessageId, Quote, Quoted, Seen, Transcript }

pub type PageSize = Int where 1 <= it <= 100

// ## Threads

pub data ParticipantView { name: Text, company: Text, added_by: Text? }
pub ParticipantView is Json { writes_null = true }

pub data ThreadView {
  id: Text,
  title: Text,
  opened_at: Moment,
  participants: List<ParticipantView>,
  message_count: Int,
  last_activity: Moment?,
  awaiting_your_consent: Int,
}

pub ThreadView is Json { writes_null = true }

pub fn thread(state: State, viewer: Viewer) -> ThreadView {
  message_count = state.transcript.count(viewer)
  ThreadView {
    id: viewer.thread_id,
    title: viewer.thread.title,
    opened_at: viewer.thread.opened_at,
    participants: viewer.thread.participants.map(person => ParticipantView {
      name: person.name,
      company: person.company,
      added_by: person.added_by,
    }),
    message_count,
    last_activity: state.transcript.arrived_at(viewer, message_count),
    awaiting_your_consent: state.disclosures.awaiting(viewer),
  }
}

pub data ThreadPage { threads: List<ThreadView>, next: Text? }
pub ThreadPage is Json { writes_null = true }

// The account's threads, with the one that was opened last first.
pub fn thread_page(state: State, account: Str, cursor: Str, limit: PageSize) -> ThreadPage {
  rows = state.threads.all_by(it => it.participant).under(account).reversed()

  // The walk is kept apart from the summaries, so that it plainly reads nothing but the threads.
  page = rows.page(cursor, limit, (id, row) => (Text(id), row))
  summaries = page.items.map(((id, row)) => {
    thread(
      state,
      viewer_for(account, id, row) else panic("a thread is indexed by its participants"),
    )
  })

  ThreadPage { threads: summaries, next: page.next }
}

// ## Messages

// `before` and `after` are what stands next to the words in their source. If the viewer can't read
// that, both are empty, and `number` is null.
pub data QuoteView { number: Int?, author: Text, words: Text, before: Text, after: Text }
pub QuoteView is Json { writes_null = true }

// `to` is the original audience, and `readers` adds those that it's been disclosed to. If the
// viewer is one of those, `disclosed_at` says when.
pub data MessageView {
  number: Int,
  author: Text,
  to: List<Text>,
  readers: List<Text>,
  text: Text,
  sent_at: Moment,
  disclosed_at: Moment?,
  answers: List<Int>,
  quotes: List<QuoteView>,
}

pub MessageView is Json

// Whether this is the viewer's message of that number, and has no link to a message that they
// can't read, and nothing of one but the words that it quotes and their author.
spec fn MessageView.shows(self, transcript: Transcript, viewer: Viewer, number: Int) -> Bool {
  transcript.numbered(viewer, number) is some(seen) and @is_view_of(transcript, viewer, seen)
}

spec fn MessageView.is_view_of(self, transcript: Transcript, viewer: Viewer, seen: Seen) -> Bool {
  sent = seen.message
  (@number, @author, @text, @sent_at) == (seen.number, sent.author, sent.text, sent.sent_at)
    and @to == sent.audience
    and (every name: Text { @readers.has(name) == seen.readers.has(name) })
    and (every number: Int {
      @answers.has(number)
        == any id in sent.answers { transcript.find(viewer, id)?.number == number }
    })
    and @quotes.size == sent.quotes.size
    and every i, quote in sent.quotes {
      transcript.shows_as(viewer, quote, Quoted {
        number: @quotes[i].number,
        author: @quotes[i].author,
        words: @quotes[i].words,
      }) and @quotes[i].has_context(transcript, viewer, quote)
    }
}

// Whether `before` and `after` are the source's own words from right next to the quoted ones, or
// else empty, because the viewer can't read it.
spec fn QuoteView.has_context(self, transcript: Transcript, viewer: Viewer, quote: Quote) -> Bool {
  source = transcript.find(viewer, quote.source) else return @before == "" and @after == ""
  text = source.message.text.bytes
  quote.start <= quote.end <= text.size
    and context.is_last_words(@before.bytes, text[..quote.start])
    and context.is_first_words(@after.bytes, text[quote.end..])
}

pub fn message(transcript: Transcript, viewer: Viewer, number: Int) -> MessageView {
  claim succeeds == (transcript.numbered(viewer, number) is not none)
  claim if succeeds { result.shows(transcript, viewer, number) }

  message_view(transcript, viewer, error.found(transcript.numbered(viewer, number)))
}

fn message_view(transcript: Transcript, viewer: Viewer, seen: Seen) -> MessageView {
  claim result.is_view_of(transcript, viewer, seen)

  Seen { number, message: sent, readers, .. } = seen

  // A disclosed message may answer one that stayed private, and then it seems not to.
  answered = sent.answers.map(id => transcript.find(viewer, id))
  MessageView {
    number,
    author: sent.author,
    to: sent.audience,
    readers: readers.keys(),
    text: sent.text,
    sent_at: sent.sent_at,
    disclosed_at: if sent.audience.has(viewer.name) {
      none
    } else {
      transcript.arrived_at(viewer, number)
    },
    answers: answered.filter_map(source => source?.number),
    quotes: sent.quotes.map(quote => quote_view(transcript, viewer, quote, seen.id)),
  }
}

fn quote_view(
  transcript: Transcript,
  viewer: Viewer,
  quote: Quote,
  quoted_in: MessageId,
) -> QuoteView {
  claim result.has_context(transcript, viewer, quote)

  // Read in a row, the three texts are a passage of the source, so none puts words in its author's
  // mouth. And nobody who can't read the source gets more of it than was quoted.
  claim transcript.sent(viewer.thread_id, quote.source) is some(source)
    and quote.start >= result.before.size
    and quote.end + result.after.size <= source.text.size
    and result.before.bytes + result.words.bytes + result.after.bytes
      == source.text.bytes[quote.start - result.before.size..quote.end + result.after.size]
  claim transcript.can_read(viewer.name, viewer.thread_id, quote.source)
    or (result.before == "" and result.after == "")

  Quoted { number, author, words } = transcript.quoted(viewer, quote, quoted_in)

  // An excerpt's author agreed to show the quoted words, and none of those around them.
  source = transcript.find(viewer, quote.source)
    else return QuoteView { number, author, words, before: "", after: "" }

  QuoteView {
    number,
    author,
    words,
    before: context.last_words(source.message.text[..quote.start]),
    after: context.first_words(source.message.text[quote.end..]),
  }
}

// `count` is how many there are on all the pages together.
pub data MessagePage { messages: List<MessageView>, count: Int }
pub MessagePage is Json

pub fn message_page(
  transcript: Transcript,
  viewer: Viewer,
  after: Size,
  limit: PageSize,
) -> MessagePage {
  claim result.count == transcript.count(viewer)
  claim result.messages.size == max(0, min(limit, result.count - after))
  claim every i, shown in result.messages { shown.shows(transcript, viewer, after + i + 1) }

  count = transcript.count(viewer)
  numbers = List.filled_by((count - after).clamp(0, limit), i => after + i + 1)
  found = numbers.map(
    number => transcript.numbered(viewer, number) else panic("a reader's numbers have no gaps")
  )
  MessagePage { messages: found.map(seen => message_view(transcript, viewer, seen)), count }
}

pub data ReplyAudience { people: List<Text> }
pub ReplyAudience is Json

pub fn reply_audience(transcript: Transcript, viewer: Viewer, numbers: [Int]) -> ReplyAudience {
  claim if succeeds {
    every name: Text {
      result.people.has(name)
        == ((any person in viewer.thread.participants { person.name == name })
          and every number in numbers { transcript.shares(viewer, number, name) })
    }
  }

  sources = transcript.named(viewer, numbers)
  ReplyAudience { people: audiences.widest(viewer.thread, sources) }
}

// ## Disclosures

pub data ItemView { number: Int, author: Text, text: Text, new_readers: List<Text> }

// Whether that's each of the items, with its message's own words, and nothing else.
spec fn shows_items(
  shown: [ItemView],
  transcript: Transcript,
  viewer: Viewer,
  items: [Item],
) -> Bool {
  shown.size == items.size and every i, item in items {
    transcript.find(viewer, item.message) is some(seen)
      and (shown[i].number, shown[i].text) == (seen.number, seen.message.text)
      and (shown[i].author, shown[i].new_readers) == (item.author, item.new_readers)
  }
}

fn item_views(transcript: Transcript, viewer: Viewer, items: [Item]) -> List<ItemView> {
  claim shows_items(result, transcript, viewer, items)

  items.map(item => {
    seen = transcript.known(viewer, item.message)
    ItemView {
      number: seen.number,
      author: item.author,
      text: seen.message.text,
      new_readers: item.new_readers,
    }
  })
}

// `number` is null if the viewer can't read the source.
pub data ExcerptView { number: Int?, author: Text, words: Text, new_readers: List<Text> }
pub ExcerptView is Json { writes_null = true }

spec fn ExcerptView.quoted(self) -> Quoted {
  Quoted { number: @number, author: @author, words: @words }
}

// Whether that's each listed quotation with its own words and readers, and nothing else, merged and
// sorted by what the viewer sees.
spec fn shows_excerpts(
  shown: [ExcerptView],
  transcript: Transcript,
  viewer: Viewer,
  listed: [Excerpt],
) -> Bool {
  (every excerpt in listed {
    every source in excerpt.sources {
      any view in shown { transcript.shows_as(viewer, source.quote, view.quoted()) }
    }
  })
    and (every view in shown {
      (any excerpt in listed {
        any source in excerpt.sources { transcript.shows_as(viewer, source.quote, view.quoted()) }
      })
        and every name: Text {
          view.new_readers.has(name)
            == (viewer.thread.includes(name) and any excerpt in listed {
              any source in excerpt.sources {
                transcript.shows_as(viewer, source.quote, view.quoted())
                  and excerpt.gives(source, name)
              }
            })
        }
    })
    and every j in 0..shown.size {
      every i in 0..j { excerpts.precedes(shown[i].quoted(), shown[j].quoted()) }
    }
}

// An author reads an excerpt in its source, and a requester in one of `items`. Either may know more
// of the sources than the requester did at first, so the entries are worked out afresh.
fn excerpt_views(
  transcript: Transcript,
  viewer: Viewer,
  items: [Item],
  listed: [Excerpt],
) -> List<ExcerptView> {
  claim shows_excerpts(result, transcript, viewer, listed)

  mentions = saved_mentions(transcript, viewer, items, listed)
  names = viewer.thread.names()
  prove every name: Text { names.has(name) == viewer.thread.includes(name) }
  groups = excerpts.group_alike(mentions)
  shown = groups.map(((quoted, alike)) => ExcerptView {
    number: quoted.number,
    author: quoted.author,
    words: quoted.words,
    new_readers: excerpts.reached_by(alike, names),
  })

  prove every i, (quoted, _) in groups {
    shown[i].quoted() == quoted and every name: Text {
      shown[i].new_readers.has(name)
        == (names.has(name) and excerpts.is_new_reader(name, quoted, mentions))
    }
  }

  prove every mention in mentions {
    any view in shown { view.quoted() == mention.quoted }
  }

  shown
}

// Turns saved excerpts back into mentions, with one for each source of each.
pub fn saved_mentions(
  transcript: Transcript,
  viewer: Viewer,
  items: [Item],
  listed: [Excerpt],
) -> List<Mention> {
  claim every excerpt in listed {
    every source in excerpt.sources {
      any mention in result { is_mention_of(mention, transcript, viewer, excerpt, source) }
    }
  }

  claim every mention in result {
    any excerpt in listed {
      any source in excerpt.sources { is_mention_of(mention, transcript, viewer, excerpt, source) }
    }
  }

  messages = items.map(item => transcript.known(viewer, item.message))
  each = listed.map(excerpt => excerpt.sources.map(source => {
    quoted_in = messages.first_where(seen => seen.message.quotes.has(source.quote))?.id
    Mention {
      quote: source.quote,
      quoted: transcript.quoted(viewer, source.quote, quoted_in),
      new_readers: excerpt.readers_of([source]),
    }
  }))

  each.flat_map(it => it)
}

spec fn is_mention_of(
  mention: Mention,
  transcript: Transcript,
  viewer: Viewer,
  excerpt: Excerpt,
  source: Source,
) -> Bool {
  transcript.shows_as(viewer, source.quote, mention.quoted)
    and every name: Text { mention.new_readers.has(name) == excerpt.gives(source, name) }
}

pub data Preview { messages: List<ItemView>, excerpts: List<ExcerptView> }
pub Preview is Json

pub fn preview(transcript: Transcript, viewer: Viewer, proposal: Proposal) -> Preview {
  claim if disclosure_plan.plan(transcript, viewer, proposal) returns plan {
    succeeds
      and shows_items(result.messages, transcript, viewer, plan.items)
      and shows_excerpts(result.excerpts, transcript, viewer, plan.excerpts)
  }

  plan = disclosure_plan.plan(transcript, viewer, proposal)
  Preview {
    messages: item_views(transcript, viewer, plan.items),
    excerpts: excerpt_views(transcript, viewer, plan.items, plan.excerpts),
  }
}

// A summary leaves out `messages` and `excerpts`.
pub data DisclosureView {
  id: Text,
  requested_by: Text,
  requested_at: Moment,
  status: Status,
  consents: Map<Text, Consent>,
  messages: List<ItemView>? = none,
  excerpts: List<ExcerptView>? = none,
}

pub DisclosureView is Json

fn summary(id: Str, known: Disclosure) -> DisclosureView {
  DisclosureView {
    id,
    requested_by: known.requested_by,
    requested_at: known.requested_at,
    status: known.status,
    consents: known.consents,
  }
}

pub fn disclosure(state: State, viewer: Viewer, id: Str) -> DisclosureView {
  claim succeeds == (state.disclosures.find(viewer, id) is not none)

  // What an author is shown is what they'd be approving.
  claim if succeeds and state.disclosures.find(viewer, id) is some(known) {
    result.messages is some(shown)
      and shows_items(shown, state.transcript, viewer, known.items)
      and result.excerpts is some(quoted)
      and shows_excerpts(quoted, state.transcript, viewer, known.excerpts)
      and (result.requested_by, result.status) == (known.requested_by, known.status)
      and identical(result.consents, known.consents)
  }

  known = error.found(state.disclosures.find(viewer, id))
  DisclosureView {
    ..summary(id, known),
    messages: item_views(state.transcript, viewer, known.items),
    excerpts: excerpt_views(state.transcript, viewer, known.items, known.excerpts),
  }
}

pub data DisclosurePage { disclosures: List<DisclosureView>, next: Text? }
pub DisclosurePage is Json { writes_null = true }

pub fn disclosure_page(
  state: State,
  viewer: Viewer,
  cursor: Str,
  limit: PageSize,
) -> DisclosurePage {
  claim every shown in result.disclosures {
    any known: Disclosure {
      state.disclosures.has_part(viewer.name, shown.id, known)
        and identical(shown, summary(shown.id, known))
    }
  }

  page = state.disclosures.page(viewer, cursor, limit, summary)
  DisclosurePage { disclosures: page.items, next: page.next }
}
