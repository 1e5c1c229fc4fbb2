// When an author declines a request, that takes back their approval of any other that asks again
// for all of it. The whole rule is here. `Disclosures.answer` applies it to the thread's rows.
import ./disclosure_record { Disclosure }
import ./excerpts { Excerpt }
import ./listed_messages { Item }
import ./threads { Viewer }
import ./transcript { Transcript }

// ## The rule, which shares nothing with the code

// Whether the author's approval of `other` is taken back when they decline a request in its thread.
pub spec fn is_overruled(
  other: Disclosure,
  declined: Disclosure,
  transcript: Transcript,
  author: Viewer,
) -> Bool {
  other.status is :open
    and other.requested_by == declined.requested_by
    and other.consents.get(author.name) == :approved
    and repeats(other, declined, transcript, author)
}

// Whether `other` lists everything of the author's that `declined` does, each for at least the same
// new readers. Excerpts go by their words alone. The requester sees what's taken back, and mustn't
// learn from it which of them share a source.
pub spec fn repeats(
  other: Disclosure,
  declined: Disclosure,
  transcript: Transcript,
  author: Viewer,
) -> Bool {
  (every item in declined.items {
    item.author != author.name or every name in item.new_readers {
      any same in other.items {
        (same.author, same.message) == (item.author, item.message) and same.new_readers.has(name)
      }
    }
  })
    and every excerpt in declined.excerpts {
      excerpt.author != author.name or every name in excerpt.new_readers {
        any same in other.excerpts {
          same.author == author.name
            and same.new_readers.has(name)
            and words_of(same, transcript, author) == words_of(excerpt, transcript, author)
        }
      }
    }
}

spec fn words_of(excerpt: Excerpt, transcript: Transcript, author: Viewer) -> [u8]? {
  transcript.words_of(author.thread_id, (try excerpt.sources.first()).quote)
}

// ## The code

// An author's own part of a request that they declined, ready to compare with many others.
//
// Those may list 500,000 excerpts of 10,000 bytes each, and other writers wait meanwhile. So
// `wordings` numbers the different texts that were declined. Each excerpt's words are looked up
// there once, without being copied, and from then on only the numbers are compared.
pub type Decline {
  author: Viewer,
  requester: Text,
  items: List<Item>,
  wordings: Map<Text, Int>,
  excerpts: List<NumberedExcerpt>,
}

// `wording` is none if those words weren't declined.
data NumberedExcerpt { wording: Int?, new_readers: List<Text> }

pub fn Decline.new(transcript: Transcript, author: Viewer, declined: Disclosure) -> Decline {
  claim result.is_of(declined, transcript, author)

  var wordings = Map<Text, Int>()
  for at, excerpt in declined.excerpts {
    invariant numbers_each(wordings, declined.excerpts[..at], transcript, author)

    if excerpt.author != author.name { continue }
    wordings[transcript.read_own(author, excerpt.quote(), words => Text(words))] = at
  }

  Decline {
    author,
    requester: declined.requested_by,
    items: declined.items.filter(item => item.author == author.name),
    wordings,
    excerpts: numbered(declined.excerpts, wordings, transcript, author),
  }
}

pub fn Decline.overrules(self, transcript: Transcript, other: Disclosure) -> Bool {
  claim every declined: Disclosure, author: Viewer {
    if @is_of(declined, transcript, author) {
      result == is_overruled(other, declined, transcript, author)
    }
  }

  other.status is :open
    and other.requested_by == @requester
    and other.consents.get(@author.name) == :approved
    and @has_messages_in(other)
    and @has_excerpts_in(transcript, other)
}

fn Decline.has_messages_in(self, other: Disclosure) -> Bool {
  @items.all(item => item.new_readers.all(name => other.items.any(same => {
    same.message == item.message and same.author == item.author and same.new_readers.has(name)
  })))
}

fn Decline.has_excerpts_in(self, transcript: Transcript, other: Disclosure) -> Bool {
  listed = numbered(other.excerpts, @wordings, transcript, @author)
  @excerpts.all(excerpt => excerpt.new_readers.all(name => {
    listed.any(same => same.wording == excerpt.wording and same.new_readers.has(name))
  }))
}

// The author's own excerpts in a list, each with the number of its words.
fn numbered(
  listed: [Excerpt],
  wordings: Map<Text, Int>,
  transcript: Transcript,
  author: Viewer,
) -> List<NumberedExcerpt> {
  claim are_numbered(result, listed, wordings, transcript, author)

  listed.filter(excerpt => excerpt.author == author.name).map(excerpt => NumberedExcerpt {
    wording: transcript.read_own<Int?>(author, excerpt.quote(), words => wordings.get(words)),
    new_readers: excerpt.new_readers,
  })
}

// ## Why comparing the numbers compares the words

// Whether it was made when that author declined that request.
pub spec fn Decline.is_of(
  self,
  declined: Disclosure,
  transcript: Transcript,
  author: Viewer,
) -> Bool {
  identical(@author, author)
    and @requester == declined.requested_by
    and (every item: Item {
      @items.has(item) == (declined.items.has(item) and item.author == author.name)
    })
    and numbers_each(@wordings, declined.excerpts, transcript, author)
    and are_numbered(@excerpts, declined.excerpts, @wordings, transcript, author)
}

// Whether each of the author's excerpts has a number for its words. That's the position of an
// excerpt with those words, so no two texts share one.
spec fn numbers_each(
  wordings: Map<Text, Int>,
  listed: [Excerpt],
  transcript: Transcript,
  author: Viewer,
) -> Bool {
  (every words, at in wordings {
    0 <= at < listed.size and words_of(listed[at], transcript, author) == words.bytes
  })
    and every excerpt in listed {
      excerpt.author != author.name
        or any words, _ in wordings { words_of(excerpt, transcript, author) == words.bytes }
    }
}

// Whether those stand for each of the author's excerpts in the list, and for nothing else.
spec fn are_numbered(
  own: [NumberedExcerpt],
  listed: [Excerpt],
  wordings: Map<Text, Int>,
  transcript: Transcript,
  author: Viewer,
) -> Bool {
  (every excerpt in listed {
    excerpt.author != author.name
      or any it in own { it.stands_for(excerpt, wordings, transcript, author) }
  })
    and every it in own {
      any excerpt in listed { it.stands_for(excerpt, wordings, transcript, author) }
    }
}

spec fn NumberedExcerpt.stands_for(
  self,
  excerpt: Excerpt,
  wordings: Map<Text, Int>,
  transcript: Transcript,
  author: Viewer,
) -> Bool {
  excerpt.author == author.name and @new_readers == excerpt.new_readers and any words: Text {
    words_of(excerpt, transcript, author) == words.bytes and @wording == wordings.get(words)
  }
}
