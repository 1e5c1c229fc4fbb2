// Whether a request asks again for all that an author has refused.
import ./disclosure_record { Disclosure }
import ./excerpts { Excerpt }
import ./threads { Viewer }
import ./transcript { MessageId, Quote, Transcript }

// Whether `asked` lists everything of the author's that `refused` does, each for at least the same
// new readers. Excerpts go by their words alone. The requester sees what a refusal takes back, and
// mustn't learn from it which of them share a source.
pub spec fn repeats(
  asked: Disclosure,
  refused: Disclosure,
  transcript: Transcript,
  author: Viewer,
) -> Bool {
  (every item in refused.items {
    item.author != author.name or every name in item.new_readers {
      any same in asked.items {
        (same.author, same.message) == (item.author, item.message) and same.new_readers.has(name)
      }
    }
  })
    and every excerpt in refused.excerpts {
      excerpt.author != author.name or every name in excerpt.new_readers {
        any same in asked.excerpts {
          same.author == author.name
            and same.new_readers.has(name)
            and words_of(same, transcript, author) == words_of(excerpt, transcript, author)
        }
      }
    }
}

spec fn words_of(excerpt: Excerpt, transcript: Transcript, author: Viewer) -> [u8]? {
  transcript.words_of(author.thread_id, (try excerpt.sources.first()).quote)
}

// An excerpt is named by a refused quotation that has the same words, or by none if there's none.
type Thing = message(MessageId) | excerpt(Quote?)

data Part { thing: Thing, new_readers: List<Text> }

// An author's part of a disclosure that they declined, ready to compare with many others.
pub type Refusal { author: Viewer, by_words: Map<Text, Quote>, parts: List<Part> }

pub fn Refusal.new(transcript: Transcript, author: Viewer, refused: Disclosure) -> Refusal {
  claim result.is_of(refused, transcript, author)

  var by_words = Map<Text, Quote>()
  for done, excerpt in refused.excerpts {
    invariant has_words_of(by_words, refused.excerpts[..done], transcript, author)

    if excerpt.author != author.name { continue }
    words = transcript.read_own(author, excerpt.quote(), it => Text(it))
    by_words[words] = excerpt.quote()
  }

  Refusal { author, by_words, parts: parts_of(refused, transcript, author, by_words) }
}

// Whether it's that author's refusal of that disclosure.
pub spec fn Refusal.is_of(
  self,
  refused: Disclosure,
  transcript: Transcript,
  author: Viewer,
) -> Bool {
  identical(@author, author)
    and has_words_of(@by_words, refused.excerpts, transcript, author)
    and are_parts(@parts, refused, transcript, author, @by_words)
}

pub fn Refusal.is_repeated_by(self, transcript: Transcript, asked: Disclosure) -> Bool {
  claim every refused: Disclosure, author: Viewer {
    if @is_of(refused, transcript, author) { result == repeats(asked, refused, transcript, author) }
  }

  listed = parts_of(asked, transcript, @author, @by_words)
  @parts.all(refused => refused.new_readers.all(name => {
    listed.any(part => part.thing == refused.thing and part.new_readers.has(name))
  }))
}

// Whether each quotation is under its own words, and the author's excerpts all have one.
spec fn has_words_of(
  by_words: Map<Text, Quote>,
  listed: [Excerpt],
  transcript: Transcript,
  author: Viewer,
) -> Bool {
  (every words, quote in by_words { transcript.words_of(author.thread_id, quote) == words.bytes })
    and every excerpt in listed {
      excerpt.author != author.name
        or any words, _ in by_words { words_of(excerpt, transcript, author) == words.bytes }
    }
}

// Whether `found` is what `by_words` has under those words.
spec fn is_found(found: Quote?, words: [u8]?, by_words: Map<Text, Quote>) -> Bool {
  any text: Text { words == text.bytes and found == by_words.get(text) }
}

// Whether there's a part for each of the author's messages and excerpts, and for nothing else.
spec fn are_parts(
  parts: [Part],
  disclosure: Disclosure,
  transcript: Transcript,
  author: Viewer,
  by_words: Map<Text, Quote>,
) -> Bool {
  (every item in disclosure.items {
    item.author != author.name or any part in parts {
      part.thing == :message(item.message) and part.new_readers == item.new_readers
    }
  })
    and (every excerpt in disclosure.excerpts {
      excerpt.author != author.name or any part in parts {
        part.thing is :excerpt(found)
          and is_found(found, words_of(excerpt, transcript, author), by_words)
          and part.new_readers == excerpt.new_readers
      }
    })
    and every part in parts {
      match part.thing {
        :message(id) => any item in disclosure.items {
          item.author == author.name and item.message == id and part.new_readers == item.new_readers
        }
        :excerpt(found) => any excerpt in disclosure.excerpts {
          excerpt.author == author.name
            and is_found(found, words_of(excerpt, transcript, author), by_words)
            and part.new_readers == excerpt.new_readers
        }
      }
    }
}

fn parts_of(
  disclosure: Disclosure,
  transcript: Transcript,
  author: Viewer,
  by_words: Map<Text, Quote>,
) -> List<Part> {
  claim are_parts(result, disclosure, transcript, author, by_words)

  messages = disclosure.items
    .filter(item => item.author == author.name)
    .map(item => Part { thing: :message(item.message), new_readers: item.new_readers })
  messages
    + disclosure.excerpts.filter(excerpt => excerpt.author == author.name).map(excerpt => Part {
      thing: :excerpt(
        transcript.read_own<Quote?>(author, excerpt.quote(), words => by_words.get(words))
      ),
      new_readers: excerpt.new_readers,
    })
}
