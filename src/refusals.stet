// Whether a request asks again for all that an author has refused.
import ./disclosure_plan { Item }
import ./excerpts { Excerpt }
import ./threads { Viewer }
import ./transcript { MessageId, Quote, Transcript }

// Excerpts go by their words alone. The requester sees what a refusal takes back, and mustn't learn
// from it which of them share a source. So one is named by a refused quotation with the same words,
// if there is any.
type Thing = message(MessageId) | excerpt(Quote?)

data Part { thing: Thing, new_readers: List<Text> }

// An author's part of a disclosure that they declined.
pub type Refusal { author: Viewer, by_words: Map<Text, Quote>, parts: List<Part> }

pub fn Refusal.new(
  transcript: Transcript,
  author: Viewer,
  items: [Item],
  listed: [Excerpt],
) -> Refusal {
  quotes = listed.filter(excerpt => excerpt.author == author.name).map(excerpt => excerpt.quote())
  by_words =
    Map.of(quotes, quote => (transcript.read_own(author, quote, words => Text(words)), quote))
  Refusal { author, by_words, parts: parts_of(transcript, author, items, listed, by_words) }
}

// Whether these list everything that was refused, each for at least the same new readers.
pub fn Refusal.is_repeated_by(
  self,
  transcript: Transcript,
  items: [Item],
  listed: [Excerpt],
) -> Bool {
  asked = parts_of(transcript, @author, items, listed, @by_words)
  @parts.all(refused => refused.new_readers.all(name => {
    asked.any(part => part.thing == refused.thing and part.new_readers.has(name))
  }))
}

fn parts_of(
  transcript: Transcript,
  author: Viewer,
  items: [Item],
  listed: [Excerpt],
  by_words: Map<Text, Quote>,
) -> List<Part> {
  messages = items
    .filter(item => item.author == author.name)
    .map(item => Part { thing: :message(item.message), new_readers: item.new_readers })
  messages + listed.filter(excerpt => excerpt.author == author.name).map(excerpt => Part {
    thing: :excerpt(
      transcript.read_own<Quote?>(author, excerpt.quote(), words => by_words.get(words))
    ),
    new_readers: excerpt.new_readers,
  })
}
