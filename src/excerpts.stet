// Quoted words that go with a disclosed message, while their source stays private.
import ./transcript { Quote, Quoted }

// One entry in a requester's list. It has several sources if its author wrote the same words in
// several messages that the requester couldn't read, and so couldn't tell apart.
pub data Excerpt { author: Text, new_readers: List<Text>, sources: List<Source> }

// `is_for` says which of the excerpt's new readers would get the words from this source. No quota
// can count sources without giving them away, so one is kept small, with no names and no words.
pub data Source { quote: Quote, is_for: List<Bool> }

// The new readers who would get the words from any of these sources.
pub fn Excerpt.readers_of(self, sources: [Source]) -> List<Text> {
  List
    .filled_by(@new_readers.size, i => i)
    .filter(i => sources.any(source => source.is_for[i]))
    .map(i => @new_readers[i])
}

// Some people who would be shown a quotation, and that quotation as a viewer sees it.
pub data Mention { quote: Quote, quoted: Quoted, new_readers: List<Text> }

fn is_for(mentions: [Mention], name: Str) -> Bool {
  mentions.any(mention => mention.new_readers.has(name))
}

// All the mentions that look the same to a viewer.
pub data Entry { quoted: Quoted, new_readers: List<Text>, mentions: List<Mention> }

// Merges and sorts the mentions by what the viewer sees of them, since a count or an order that
// went by their sources would give those away. New readers come in the order of `names`.
pub fn entries(mentions: [Mention], names: [Text]) -> List<Entry> {
  var merged = mentions.group_by(mention => mention.quoted).map((quoted, alike) => Entry {
    quoted,
    new_readers: names.filter(name => is_for(alike, name)),
    mentions: alike,
  })

  merged.sort_by(entry => place(entry.quoted))
  merged
}

fn place(quoted: Quoted) -> (Str, Str, Bool, Int) {
  (quoted.author, quoted.words, quoted.number is not none, quoted.number else 0)
}

// This keeps nothing of which messages quote a source, or of how many do, since its author may not
// know that.
pub fn Entry.to_excerpt(self) -> Excerpt {
  sources = @mentions
    .group_by(mention => mention.quote)
    .map((quote, same) => Source { quote, is_for: @new_readers.map(name => is_for(same, name)) })

  Excerpt {
    author: @quoted.author,
    new_readers: @new_readers,
    sources: sources.sorted_by(source => Int(source.quote.source)),
  }
}
