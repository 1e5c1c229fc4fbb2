// Quoted words that go with a disclosed message, while their source stays private.
import ./transcript { Quote, Quoted }

// One entry in a requester's list. It has several sources if its author wrote the same words in
// several messages that the requester couldn't read, and so couldn't tell apart.
pub data Excerpt { author: Text, new_readers: List<Text>, sources: List<Source> }

// `is_for` says which of the excerpt's new readers would get the words from this source. No quota
// can count sources without giving them away, so one is kept small, with no names and no words.
pub data Source { quote: Quote, is_for: List<Bool> }

// Where its words stand. Each of its sources has the same ones.
pub fn Excerpt.quote(self) -> Quote { @sources[0].quote }

pub spec fn Excerpt.gives(self, source: Source, name: Str) -> Bool {
  any i, reader in @new_readers { reader == name and source.is_for.get(i) == true }
}

pub spec fn Excerpt.shows(self, quote: Quote, name: Str) -> Bool {
  opaque
  any source in @sources { source.quote == quote and @gives(source, name) }
}

// Whether the list asks `author` to show that quotation to that person.
pub spec fn asks(excerpts: [Excerpt], author: Str, quote: Quote, name: Str) -> Bool {
  any excerpt in excerpts { excerpt.author == author and excerpt.shows(quote, name) }
}

// The new readers who would get the words from any of these sources.
pub fn Excerpt.readers_of(self, sources: [Source]) -> List<Text> {
  claim every name: Text {
    result.has(name) == any source in sources { @gives(source, name) }
  }

  List
    .filled_by(@new_readers.size, i => i)
    .filter(i => sources.any(source => source.is_for[i]))
    .map(i => @new_readers[i])
}

// Some people who would be shown a quotation, and that quotation as a viewer sees it.
pub data Mention { quote: Quote, quoted: Quoted, new_readers: List<Text> }

fn any_reaches(mentions: [Mention], name: Str) -> Bool {
  mentions.any(mention => mention.new_readers.has(name))
}

// By author, then words, then number, with none first. Two that look the same can't both be listed.
pub spec fn precedes(a: Quoted, b: Quoted) -> Bool {
  if a.author != b.author { return a.author < b.author }
  if a.words != b.words { return a.words < b.words }
  b.number is some(later) and (a.number is not some(earlier) or earlier < later)
}

// Whether some mentions look like `quoted`, and `new_readers` are all of theirs that are in
// `names`.
pub spec fn merges(
  quoted: Quoted,
  new_readers: [Text],
  mentions: [Mention],
  names: [Text],
) -> Bool {
  (any mention in mentions { mention.quoted == quoted }) and every name: Text {
    new_readers.has(name)
      == (names.has(name)
        and any mention in mentions { mention.quoted == quoted and mention.new_readers.has(name) })
  }
}

// All the mentions that look the same to a viewer.
pub data Entry { quoted: Quoted, new_readers: List<Text>, mentions: List<Mention> }

// Merges and sorts the mentions by what the viewer sees of them, since a count or an order that
// went by their sources would give those away. New readers come in the order of `names`.
pub fn entries(mentions: [Mention], names: [Text]) -> List<Entry> {
  claim every mention in mentions {
    any entry in result { entry.quoted == mention.quoted }
  }

  claim every entry in result {
    not entry.mentions.is_empty()
      and (every mention: Mention {
        entry.mentions.has(mention) == (mentions.has(mention) and mention.quoted == entry.quoted)
      })
      and every name: Text {
        entry.new_readers.has(name)
          == (names.has(name) and any mention in entry.mentions { mention.new_readers.has(name) })
      }
  }

  claim every entry in result { merges(entry.quoted, entry.new_readers, mentions, names) }
  claim every j in 0..result.size {
    every i in 0..j { precedes(result[i].quoted, result[j].quoted) }
  }

  var merged = mentions.group_by(mention => mention.quoted).map((quoted, alike) => Entry {
    quoted,
    new_readers: names.filter(name => any_reaches(alike, name)),
    mentions: alike,
  })

  merged.sort_by(entry => place(entry.quoted))
  merged
}

fn place(quoted: Quoted) -> (Str, Str, Bool, Int) {
  (quoted.author, quoted.words, quoted.number is not none, quoted.number else 0)
}

// The list to save, with an excerpt for each entry that the requester sees.
pub fn gather(mentions: [Mention], names: [Text]) -> List<Excerpt> {
  claim every author: Text, quote: Quote, name: Text {
    asks(result, author, quote, name)
      == (names.has(name) and mentioned(mentions, author, quote, name))
  }

  claim every seen: List<Quoted> {
    if every mention in mentions { seen.has(mention.quoted) } { result.size <= seen.size }
  }

  merged = entries(mentions, names)
  prove every seen: List<Quoted> {
    if every mention in mentions { seen.has(mention.quoted) } { merged.size <= seen.size }
  } by {
    pigeonhole(merged, entry => entry.quoted, seen)
  }

  listed = merged.map(entry => entry.to_excerpt())
  prove every author: Text, quote: Quote, name: Text {
    asks(listed, author, quote, name)
      == (names.has(name) and mentioned(mentions, author, quote, name))
  } by {
    if listed.find_where(it => it.author == author and it.shows(quote, name)) is some(at) {
      if merged[at].mentions.first_where(it => it.quote == quote and it.new_readers.has(name))
          is some(found) {
        prove mentions.has(found) and found.quoted == merged[at].quoted
      }
    }

    if mentions.first_where(
      it => it.quote == quote and it.quoted.author == author and it.new_readers.has(name)
    ) is some(found) {
      if merged.find_where(it => it.quoted == found.quoted) is some(at) {
        prove merged[at].mentions.has(found)
      }
    }
  }

  listed
}

pub spec fn mentioned(mentions: [Mention], author: Str, quote: Quote, name: Str) -> Bool {
  any mention in mentions {
    mention.quote == quote and mention.quoted.author == author and mention.new_readers.has(name)
  }
}

// This keeps nothing of which messages quote a source, or of how many do, since its author may not
// know that.
fn Entry.to_excerpt(self) -> Excerpt {
  claim result.author == @quoted.author and result.new_readers == @new_readers
  claim every quote: Quote, name: Text {
    result.shows(quote, name)
      == (@new_readers.has(name)
        and any mention in @mentions { mention.quote == quote and mention.new_readers.has(name) })
  }

  sources = @mentions.group_by(mention => mention.quote).map((quote, same) => Source {
    quote,
    is_for: @new_readers.map(name => any_reaches(same, name)),
  })

  Excerpt {
    author: @quoted.author,
    new_readers: @new_readers,
    sources: sources.sorted_by(source => Int(source.quote.source)),
  }
}
