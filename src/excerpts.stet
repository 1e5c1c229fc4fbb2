// An excerpt is a quotation of part of a message. It goes with a disclosed message that quotes it,
// while its source stays private. On the way, it takes these shapes:
//
// - A `Quote` says where the words stand in their source. The message that quotes them saves that.
// - A `Quoted` is what one viewer sees of a Quote: its words, their author, and perhaps a number.
// - A `Mention` is a Quote, its Quoted, and some people who would newly read it. It's never saved.
// - An `Excerpt` is what a disclosure saves for all the mentions that look the same to its
//   requester. It has a `Source` for each different Quote among them.
//
// So a request finds its mentions (listed_excerpts.stet), and `gather` makes excerpts of them. To
// show those, views.stet turns them back into mentions for its own viewer, and groups them again.
import ./transcript { Quote, Quoted }

// One entry in a requester's list. It has several sources if its author wrote the same words in
// several messages that the requester couldn't read, and so couldn't tell apart.
pub data Excerpt { author: Text, new_readers: List<Text>, sources: List<Source> }

// `is_for` says which of the excerpt's new readers would get the words from this source. No quota
// can count sources without giving them away, so one is kept small, with no names and no words.
pub data Source { quote: Quote, is_for: List<Bool> }

// Where its words stand. Each of its sources has the same ones.
pub fn Excerpt.quote(self) -> Quote { @sources[0].quote }

pub spec fn Excerpt.gives(self, source: Source, name: Str) -> Bool {
  any i, reader in @new_readers { reader == name and source.is_for.get(i) == true }
}

pub spec fn Excerpt.shows(self, quote: Quote, name: Str) -> Bool {
  opaque
  any source in @sources { source.quote == quote and @gives(source, name) }
}

// Whether the list asks `author` to show that quotation to that person.
pub spec fn asks(excerpts: [Excerpt], author: Str, quote: Quote, name: Str) -> Bool {
  any excerpt in excerpts { excerpt.author == author and excerpt.shows(quote, name) }
}

// The new readers who would get the words from any of these sources.
pub fn Excerpt.readers_of(self, sources: [Source]) -> List<Text> {
  claim every name: Text {
    result.has(name) == any source in sources { @gives(source, name) }
  }

  List
    .filled_by(@new_readers.size, i => i)
    .filter(i => sources.any(source => source.is_for[i]))
    .map(i => @new_readers[i])
}

// Some people who would be shown a quotation, and that quotation as a viewer sees it.
pub data Mention { quote: Quote, quoted: Quoted, new_readers: List<Text> }

fn any_reaches(mentions: [Mention], name: Str) -> Bool {
  mentions.any(mention => mention.new_readers.has(name))
}

// The new readers of any of these mentions, in the order of `names`.
pub fn reached_by(mentions: [Mention], names: [Text]) -> List<Text> {
  claim every name: Text {
    result.has(name)
      == (names.has(name) and any mention in mentions { mention.new_readers.has(name) })
  }

  names.filter(name => any_reaches(mentions, name))
}

// By author, then words, then number, with none first. Two that look the same can't both be listed.
pub spec fn precedes(a: Quoted, b: Quoted) -> Bool {
  if a.author != b.author { return a.author < b.author }
  if a.words != b.words { return a.words < b.words }
  b.number is some(later) and (a.number is not some(earlier) or earlier < later)
}

// Whether a mention that looks like `quoted` has that new reader.
pub spec fn is_new_reader(name: Str, quoted: Quoted, mentions: [Mention]) -> Bool {
  any mention in mentions { mention.quoted == quoted and mention.new_readers.has(name) }
}

// Groups and sorts the mentions by what the viewer sees of them, since a count or an order that
// went by their sources would give those away. Each group is one entry in the viewer's list.
pub fn group_alike(mentions: [Mention]) -> List<(Quoted, List<Mention>)> {
  claim every mention in mentions {
    any (quoted, _) in result { quoted == mention.quoted }
  }

  claim every (quoted, alike) in result {
    not alike.is_empty() and every mention: Mention {
      alike.has(mention) == (mentions.has(mention) and mention.quoted == quoted)
    }
  }

  claim every (quoted, alike) in result {
    (any mention in mentions { mention.quoted == quoted }) and every name: Text {
      (any mention in alike { mention.new_readers.has(name) })
        == is_new_reader(name, quoted, mentions)
    }
  }

  claim every j in 0..result.size {
    every i in 0..j { precedes(result[i].0, result[j].0) }
  }

  var groups = mentions.group_by(mention => mention.quoted).into_list()
  groups.sort_by(group => place(group.0))
  groups
}

fn place(quoted: Quoted) -> (Str, Str, Bool, Int) {
  (quoted.author, quoted.words, quoted.number is not none, quoted.number else 0)
}

// The list to save, with an excerpt for each entry that the requester sees.
pub fn gather(mentions: [Mention], names: [Text]) -> List<Excerpt> {
  claim every author: Text, quote: Quote, name: Text {
    asks(result, author, quote, name)
      == (names.has(name) and mentioned(mentions, author, quote, name))
  }

  claim every seen: List<Quoted> {
    if every mention in mentions { seen.has(mention.quoted) } { result.size <= seen.size }
  }

  groups = group_alike(mentions)
  prove every seen: List<Quoted> {
    if every mention in mentions { seen.has(mention.quoted) } { groups.size <= seen.size }
  } by {
    pigeonhole(groups, group => group.0, seen)
  }

  listed =
    groups.map(((quoted, alike)) => to_excerpt(quoted.author, alike, reached_by(alike, names)))
  prove every author: Text, quote: Quote, name: Text {
    asks(listed, author, quote, name)
      == (names.has(name) and mentioned(mentions, author, quote, name))
  } by {
    if listed.find_where(it => it.author == author and it.shows(quote, name)) is some(at) {
      if groups[at].1.first_where(it => it.quote == quote and it.new_readers.has(name))
          is some(found) {
        prove mentions.has(found) and found.quoted == groups[at].0
      }
    }

    if mentions.first_where(
      it => it.quote == quote and it.quoted.author == author and it.new_readers.has(name)
    ) is some(found) {
      if groups.find_where(it => it.0 == found.quoted) is some(at) { prove groups[at].1.has(found) }
    }
  }

  listed
}

pub spec fn mentioned(mentions: [Mention], author: Str, quote: Quote, name: Str) -> Bool {
  any mention in mentions {
    mention.quote == quote and mention.quoted.author == author and mention.new_readers.has(name)
  }
}

// This keeps nothing of which messages quote a source, or of how many do, since its author may not
// know that.
fn to_excerpt(author: Str, alike: [Mention], new_readers: List<Text>) -> Excerpt {
  claim result.author == author and result.new_readers == new_readers
  claim every quote: Quote, name: Text {
    result.shows(quote, name)
      == (new_readers.has(name)
        and any mention in alike { mention.quote == quote and mention.new_readers.has(name) })
  }

  sources = alike.group_by(mention => mention.quote).map((quote, same) => {
    Source { quote, is_for: new_readers.map(name => any_reaches(same, name)) }
  })

  Excerpt { author, new_readers, sources: sources.sorted_by(source => Int(source.quote.source)) }
}
