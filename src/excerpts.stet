// Quoted words that go with a disclosed message, while their source stays private.
import ./transcript { Quote }

// One entry in a requester's list. It has several sources if its author wrote the same words in
// several messages that the requester couldn't read, and so couldn't tell apart.
pub data Excerpt { author: Text, new_readers: List<Text>, sources: List<Source> }

// `is_for` says which of the excerpt's new readers would get the words from this source. No quota
// can count sources without giving them away, so one is kept small, with no names and no words.
pub data Source { quote: Quote, is_for: List<Bool> }

// The new readers who would get the words from any of these sources.
pub fn Excerpt.readers_of(self, sources: [Source]) -> List<Text> {
  List
    .filled_by(@new_readers.size, i => i)
    .filter(i => sources.any(source => source.is_for[i]))
    .map(i => @new_readers[i])
}
