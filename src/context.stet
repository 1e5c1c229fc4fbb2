// The few words on either side of a quotation, which let a reader see whether it's fair.

const words_shown = 8

const spaces = ascii_set(" \t\n\r")

// What's shown of the text in front of a quotation.
pub fn last_words(text: Str) -> Str {
  var start = text.size, words = 0
  for at in reverse 0..text.size {
    if spaces.has(text[at]) or (at > 0 and not spaces.has(text[at - 1])) { continue }
    if words == words_shown { return text[start..] }
    start = at
    words += 1
  }

  text
}

// What's shown of the text behind a quotation.
pub fn first_words(text: Str) -> Str {
  var end = 0, words = 0
  for at in 0..text.size {
    if spaces.has(text[at]) or (at + 1 < text.size and not spaces.has(text[at + 1])) { continue }
    if words == words_shown { return text[..end] }
    end = at + 1
    words += 1
  }

  text
}
