// The few words on either side of a quotation, which let a reader see whether it's fair.

const words_shown = 8

const spaces = ascii_set(" \t\n\r")

// What's shown of the text in front of a quotation.
pub fn last_words(text: Str) -> Str {
  claim is_last_words(result.bytes, text.bytes)

  var start = text.size, words = 0
  for at in reverse 0..text.size {
    invariant words == starts_from(text.bytes, at) == starts_from(text.bytes, start) and words <= 8
    invariant words == 0 or starts_word(text.bytes, start)

    if spaces.has(text[at]) or (at > 0 and not spaces.has(text[at - 1])) { continue }
    if words == words_shown { return text[start..] }
    start = at
    words += 1
  }

  text
}

// What's shown of the text behind a quotation.
pub fn first_words(text: Str) -> Str {
  claim is_first_words(result.bytes, text.bytes)

  var end = 0, words = 0
  for at in 0..text.size {
    invariant words == ends_up_to(text.bytes, at) == ends_up_to(text.bytes, end) and words <= 8
    invariant words == 0 or ends_word(text.bytes, end)

    if spaces.has(text[at]) or (at + 1 < text.size and not spaces.has(text[at + 1])) { continue }
    if words == words_shown { return text[..end] }
    end = at + 1
    words += 1
  }

  text
}

// ## The rule, which shares nothing with the code

// Whether that's all of a text of up to eight words, or else its end, from the start of its eighth
// word from the end.
pub spec fn is_last_words(shown: [u8], text: [u8]) -> Bool {
  start = text.size - shown.size
  start >= 0
    and shown == text[start..]
    and if starts_from(text, 0) <= 8 {
      start == 0
    } else {
      starts_word(text, start) and starts_from(text, start) == 8
    }
}

// Whether that's all of a text of up to eight words, or else its start, up to the end of its eighth
// word.
pub spec fn is_first_words(shown: [u8], text: [u8]) -> Bool {
  end = shown.size
  end <= text.size
    and shown == text[..end]
    and if ends_up_to(text, text.size) <= 8 {
      end == text.size
    } else {
      ends_word(text, end) and ends_up_to(text, end) == 8
    }
}

spec fn is_in_word(text: [u8], at: Int) -> Bool {
  0 <= at < text.size and text[at] is not (' ' | '\t' | '\n' | '\r')
}

spec fn starts_word(text: [u8], at: Int) -> Bool {
  is_in_word(text, at) and not is_in_word(text, at - 1)
}

spec fn ends_word(text: [u8], at: Int) -> Bool {
  is_in_word(text, at - 1) and not is_in_word(text, at)
}

// How many words start at that place or after it.
spec fn starts_from(text: [u8], at: Int) -> Int {
  decreases text.size - at
  claim every later in at + 1..=text.size { starts_from(text, later) <= result }

  if at >= text.size { 0 } else { Int(starts_word(text, at)) + starts_from(text, at + 1) }
}

// How many words end at that place or before it.
spec fn ends_up_to(text: [u8], at: Int) -> Int {
  decreases at
  claim every earlier in 0..at { ends_up_to(text, earlier) <= result }

  if at <= 0 { 0 } else { ends_up_to(text, at - 1) + Int(ends_word(text, at)) }
}
