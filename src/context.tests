test "eight words or fewer are shown whole, with the spaces around them" {
  text = each("", " \r\n", "a", "  Price:\t€1", " a b c d e f g h ")
  expect last_words(text) == text and first_words(text) == text
}

test "a longer text is cut at the far edge of its eighth word" {
  expect last_words(" a  é c d e f g € i ") == "é c d e f g € i "
  expect first_words(" a  é c d e f g € i ") == " a  é c d e f g €"
}

test "only a space, a tab, a line feed or a carriage return ends a word" {
  for code in 0..=0x3000 {
    char = Char.of(u32(code)) else continue
    text = "a{char}b c d e f g h i"
    is_space = char is ' ' | '\t' | '\n' | '\r'
    expect last_words(text) == if is_space { text[2..] } else { text[..] }
    expect first_words(text) == if is_space { text[..text.size - 2] } else { text[..] }
  }
}
