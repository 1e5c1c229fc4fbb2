import ./fixtures { thread_of, viewer_in }

test "a thread takes 50 participants, and no more" {
  var thread = thread_of(["0"])
  for i in 1..=50 {
    viewer = viewer_in(thread, "0")
    if i < 50 {
      thread = viewer.thread_with("{i}", "{i}", "Acme")
    } else {
      expect viewer.thread_with("{i}", "{i}", "Acme") fails error.Error { status: 409, .. }
    }
  }
}

// Ann, in a thread with Sue Smith of Globex Ltd.
fn buyer() -> Viewer {
  thread = viewer_in(thread_of(["ann"]), "ann").thread_with("sue", "Sue Smith", "Globex Ltd")
  viewer_in(thread, "ann")
}

test "a typed company is the adder's, someone else's, a look-alike of either, or a new one" {
  ann = buyer()
  expect ann.company_meant(" ACME") == :own
  expect ann.company_meant("globex ltd") == :someone_elses
  expect ann.company_meant(each("Ac me", "GlobexLtd")) == :look_alike
  expect ann.company_meant("Initech") == :new
}

// Every character that Unicode says is a space, a format or invisible, and the blank symbols.
fn blank_chars() -> List<Char> {
  var chars: List<Char> = ['\u{2800}', '\u{fffc}', '\u{1d159}']
  for property in ["White_Space", "Cf", "Default_Ignorable_Code_Point"] {
    ranges = unicode.property_ranges(property) else panic("Unicode has that property")
    for range in ranges.chunks(2) {
      for code in range[0]..=range[1] { chars.push(Char.of(u32(code)) else panic("it's a Char")) }
    }
  }

  chars
}

// The text with a blank at its start, inside a word, in place of its space, beside that, or last.
fn disguises(text: Str, blank: Char) -> List<Text> {
  [
    "{blank}{text}",
    "{text[..1]}{blank}{text[1..]}",
    text.replace(" ", "{blank}"),
    text.replace(" ", " {blank}"),
    "{text}{blank}",
  ]
}

test "no blank character, wherever it's put, makes another company or another person" {
  set_time_limit(120s)
  ann = buyer()
  for blank in blank_chars() {
    for company in disguises("Globex Ltd", blank).filter_map(text => Label.of(text)) {
      expect ann.thread_with("eve", "eve", company) fails error.Error { .. }
    }

    for name in disguises("Sue Smith", blank) {
      expect ann.thread_with("eve", name, "Acme") fails error.Error { .. }
    }
  }
}

test "another form of a letter doesn't make another company, but another letter does" {
  expect buyer().thread_with("eve", "eve", each("Ｇlobex Ltd", "Globex Ⅼtⅾ")) fails error.Error {
    ..,
  }

  company: Label = each("Globex", "Globex Ltd 2", "Glöbex Ltd", "環球")
  expect buyer().thread_with("eve", "Sue Smyth", company).participants[2].company == company
}

// A letter is all that a reader sees as one: a base, which may be in either case, and its marks.
fn has_same_letters(a: Str, b: Str) -> Bool {
  (ours, theirs) = (letters_of(a), letters_of(b))
  ours.size == theirs.size and List.filled_by(ours.size, i => i).all(i => {
    unicode.equals_no_case("{ours[i][0]}", "{theirs[i][0]}") and ours[i][1..] == theirs[i][1..]
  })
}

fn letters_of(text: Str) -> List<List<Char>> {
  unicode.graphemes(unicode.trim(text)).map(letter => unicode.nfd(letter).char_list())
}

// The text in each case, with its accents encoded in each way, and in its plainest letters.
fn respellings(text: Str) -> List<Text> {
  cases: List<Text> = [text, unicode.lower(text), unicode.upper(text), unicode.fold_full(text)]
  cases.flat_map(it => [it, unicode.nfc(it), unicode.nfd(it), unicode.nfkc(it), "\u{a0}{it} "])
}

// Returns the company that someone of `own` puts a newcomer in by typing that, or else the
// refusal's code.
fn company_given(own: Label, typed: Label) -> Text {
  ann = viewer_in(thread_of(["ann"], own), "ann")
  larger = ann.thread_with("eve", "eve", typed) catch refusal { return "{refusal.code}" }
  larger.participants[1].company
}

test "whatever its letters, a newcomer joins the adder's company just if it's spelled with those" {
  set_time_limit(120s)
  cased = unicode.property_ranges("Changes_When_Casemapped") else panic("Unicode has that property")
  for range in cased.chunks(2) {
    for code in range[0]..=range[1] {
      spellings = Set.of(respellings("1{Char.of(u32(code)) else panic("it's a Char")}2")).keys()
      for own in spellings {
        for typed in spellings {
          given = company_given(own, typed)
          if has_same_letters(own, typed) {
            expect given == own
          } else if unicode.name_key(own) == unicode.name_key(typed) {
            expect (own, typed, given) == (own, typed, "look_alike")
          } else {
            expect given == typed or given == "look_alike"
          }
        }
      }
    }
  }
}

test "Turkish ı and İ aren't paired with I and i" {
  expect company_given("Işık", "IŞIK") == "IŞIK" and company_given("İpek", "ipek") == "ipek"
}
