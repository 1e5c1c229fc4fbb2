// A thread, and the people who take part in it. All of them may see all of this.
import error
import unicode
import server/store

pub const max_participants = 50

// The longest that a request may spell a person or a company. An account's name has up to 64 bytes,
// but may be typed in three times as many.
pub const max_name_bytes = 200

const max_label_bytes = 200

// Otherwise a company could have a name that's too long for an audience to spell.
expect max_label_bytes <= max_name_bytes

// A title, or a company's name.
pub type Label = Text where is_label(it), "must be one line of 1 to 200 bytes"

fn is_label(text: Str) -> Bool {
  text.size <= max_label_bytes
    and not unicode.trim(text).is_empty()
    and not text.chars.any(char => char.is_unsafe_to_print())
}

// Within a thread, people go by `name`, which is the name of their account. Whoever opened the
// thread has no `added_by`.
pub data Participant { account: Text, name: Text, company: Label, added_by: Text? = none }

pub data Thread { title: Label, opened_at: Moment, participants: List<Participant> }

pub data ThreadIndexes { opener: store.Index<Text>, participant: store.Index<(Text, Moment)> }

pub ThreadIndexes is store.Indexes<Text, Thread> {
  fn add_keys(edit self, _id: Text, thread: Thread) {
    for person in thread.participants {
      @participant.add((person.account, thread.opened_at))
      if person.added_by is none { @opener.add(person.account) }
    }
  }
}

pub fn Thread.names(self) -> List<Text> { @participants.map(person => person.name) }

pub spec fn Thread.includes(self, name: Str) -> Bool {
  any person in @participants { person.name == name }
}

// A participant who is looking at their thread.
pub check Viewer {
  pub readonly thread_id: Text,
  pub readonly thread: Thread,
  pub readonly name: Text,
  pub readonly company: Label,
} where thread.participants.any(person => person.name == name)

// Returns none if the account takes no part in the thread.
pub fn viewer_for(account: Str, thread_id: Str, thread: Thread) -> Viewer? {
  claim (result is not none) == any person in thread.participants { person.account == account }
  claim if result is some(viewer) {
    viewer.thread_id == thread_id
      and identical(viewer.thread, thread)
      and any person in thread.participants {
        (person.account, person.name, person.company) == (account, viewer.name, viewer.company)
      }
  }

  person = try thread.participants.first_where(each => each.account == account)
  Viewer { thread_id, thread, name: person.name, company: person.company }
}

// Returns the thread with one more participant. Anyone may bring in a new company, but only a
// company's own people may add to it, since a newcomer hears what's said to that company.
pub fn Viewer.thread_with(self, account: Str, name: Str, company: Label) -> Thread {
  // Nobody can plant a listener in someone else's company.
  claim if succeeds {
    result.participants.last() is some(added)
      and (added.company == @company
        or every person in @thread.participants { person.company != added.company })
  }

  // They join the adder's company if that's the one that was spelled, and only then.
  claim if succeeds {
    result.participants.last() is some(added)
      and (added.company == @company) == is_same_company(company, @company)
      and (added.company == @company or added.company == company)
  }

  // Just that account is let in, under that name, and everyone can see who did it.
  claim if succeeds {
    result.participants.last() is some(added)
      and result.participants == @thread.participants + [added]
      and (added.account, added.name) == (account, name)
      and added.added_by == @name
  }

  people = @thread.participants
  if people.any(person => person.account == account or person.name == name) {
    fail error.conflict("They already take part in this thread.", code: "already_participant")
  }

  if people.size >= max_participants {
    fail error.conflict("A thread has at most {max_participants} participants.", code: "too_many")
  }

  spelling = match @company_meant(company) {
    :own => @company
    :new => company
    :someone_elses => {
      fail error.forbidden("Only a company's own people can add to it.", code: "not_your_company")
    }
    :look_alike => fail look_alike()
  }

  if people.any(person => looks_the_same(person.name, name)) { fail look_alike() }

  newcomer = Participant { account, name, company: spelling, added_by: @name }
  Thread { ..@thread, participants: people + [newcomer] }
}

fn look_alike() -> error.Error {
  error.conflict(
    "That name or company could be mistaken for another in this thread.",
    code: "look_alike",
  )
}

type CompanyMeant = own | someone_elses | look_alike | new

// What the viewer means by the company that they typed for a newcomer. The three comparisons go
// from strict to loose. Only the strictest lets anyone into a company, since a looser one could put
// a stranger in yours.
fn Viewer.company_meant(self, typed: Str) -> CompanyMeant {
  people = @thread.participants
  if is_same_company(typed, @company) { return :own }
  if may_mean(typed, @company) { return :look_alike }
  if people.any(person => may_mean(typed, person.company)) { return :someone_elses }
  if people.any(person => looks_the_same(typed, person.company)) { return :look_alike }
  :new
}

// Whether they differ only in case, letter for letter, in spaces at either end, or in how an accent
// is encoded.
fn is_same_company(a: Str, b: Str) -> Bool { letters(a) == letters(b) }

// The Greek iota subscript is left as it is, since it would fold to a letter of its own.
fn letters(text: Str) -> List<Char> {
  unicode.nfd(unicode.trim(text)).chars
    .map(char => if char == '\u{345}' { char } else { unicode.fold_char(char) })
}

// Like `is_same_company`, but it also takes one letter for several, such as "ß" for "ss".
fn may_mean(a: Str, b: Str) -> Bool { unicode.name_key(a) == unicode.name_key(b) }

// Like `may_mean`, but it also ignores blank characters, and a letter's form, such as its width.
fn looks_the_same(a: Str, b: Str) -> Bool { visible_key(a) == visible_key(b) }

fn visible_key(text: Str) -> Text {
  var visible = ""
  for char in unicode.nfkc(text).chars {
    if not is_blank(char) { visible.push_char(char) }
  }

  unicode.name_key(visible)
}

// The last three are symbols that are drawn as nothing, such as the empty Braille cell.
fn is_blank(char: Char) -> Bool {
  char.is_space()
    or unicode.category(char) is :format
    or unicode.is_default_ignorable(char)
    or char is '\u{2800}' | '\u{fffc}' | '\u{1d159}'
}

expect is_label("Müller & Söhne")
expect not is_label(" ") and not is_label("Acme\nGlobex") and not is_label("a".repeat(201))
