// A thread, and the people who take part in it. All of them may see all of this.
import unicode

// A title, or a company's name.
pub type Label = Text where is_label(it), "must be one line of 1 to 200 bytes"

fn is_label(text: Str) -> Bool {
  text.size <= 200
    and not unicode.trim(text).is_empty()
    and not text.chars.any(char => char.is_unsafe_to_print())
}

// Within a thread, people go by `name`, which is the name of their account.
pub data Participant { account: Text, name: Text, company: Label }

pub data Thread { title: Label, opened_at: Moment, participants: List<Participant> }

expect is_label("Müller & Söhne")
expect not is_label(" ") and not is_label("Acme\nGlobex") and not is_label("a".repeat(201))
