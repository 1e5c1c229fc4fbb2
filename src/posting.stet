// Sending a message.
import error
import json { Json }
import ./audiences { Audience }
import ./threads { Viewer }
import ./transcript { Message, Seen, Transcript, Words }

pub type Answers = List<Int> where it.size <= 20

// Messages are named by the author's numbers for them.
pub data Draft { to: Audience, text: Words, answers: Answers = [] }
pub Draft is Json

// Returns the author's number for the message.
pub fn post(edit transcript: Transcript, author: Viewer, draft: Draft, now: Moment) -> Int {
  answered = transcript.named(author, draft.answers)
  message = Message {
    author: author.name,
    audience: safe_audience(author, draft.to, answered),
    text: draft.text,
    sent_at: now,
    answers: answered.map(source => source.id),
  }

  transcript.append(author.thread_id, message)
  transcript.count(author)
}

// An author is always in their own audience. One that's too wide is refused and not narrowed, so
// that nobody thinks they've told someone who wasn't told.
fn safe_audience(author: Viewer, to: Audience, sources: [Seen]) -> List<Text> {
  named = to.names_in(author.thread, sources)
  audience = author.thread.names().filter(name => name == author.name or named.has(name))
  safe = audiences.widest(author.thread, sources)
  if not audience.all(name => safe.has(name)) {
    fail error.conflict(
      "Someone in that audience can't read a message that you answer or quote.",
      code: "audience_too_wide",
    )
  }

  audience
}
