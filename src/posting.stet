// Sending a message.
import json { Json }
import ./audiences { Audience }
import ./threads { Viewer }
import ./transcript { Message, Transcript, Words }

pub data Draft { to: Audience, text: Words }
pub Draft is Json

// Returns the author's number for the message. An author is always in their own audience.
pub fn post(edit transcript: Transcript, author: Viewer, draft: Draft, now: Moment) -> Int {
  named = draft.to.names_in(author.thread)
  audience = author.thread.names().filter(name => name == author.name or named.has(name))
  message = Message { author: author.name, audience, text: draft.text, sent_at: now }
  transcript.append(author.thread_id, message)
  transcript.count(author)
}
