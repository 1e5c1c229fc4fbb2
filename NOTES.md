# Notes

## What must always hold

1. Nobody reads my words, even a few of them in a quotation, unless I sent them to that person or
   agreed to show those very words to that person.
2. An aside that I'm not part of changes nothing that I can see: no number, count, time or refusal.
3. My thread is seamless. Its messages are numbered 1, 2, 3 and so on, keep their numbers, and never
   give a number for a message that I can't read.
4. The audience that's offered for my reply is everyone who can read all that I answer or quote, and
   nobody else.
5. A disclosure shows exactly the messages and excerpts that were listed and approved, to exactly
   the people who were named. It shows all of them or none.
6. Being asked for my consent tells me nothing about messages that I can't read, except which words
   of mine would be quoted to which people.
7. What I was told is sent stays sent, in the same words, even after a crash.
8. An excerpt tells its reader nothing about its source but those words and who wrote them. That
   includes who else can read it, and whether two excerpts come from one message. There's one
   exception: the disclosed message that quotes it shows its own `to` and `readers`, and some of the
   source's readers can be worked out from those.
9. What's shown around a quotation is its source's own text, exactly, and stands right next to the
   quoted words there. It never changes which words are quoted.
10. Once I decline a request, its requester can't release another that lists all the same things of
    mine for those people, unless I approve it afterward.
11. My answer to a request changes nothing that anyone but its requester and I can see.
12. Any member can be added by name, and joins my company only if I spelled that company, letter for
    letter.

## Other rules

These are the ones that neither SPEC.md nor README.md gives.

### People

- One address may sign up 600 accounts an hour.
- Nobody can leave a thread or close their account, and nothing is deleted.
- A person is in one company in each thread. Outside lawyers can join their client's company, or
  have one of their own.
- A member is added to a thread without being asked. The company that's typed for them is the
  adder's if it differs only in case, letter for letter, in spaces at either end, or in how an
  accent is encoded. Otherwise it's a new company, unless the request is refused:
  - It gets 403 `not_your_company` if the company matches someone else's, in that way or by taking
    one letter for several, such as "ß" for "ss", "ﬁ" for "fi" or "ᾳ" for "αι".
  - It gets 409 `look_alike` if the company matches the adder's only by taking one letter for
    several. It also does if the member's name, or a new company's, differs from one in the thread
    only in spaces, invisible characters or a letter's form, such as its width. So "Jo Ann" and
    "Joann" can't share a thread.

### Messages

- An audience has to spell people and companies just as the thread does.
- An author is always in their own audience, so naming only yourself makes a private note.
- "everyone", a company and "widest" mean the people that they fit as the message is saved, and the
  response says who got it. So someone who was added a moment before gets it, and someone who joins
  later sees no earlier message until it's disclosed to them.
- An audience that's too wide is never narrowed to fit. Even an author who answers or quotes their
  own aside has to disclose it first.
- A message can have tabs and line breaks, but no other control characters.
- Quoted words have to appear in their source exactly, or the message gets 400 `misquoted`.
- `last_activity` is when a message last reached you, or null if none has. A new participant or a
  request for consent doesn't move it.

### Disclosures

- Any reader of a message may request its disclosure. That counts as consent for their own messages
  and excerpts.
- A person who only received an aside has no say in its disclosure, though that shows that they
  received it.
- A disclosure's recipients are fixed when it's requested, and a consent covers that disclosure
  alone. So the same words need consent again in another message, or for someone else, even if
  they've been shown as an excerpt before.
- An author gives one answer for all their messages and excerpts in a disclosure, and may change it
  until it's released or withdrawn. Declining doesn't close it, and nothing expires.
- Each time an author declines, the approvals that README.md says are taken back become `declined`.
  That includes a requester's own consent, but not an answer that's still `waiting`. Where a request
  lists the same words from several sources, their new readers count together.
- Recipients hear nothing of a disclosure until it's released. Its messages then go at the end of
  their thread, oldest first, with the original `sent_at` and `to`, and a `disclosed_at`. If one of
  them answers a message that its new reader can't read, they don't see that link.
- Someone that a message was disclosed to is then a reader like any other. The other readers see
  that they are, and they can reply to it, quote it and ask to disclose it further.

### Excerpts

- A quotation of its source's whole text is never an excerpt, even if it's given in `words`.
- An excerpt brings nothing that its source quotes. Its new reader doesn't become a reader of the
  source, so they can't quote it.
- An excerpt's `new_readers` are the new readers of the listed messages that quote it, less those
  who can read its source or would get it whole in this disclosure. If the requester can't read the
  source, only its author is taken off. An excerpt with no new readers isn't listed.
- Entries in `excerpts` that would differ only in `new_readers` are shown as one. They're ordered by
  author and then words, both by bytes, and then by number, null first.
- What's listed and counted is fixed by the request, but `number` is the viewer's as they look. So
  if the same words come from two messages, their author sees two entries where a requester who can
  read neither sees one, until one of the two reaches the requester.
