# Notes

## What must always hold

1. Nobody reads my words, even a few of them in a quotation, unless I sent them to that person or
   agreed to show those very words to that person.
2. An aside that I'm not part of changes nothing that I can see: no number, count, time or refusal.
3. My thread is seamless. Its messages are numbered 1, 2, 3 and so on, keep their numbers, and never
   give a number for a message that I can't read.
4. The audience that's offered for my reply is everyone who can read all that I answer or quote, and
   nobody else.
5. A disclosure shows exactly the messages and excerpts that were listed and approved, to exactly
   the people who were named. It shows all of them or none.
6. Being asked for my consent tells me nothing about messages that I can't read, except which words
   of mine would be quoted to which people.
7. What I was told is sent stays sent, in the same words, even after a crash.
8. An excerpt tells its reader nothing about its source but those words and who wrote them. That
   includes who else can read it, and whether two excerpts come from one message. There's one
   exception: the disclosed message that quotes it shows its own `to` and `readers`, and some of the
   source's readers can be worked out from those.
9. What's shown around a quotation is its source's own text, exactly, and stands right next to the
   quoted words there. It never changes which words are quoted.
10. Once I refuse a request, its requester can't release another that lists all the same things of
    mine for those people, unless I approve it afterward.
11. My answer to a request changes nothing that anyone but its requester and I can see.
12. Any member can be added by name, and joins my company only if I spelled that company, letter for
    letter.

## Other rules

- Anyone may sign up, at up to 600 an hour from one address. Any member can be added to a thread by
  name, without being asked, even if that name is an email address. Everyone in the thread sees who
  added whom.
- Nobody can leave a thread or close their account, and nothing is deleted.
- Someone who joins late doesn't see the history. An audience is the people that it meant when the
  message was sent, even if it said "everyone". Earlier messages have to be disclosed to them.
- A person is in one company in each thread. Outside lawyers can join their client's company, or
  have one of their own.
- Adding someone ignores the case of their name and of the adder's company, letter for letter. For
  the company it also ignores spaces at either end, and how an accent is encoded. An audience has to
  spell both as the thread does.
- A company that matches the adder's only by taking one letter for several, such as "ß" for "ss",
  "ﬁ" for "fi" or "ᾳ" for "αι", gets 409 `look_alike`. One that matches someone else's, in that way
  or letter for letter, gets 403 `not_your_company`.
- Adding someone gets 409 `look_alike` if their name, or a new company's, differs from one in the
  thread only in spaces, invisible characters or a letter's form, such as its width. So "Jo Ann" and
  "Joann" can't share a thread.
- An author is always in their own audience, so naming only yourself makes a private note.
- "everyone", a company and "widest" are worked out as the message is saved, so they include someone
  who was added a moment before. The response says who got it.
- An audience that's too wide is refused, and never narrowed. That holds for answers as well as
  quotations, and for an author who quotes their own aside: they have to disclose it first.
- Someone that a message was disclosed to is then a reader like any other. They can reply to it,
  quote it and ask to disclose it further, which needs its author's consent again.
- A message can have tabs and line breaks, but no other control characters.
- Quoted words have to appear in their source exactly, or the message gets 400 `misquoted`.
- A message's quotation comes with up to eight words of its source on either side, from the first
  place where the quoted words appear. Only a space, a tab, a line feed or a carriage return ends a
  word, so text with none, such as Chinese, is one word however long it is.
- Any reader of a message may request its disclosure. That counts as consent for their own messages
  and excerpts.
- A disclosure needs the consent of the author of each message and excerpt that it lists, and nobody
  else's. A person who only received an aside has no say, though the disclosure shows that they
  received it.
- An author gives one answer for all their messages and excerpts in a disclosure, and may change it
  until it's released or withdrawn. A refusal doesn't close it, and nothing expires.
- Each time an author declines, their approval becomes `declined` in the requester's other open
  disclosures in that thread that list everything of theirs that they refused, each for at least the
  same new readers. That holds for a requester's own consent too. `waiting` stays as it is.
- For that, a message matches only itself, and never an excerpt of it. An excerpt matches any of the
  author's with the same words, and the new readers of all of those count together.
- A refusal that was saved before that rule takes nothing back until it's given again.
- A refusal and all that it takes back are saved together, or not at all. So on a server whose
  memory is full, one that has very many approvals to take back, or very large ones, can get 507.
- A disclosure is no secret from those who can read its message. They see who else can now read it.
- A consent covers one disclosure, and its recipients are fixed when it's requested.
- Recipients hear nothing of a disclosure until it's released. Its messages then go at the end of
  their thread, oldest first, with the original `sent_at` and `to`, and a `disclosed_at`.
- If a disclosed message answers one that its new reader can't read, they don't see that link.
- `last_activity` is when a message last reached you, or null if none has. A new participant or a
  request for consent doesn't move it.
- How long a response takes isn't hidden, and can depend on what its reader can't see.

### Excerpts

- A quotation of less than its source's whole text is an excerpt. It goes with the disclosed
  message, and its source stays private, as does all that the source quotes, unless the requester
  names the source too.
- A quotation of the whole text, with or without `words`, brings its source as a message, under the
  same rules, unless every recipient can already read it.
- An excerpt's `new_readers` are the new readers of the listed messages that quote it, less those
  who can read its source or would get it whole in this disclosure. If the requester can't read the
  source, only its author is taken off. An excerpt with no new readers isn't listed.
- Entries that would differ only in `new_readers` are shown as one. They're ordered by author and
  then words, both by bytes, and then by number, null first.
- Each excerpt in the requester's list counts as a message toward the limit of 200, and toward the
  quota of names.
- What's listed and counted is fixed by the request, but `number` is the viewer's as they look. So
  if the same words come from two messages, their author sees two entries where a requester who can
  read neither sees one, until one of the two reaches the requester.
- An author sees only their own excerpts.
- Having seen an excerpt doesn't count as reading its source. Disclosing another message with the
  same words, or the same message to someone else, needs consent again.
- A new reader sees the quotation with a null `number`, and with `""` for `before` and `after`,
  until its source reaches them. The source adds nothing to their thread and doesn't gain them as a
  reader, so they can't quote it.
- A disclosure that was saved before there were excerpts has none, and releases just what it listed.
