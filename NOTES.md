# Notes

## Open questions

SPEC.md is a short brief. These are the choices that its owner is likeliest to want changed.

- **Does someone who joins late see the history?** No. An audience is the people that it meant when
  the message was sent, even if it said "everyone". Earlier messages have to be disclosed to them.
- **Whose consent does a disclosure need?** That of the author of each message that it would
  reveal, and nobody else's. A person who only received an aside has no say, though the disclosure
  shows that they received it.
- **What goes with a disclosed message?** Each message that it quotes, whole, and so on down, unless
  the recipient can already read it. A message that it only answers stays private.
- **May a quoted author learn of the aside that quotes them?** No. They're asked about their own
  messages alone, as if those were all that was wanted.
- **Is a disclosure itself a secret?** Not from those who can read the message. They see who else
  can now read it.
- **Can anyone leave a thread, or close their account?** No. The brief doesn't say what would
  become of their words, or of the consent that only they can give.
- **Should people and companies be verified?** They aren't. The buyer can add a listener as "Globex"
  first, who then adds the seller, and hears what she sends to her own company. Or he can add one to
  "GIobex", with a capital I, or under a name with a Cyrillic letter. Only `added_by` gives that
  away. The alternative is invitations that have to be accepted, and companies that own their names.
- **May anyone sign up?** Yes, 600 an hour from one address. One account's quotas come to over 2 GB
  and nothing is ever deleted, so a few strangers could fill the server, or someone's list of
  threads. The alternative is sign-up by invitation.
- **May a message change the direction of its text?** Yes, since Arabic and Hebrew need some of
  those marks. So a client that doesn't show them may display "81" as "18". They could be refused.
- **Does a response's timing have to be hidden too?** It isn't. An author's view of a request took
  1.1 ms when it also listed 199 messages for 49 people, and 0.4 ms when it didn't. Hiding that
  would take a separate row for each author.

## What must always hold

1. Nobody reads my words, directly or in a quotation, unless I sent them to that person or agreed
   to show them to that person.
2. An aside that I'm not part of changes nothing that I can see: no number, count, time or refusal.
3. My thread is seamless. Its messages are numbered 1, 2, 3 and so on, keep their numbers, and never
   point to a message that I can't read.
4. The audience that's offered for my reply is everyone who can read all that I answer or quote, and
   nobody else.
5. A disclosure shows exactly the messages that were listed and approved, to exactly the people who
   were named. It shows all of them or none.
6. Being asked for my consent tells me nothing about messages that I can't read.
7. What I was told is sent stays sent, in the same words, even after a crash.

## Other rules

- Anyone may sign up, and any member can be added to a thread by name, without being asked. Everyone
  in the thread sees who added whom. Nobody verifies a company's name.
- A person is in one company in each thread. Outside lawyers can join their client's company, or
  have one of their own.
- Adding someone ignores the case of their name and of an existing company's. An audience has to
  spell both as the thread does.
- Adding someone gets 409 `look_alike` if their name, or a new company's, differs from one in the
  thread only in spaces, invisible characters or a letter's form, such as its width. So "Jo Ann" and
  "Joann" can't share a thread.
- An author is always in their own audience, so naming only yourself makes a private note.
- "everyone", a company and "widest" are worked out as the message is saved, so they include someone
  who was added a moment before. The response says who got it.
- An audience that's too wide is refused, and never narrowed. That holds for answers as well as
  quotations, and for an author who quotes their own aside: they have to disclose it first.
- Someone that a message was disclosed to is then a reader like any other. They can reply to it,
  quote it and ask to disclose it further, which needs its author's consent again.
- A message can have tabs and line breaks, but no other control characters.
- Quoted words have to appear in their source exactly, or the message gets 400 `misquoted`.
- Any reader of a message may request its disclosure. That counts as consent for their own messages.
- An author gives one answer for all their messages in a disclosure, and may change it until it's
  released or withdrawn. A refusal doesn't close it, and nothing expires.
- A consent covers one disclosure, and its recipients are fixed when it's requested.
- Recipients hear nothing of a disclosure until it's released. Its messages then go at the end of
  their thread, oldest first, with the original `sent_at` and `to`, and a `disclosed_at`.
- If a disclosed message answers one that its new reader can't read, they don't see that link.
- `last_activity` is when a message last reached you, or null if none has. A new participant or a
  request for consent doesn't move it.
