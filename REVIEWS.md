# Reviews

## 2027-01-08, at 32506d5

**No bug found.** All of this was tried on the built server:

- 300 random negotiations of 130 steps, against a separate model of README.md and NOTES.md. They had
  late joiners, odd text and spacing, `before` and `after`, 2,605 releases, excerpts whose requester
  can't read the source, and 51 restarts. All agreed, except that disclosures that are requested in
  the same millisecond can be listed in either order.
- A stranger, another person's cursor, ambiguous JSON, extreme numbers, and traces of an aside in
  ids, cursors and headers.
- One `idempotency-key` sent 16 times by 8 callers at once and again after a kill, 200 releases
  raced with a refusal (the release won each), and a kill amid 3,416 sends. Nothing was lost or done
  twice. The server won't start on data that's in use, or on a log that's cut in half.
- The largest disclosure of excerpts, with 50 people under 64-byte names and 1,990 sources. No step
  took over 0.3 s by itself, even its author's 46 MB view. Of 100,003 messages from 8 callers at
  once, just 100,000 were saved, with no gap.
- README.md's example, and an upgrade from the build before `before` and `after`.

### For the owner to decide

Each was seen, looks deliberate, and could hurt a user. The worst come first.

1. **A listener can be planted in the other side's company.** ann adds spy as "Globex", and spy adds
   sue. What sue then sends to `{"companies": ["Globex"]}` reaches spy. Beside a real "Globex", ann
   can also add "GIobex", a "Globex" with a Cyrillic o, or a company that's just a blank (U+2800).
   Nobody can be removed. Should people have to accept their place in a thread?
2. **An excerpt can still say the opposite of its source.** al writes "We cannot accept 7 million.",
   and ann quotes "accept 7 million" and discloses that to sue with his consent. sue gets `""` for
   `before` and `after`, where the ticket asks for "We cannot " and ".". SPEC.md's rule of consent
   supports the program. This is the open question in NOTES.md.
3. **An author consents without seeing how they're quoted.** ann's private note "Al admits that he
   lied:" quotes al's "unsound". Asked to let sue see that, al is shown only his word and her name.
4. **An excerpt's reader can work out some of who read its source,** which rule 8 in NOTES.md says
   it doesn't tell them. al writes to ann and bob, and ann quotes him in a reply to "widest". Once
   that's disclosed, sue sees its `to` of ann, al and bob. A message can only be sent to those who
   can read what it quotes, so she knows that bob had al's aside. al wasn't shown that she would
   learn it. Should the rule allow this, or should `to` and `readers` be hidden?
5. **Words that appear twice get the first one's context, with no sign of the second.** sue writes
   "We accept 7 million only as a deposit, […] we cannot accept 7 million." Quoting "accept 7
   million" always gives a `before` of "We ". The ticket asks for that.
6. **Anyone may sign up,** even as "sue" with a Cyrillic e, while the real sue has an account.
   One account can store over 2 GB, by README.md. I didn't fill a server.
7. **Marks that change the direction of text are passed on,** and can now be split from the words
   that they act on. From "Price: \u202e18\u202c million", which is displayed as 81, a quotation of
   "18" has one mark in `before`, the other in `after`, and none in `words`.
8. **Timing can show that others are busy.** sue's median time to send differed by about a tenth, in
   each of three runs, while al sent asides as fast as he could. I didn't try to detect one aside.
   The data's files also have every aside in plain text.
9. **A send that's retried across the upgrade has no `before` or `after`.** Under the same
   `idempotency-key` it gets the old build's response, which could break a client that needs them.
   Fetching the message gives both.

## 2027-01-08, at d6df6bb

**One bug found.** This review looked where the one above didn't. On the built server, it tried:

- About 60 account names and spellings of them, in several scripts, from signing up to being added
  to a thread. Also logging out, members' ids as a trace of asides, and misspelled fields.
- Each data file removed, cut short or with a bit flipped, after a stop and after a kill. Also the
  data reached through a link, replaced or deleted while in use, and on a disk that refuses writes.
  Apart from item 4 below, the server kept everything, or refused to start or to write.
- 14 stops and kills amid 56,460 acknowledged sends of 10,000 bytes, while the log grew and was
  rewritten. None was lost or saved twice.
- The largest disclosures of excerpts, with 8 to 32 callers at once previewing, requesting or
  reading them. None failed, and a bystander's send never took over 0.2 s.
- Upgrades from 6294e51 and 0c0927c with a disclosure open, which worked, and going back to those
  builds, which refuse the newer data. Also paging through 302 threads as more were opened.

### Bug: a member whose name is an email address can't be added to any thread

On an empty server:

1. `POST /join` with `{"name": "sue@globex.com", "password": "a long password"}` gets 200 and a
   token.
2. ann joins, and opens a thread as Acme.
3. ann sends `POST T/participants` with `{"name": "sue@globex.com", "company": "Globex"}`.

**The right answer** is 201, with sue in the thread. NOTES.md says that "Anyone may sign up" and
"Any member can be added to a thread by name". Nothing there or in README.md rules out such a name,
and it's a likely one for people from several companies to choose.

**The program** answers 400 `unknown_person`, "Nobody has signed up with that name." That's untrue:
sue can log in, open her own threads and be written to in those, and signing up again with her name
gets 409 `taken`. It's the same after a restart, and no route lets her change her name. It also
happens to "Sue @ Globex", "sue@globex" and "sue@", but not to "@sue".

### For the owner to decide

Each was seen, and could hurt a user. The worst come first.

1. **A "ß" can put someone in the wrong company.** ann, of "Weiß", adds sue as "Weiss". sue is saved
   in "Weiß", and gets what al then sends to that company. Only the response's `participants` show
   it. Accounts go the other way, so "Weiß" and "Weiss" are two members. Turkish "IŞIK" and "Işık"
   are two companies and two members, though NOTES.md says that case is ignored.
2. **A later refusal doesn't undo an earlier consent to the same thing.** ann asks twice to show sue
   one message of al's. He approves the first request and declines the second, and she releases the
   first. NOTES.md says that a consent covers one disclosure, and never expires.
3. **One side can keep the other's lawyer out of a thread for good.** ann adds an account named
   "l ex". When sue adds the real lex, she gets 409 `look_alike`, and nobody can be removed.
4. **After a kill, a log that has lost its end can bring back a consent.** al approved and then
   declined, and I cut 40 bytes from the end of the log's text. The server started, with one line on
   standard error, and ann's release went through. It can't tell that from a write that never
   finished. After a clean stop, it refuses such a log.
5. **Responses that are kept for retries aren't in the quotas.** With an `idempotency-key`, a send
   of about 200 bytes that quotes a long message ten times holds 110 KB. One account took half of an
   8 GB server's memory in under 90 s, and no more. On a 2 GB server, it then used plain messages to
   make another member's sends get 507. README.md says that "a few strangers" could fill it.
