# Reviews

## 2027-01-08, at 32506d5

**No bug found.** All of this was tried on the built server:

- 300 random negotiations of 130 steps, against a separate model of README.md and NOTES.md. They had
  late joiners, odd text and spacing, `before` and `after`, 2,605 releases, excerpts whose requester
  can't read the source, and 51 restarts. All agreed, except that disclosures that are requested in
  the same millisecond can be listed in either order.
- A stranger, another person's cursor, ambiguous JSON, extreme numbers, and traces of an aside in
  ids, cursors and headers.
- One `idempotency-key` sent 16 times by 8 callers at once and again after a kill, 200 releases
  raced with a refusal (the release won each), and a kill amid 3,416 sends. Nothing was lost or done
  twice. The server won't start on data that's in use, or on a log that's cut in half.
- The largest disclosure of excerpts, with 50 people under 64-byte names and 1,990 sources. No step
  took over 0.3 s by itself, even its author's 46 MB view. Of 100,003 messages from 8 callers at
  once, just 100,000 were saved, with no gap.
- README.md's example, and an upgrade from the build before `before` and `after`.

### For the owner to decide

Each was seen, looks deliberate, and could hurt a user. The worst come first.

1. **A listener can be planted in the other side's company.** ann adds spy as "Globex", and spy adds
   sue. What sue then sends to `{"companies": ["Globex"]}` reaches spy. Beside a real "Globex", ann
   can also add "GIobex", a "Globex" with a Cyrillic o, or a company that's just a blank (U+2800).
   Nobody can be removed. Should people have to accept their place in a thread?
2. **An excerpt can still say the opposite of its source.** al writes "We cannot accept 7 million.",
   and ann quotes "accept 7 million" and discloses that to sue with his consent. sue gets `""` for
   `before` and `after`, where the ticket asks for "We cannot " and ".". SPEC.md's rule of consent
   supports the program. This is the open question in NOTES.md.
3. **An author consents without seeing how they're quoted.** ann's private note "Al admits that he
   lied:" quotes al's "unsound". Asked to let sue see that, al is shown only his word and her name.
4. **An excerpt's reader can work out some of who read its source,** which rule 8 in NOTES.md says
   it doesn't tell them. al writes to ann and bob, and ann quotes him in a reply to "widest". Once
   that's disclosed, sue sees its `to` of ann, al and bob. A message can only be sent to those who
   can read what it quotes, so she knows that bob had al's aside. al wasn't shown that she would
   learn it. Should the rule allow this, or should `to` and `readers` be hidden?
5. **Words that appear twice get the first one's context, with no sign of the second.** sue writes
   "We accept 7 million only as a deposit, […] we cannot accept 7 million." Quoting "accept 7
   million" always gives a `before` of "We ". The ticket asks for that.
6. **Anyone may sign up,** even as "sue" with a Cyrillic e, while the real sue has an account.
   One account can store over 2 GB, by README.md. I didn't fill a server.
7. **Marks that change the direction of text are passed on,** and can now be split from the words
   that they act on. From "Price: \u202e18\u202c million", which is displayed as 81, a quotation of
   "18" has one mark in `before`, the other in `after`, and none in `words`.
8. **Timing can show that others are busy.** sue's median time to send differed by about a tenth, in
   each of three runs, while al sent asides as fast as he could. I didn't try to detect one aside.
   The data's files also have every aside in plain text.
9. **A send that's retried across the upgrade has no `before` or `after`.** Under the same
   `idempotency-key` it gets the old build's response, which could break a client that needs them.
   Fetching the message gives both.
