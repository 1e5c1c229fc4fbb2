# Side Talk

An HTTP service where several companies discuss a contract in one thread, with private asides woven
in. Each reader gets a seamless thread of their own, with no trace of the asides that they aren't
part of. An aside can be disclosed later, if its author and the authors that it quotes all agree.
Where it quotes only part of a message, just those words go with it, as an *excerpt*.
SPEC.md has the brief, and NOTES.md has the rules.

## Before you rely on it

- **People and companies aren't verified, so check who is in a company before you write to it.** The
  buyer can add a listener as "Globex" first, who then adds the seller, and hears what she sends to
  her own company. Or he can add one to "GIobex", with a capital I, or under a name with a Cyrillic
  letter. The thread's `participants` show each person's company, and who added them.
- **Anyone can sign up under someone else's email address.** An address is no more verified than any
  other name, so ask people for their account's name before you add them.
- **Turkish "ı" and "İ" aren't paired with "I" and "i".** Case is otherwise ignored when you add
  someone, but "Işık" and "IŞIK" are two companies, or two members.
- **Anyone who can reach the server may sign up, and one account can fill a small server.** Its
  quotas come to over 2 GB, and the responses that are kept for retries are outside them. A short
  message that quotes 10,000 bytes ten times holds about 117 KB of memory if it's sent with an
  `idempotency-key`, and under 3 KB if not. A stranger can also fill someone's list of threads.
- **Declining doesn't take back every approval.** It takes back yours from the same requester's
  other open disclosures in that thread, if they list everything of yours that you declined, each for
  at least the same new readers. A message matches only itself, and an excerpt matches any excerpt
  of yours with the same words. Any other approval has to be taken back one by one, such as one for
  another requester, for fewer people or for only some of those things.
- **Marks that change the direction of text are passed on as written,** since Arabic and Hebrew need
  some of them. A client that doesn't show them may display "81" as "18".

## Running it

`stet build` writes the server to tmp/main. It listens on `HOST` and `PORT` (127.0.0.1 and 8080),
and keeps its data in the folder `DATA` (data). With it running, try this in a shell:

```sh
url=http://127.0.0.1:8080
field() { python3 -c "import json, sys; print(json.load(sys.stdin)['$1'])"; }
join() { curl -s $url/join --json "{\"name\": \"$1\", \"password\": \"a long password\"}" | field token; }
as() { token=$1 path=$2; shift 2; curl -s -w '\n' -H "Authorization: Bearer $token" "$url$path" "$@"; }
ann=$(join ann) al=$(join al) sue=$(join sue)

t=/threads/$(as $ann /threads --json '{"title": "Sale of the mill", "company": "Acme"}' | field id)
as $ann $t/participants --json '{"name": "al", "company": "Acme"}'
as $ann $t/participants --json '{"name": "sue", "company": "Globex"}'

# Al and Ann confer. Sue's thread is still empty.
as $al $t/messages --json '{"to": {"companies": ["Acme"]}, "text": "The roof is unsound."}'
as $ann $t/messages --json '{"to": "widest", "text": "Then 7 is fair.", "quotes": [{"message": 1, "words": "unsound"}]}'
as $sue $t/messages

# Ann wants Sue to see her message. It quotes a word of Al's, so he has to agree.
d=$t/disclosures/$(as $ann $t/disclosures --json '{"messages": [2], "to": {"people": ["sue"]}}' | field id)
as $al $d/consent -X PUT --json '{"approve": true}'
as $ann $d/release -X POST
as $sue $t/messages
```

## Routes

`POST /join` and `POST /login` take a `name` and a `password`, and return a bearer `token`, which
`POST /logout` ends. The routes below all need one. `T` stands for `/threads/:id`, and `D` for
`T/disclosures/:id`.

| Route | Input | What it does |
|-|-|-|
| `POST /threads` | `title`, `company` | Opens a thread, with you in that company |
| `GET /threads` | `?cursor`, `?limit` | Lists your threads, newest first |
| `GET T` | | Shows its participants, and your own `message_count`, `last_activity` and `awaiting_your_consent` |
| `POST T/participants` | `name`, `company` | Adds someone to your company, or as the first person of a new one |
| `POST T/messages` | `to`, `text`, and optionally `answers` and `quotes` | Sends a message |
| `GET T/messages` | `?after`, `?limit` | Lists your messages after that number |
| `GET T/messages/:number` | | Shows one |
| `GET T/reply-audience` | `?message=1&message=4` | Names everyone that a reply to all of those may go to |
| `POST T/disclosure-preview` | `messages`, `to` | Lists what disclosing those would reveal, and to whom. It tells nobody |
| `POST T/disclosures` | `messages`, `to` | Fixes that list, and asks its authors for consent |
| `GET T/disclosures` | `?cursor`, `?limit` | Lists those that you requested or were asked about |
| `GET D` | | Shows one: all of it to its requester, and to an author just their own messages and excerpts |
| `PUT D/consent` | `approve` | Gives, declines or takes back your consent. Declining can take back other approvals too, as above |
| `POST D/release` | | Reveals the messages, once every author has approved. It's for the requester |
| `POST D/withdraw` | | Drops the request. It's for the requester |

- **Message numbers are your own.** Your message 4 may be someone else's 2. Every number that you
  send or are sent is in your numbering.
- **`to`** is `"everyone"`, `{"people": […]}` or `{"companies": […]}`. A reply may also say
  `"widest"`. A reply to anyone outside that gets 409 `audience_too_wide`.
- **`answers`** is a list of numbers. **`quotes`** is a list such as
  `[{"message": 1, "words": "The roof"}]`, where leaving out `words` quotes the whole message.
- **`before` and `after`** come with `number`, `author` and `words` in each of the `quotes` of a
  message that you're shown. They're the source's own text on either side of the quoted words,
  spaces and all. A side with more than eight words is cut at the far edge of the eighth, and one
  with nothing to show is `""`. A word runs up to a space, a tab or a line break, and what's left of
  one that's quoted in part counts too. If the words appear more than once, the first place counts.
- **`excerpts`** comes with `messages` in a preview, a request's response and `GET D`. Each has
  `number`, `author`, `words` and `new_readers`. An excerpt's source stays private, unless you name
  it in `messages` too. A quotation of a whole message brings that message.
- **A null `number`,** in an excerpt or a message's `quotes`, means that you can't read the source.
  The quotation's `before` and `after` are then `""`, whatever stood there, since its author agreed
  to show you only the quoted words.
- **A refusal** has a code in `error`, and a `message`. What you may not know of gets the same
  refusal as what doesn't exist.
- **A write** that's retried within a day with the same `idempotency-key` header is done once. If
  its response was too large to keep, the retry gets 409 `already_done`.

A thread has up to 50 people. A message has up to 10,000 bytes, 20 answers and 10 quotations, a
disclosure up to 200 messages and excerpts as its requester sees them, and a page up to 100 items.
One account may open 1,000 threads, send 100,000 messages and request 10,000 disclosures. Those may
list 1,000,000 names in all, counting the author and the new readers of each message and excerpt,
which is 100 of the largest.

## What's proved, checked and tested

The proofs cover all inputs, for calls that don't panic. They take the store and sign-in on trust.

**Proved for every route that writes,** including any that's added later, starting from an empty
store (`State.rules` and src/invariants.stet):

- Whoever can read a message was sent it, or is named for it in a released disclosure that its
  author approved.
- They can also read each message that it quotes, unless the quotation is an excerpt. Then they
  wrote it, or are named for those very words in a released disclosure that their author approved.
- Nobody writes, requests, consents or closes a disclosure in another's name. What a disclosure
  lists never changes, and once it's closed, nothing in it does.
- Each message and excerpt of a released disclosure was approved, and each message has reached all
  who were named for it.
- A message never changes. Each reader's numbers run from 1 with no gaps, name each of their
  messages once, and never change.
- Only a participant changes a thread, nobody drops out of one, and no two in it share a name.

**Proved of the functions that the routes call:**

- Within the limits above, a message is accepted exactly when the people, messages and words that it
  names are there, and everyone that it's for can read what it answers or quotes. One to "widest"
  also has to be a reply. It's saved as it was written, and reaches its author and everyone that
  it's for, and nobody else. A refused one changes nothing.
- "widest", and the audience that's offered for a reply, are exactly the participants who can read
  all its sources.
- A reader can fetch every message that they can read, under their own number for it. It's shown
  with its own author, audience, readers, time and words. Its quotations have their sources' words
  and authors, and neither they nor its answers have a number for a message that the reader can't
  read.
- A quotation is saved as the first place in its source that has its words. For someone who can read
  the source, `before`, `words` and `after` are one unbroken passage of it, cut at eight words on
  each side as described above. For anyone else, `before` and `after` are empty.
- A preview or a request lists the chosen messages and all that the listed ones quote whole, apart
  from those that every recipient can already read, and no other messages. Each comes once, oldest
  first, with its true author and just the named recipients who can't yet read it.
- It lists an excerpt for those who would newly read a message that quotes it, and wouldn't have its
  source. If the requester can't read the source, only its author is counted as having it.
- Working out that list is refused only for an unknown person, company or number, or for over 200
  messages and excerpts. Excerpts that look the same to the requester count once.
- Listed excerpts are shown with their own words, author and new readers, and the viewer's number
  for the source. Those that look the same are one entry, and entries go by author, words and
  number.
- A request saves its list with no consent but the requester's own. Each other author's part of it
  has all of their own messages and excerpts, and nobody else's, nor anyone else's consent. That all
  of that part reaches their view is only tested. Their answer is saved as given.
- Declining takes back the author's approval from exactly those of the requester's other open
  disclosures in that thread that list all the same things of theirs, for at least the same new
  readers. So none of those can be released until that author approves it. An answer changes no
  other disclosure. Where one listed excerpt stands for several sources, this goes by the first
  one's words, and that the rest have the same words is only tested.
- A release succeeds exactly when its requester asks, it's still open, and the author of each listed
  message and excerpt has approved. It then gives the listed messages to the listed people, and no
  message to anyone else. A refused release changes nothing.
- A newcomer joins the company of whoever added them exactly when what was typed counts as that
  company. Which spellings count is only tested. Otherwise their company is what was typed, and
  nobody in the thread has that spelling. They're saved with their own account, and with who added
  them.

**Proved of what's hidden** (src/privacy.stet). A person's *views* are their list of threads, a
thread's summary, a message, a page of messages, a reply audience, a preview and a disclosure. Their
refusals count too: of any of those, and of their own message, request, answer, release or
withdrawal, apart from the quotas. Your views are exactly the same just before and just after:

- a message that you can't read
- a request or a withdrawal, unless you're its requester or one of its authors
- a release, with the same exceptions, if you can read none of its messages afterward
- an author's answer, unless you're that author or the requester

Two more things are proved:

- An author can't tell apart two requests that list the same messages and excerpts of theirs, and
  differ only in what else they list.
- If you can't read an excerpt's source, you're shown nothing of it but the quoted words and their
  author. **But the message that quotes it shows its own `to` and `readers`, and everyone in its
  `to` can read the source.** So you can work out some of its readers.

The rest of what's hidden is only tested:

- That an aside leaves no trace in what's sent after it, such as in a refusal's words. It's proved
  that message numbers never count it.
- That nothing else, such as the order of `consents` or a quota, shows which hidden message an
  excerpt is from, or where in it. It's proved that quotations and lists of excerpts don't.
- That an author can't tell which messages quote them.
- That hidden disclosures don't affect which ones are on a page of your list, their order or the
  cursor. It's proved that each entry shows only what you may know of it.

**Checked on every change,** which isn't saved if the check fails: the quotas, which aren't proved,
and the rules under "Proved for every route that writes". Two of those rules are proved but not
checked again: that names are unique, and that each message has a number.

**Only tested:**

- That each route passes the right caller and inputs to those functions, and sends their answer.
  Outsiders try every route in worlds with and without an aside, a disclosure or an answer.
- That a fair request for a reply audience, or to add someone, is never refused, and that the checks
  on every change never refuse a fair one.
- That no request panics.
- A message's `disclosed_at`, the values of `last_activity` and `awaiting_your_consent`, the order
  in which a release's messages arrive, the order of `new_readers`, that the lists of threads and
  disclosures are complete, and which code a refusal has. Long random negotiations, with several
  companies, late joiners and two threads, are compared with a plain model after every step.
- That a company's name counts as the same just when it matches letter for letter, which is tried on
  every character that has a case. Also that a newcomer's company or name can't differ from another
  in blank characters alone, and that a member is found by name, even if that's an email address.
- What happens in races, crashes and disk failures.
- The largest requests and replies, and data that earlier builds wrote, on the built server.

Nothing stops a reader from retyping what they've read. Nor does anything hide how long a request
takes, or that the server's disk or memory is full. Its operator can read the data's files.
