# Side Talk

Side Talk is an HTTP service where several companies negotiate a contract in one thread. Each
message names its audience, so a buyer and her lawyer can confer in the middle of the discussion.
Such a private message is an *aside*. Everyone else gets a seamless thread with no trace of it.

An aside can be *disclosed* to more people later. One of its readers requests that, its author and
the authors that it quotes each approve or decline, and the requester releases it once they have all
approved. If it quotes only part of a message, just those words go with it, as an *excerpt*.

SPEC.md has the brief, and NOTES.md has the rules. Read [the warnings](#before-you-rely-on-it)
before you use it for a real negotiation.

## Trying it

Build the server and start it. It listens on `HOST` and `PORT` (127.0.0.1 and 8080), and keeps its
data in the folder `DATA` (data).

```sh
stet build && tmp/main
```

Run the rest in a second shell, with curl 7.82 or later and Python 3. It needs a server that has no
accounts yet. Ann buys for Acme, Al is her lawyer, and Sue sells for Globex. They sign up, and Ann
opens a thread for the three of them.

```sh
url=http://127.0.0.1:8080
field() { python3 -c "import json, sys; print(json.load(sys.stdin)['$1'])"; }
join() { curl -s $url/join --json "{\"name\": \"$1\", \"password\": \"a long password\"}" | field token; }
as() { token=$1 route=$2; shift 2; curl -s -w '\n' -H "Authorization: Bearer $token" "$url$route" "$@"; }
ann=$(join ann) al=$(join al) sue=$(join sue)

t=/threads/$(as $ann /threads --json '{"title": "Sale of the mill", "company": "Acme"}' | field id)
as $ann $t/participants --json '{"name": "al", "company": "Acme"}' > /dev/null
as $ann $t/participants --json '{"name": "sue", "company": "Globex"}' > /dev/null
```

Al advises Acme. Ann replies to "widest", which is everyone who can read the message that she
quotes. Sue's thread is still empty.

```sh
as $al $t/messages --json '{"to": {"companies": ["Acme"]}, "text": "The roof is unsound."}' > /dev/null
as $ann $t/messages --json '{"to": "widest", "text": "Then 7 is fair.", "quotes": [{"message": 1, "words": "unsound"}]}' > /dev/null
as $sue $t/messages
```
```json
{"messages":[],"count":0}
```

Ann asks to show Sue her reply. It quotes a word of Al's, so she can't release it yet.

```sh
d=$t/disclosures/$(as $ann $t/disclosures --json '{"messages": [2], "to": {"people": ["sue"]}}' | field id)
as $ann $d/release -X POST
```
```json
{"error":"consent_missing","message":"Not every author has approved."}
```

Al approves, Ann releases it, and Sue looks again. This time the JSON is shown with line breaks
added, and your times will differ.

```sh
as $al $d/consent -X PUT --json '{"approve": true}'
as $ann $d/release -X POST
as $sue $t/messages
```
```json
{"messages":[{
  "number":1,"author":"ann","to":["ann","al"],"readers":["ann","al","sue"],"text":"Then 7 is fair.",
  "sent_at":"2027-01-09T10:00:01.250Z","disclosed_at":"2027-01-09T10:00:04.750Z","answers":[],
  "quotes":[{"number":null,"author":"al","words":"unsound","before":"","after":""}]
}],"count":1}
```

Ann's message 2 is Sue's message 1. Sue gets the one word that Al agreed to, and none of the rest of
his message.

## Routes

`POST /join` and `POST /login` take a `name` and a `password`, and return a bearer `token`, which
`POST /logout` ends. The routes below all need one. `T` stands for `/threads/:id`, and `D` for
`T/disclosures/:id`.

| Route | Input | What it does |
|-|-|-|
| `POST /threads` | `title`, `company` | Opens a thread, with you in that company |
| `GET /threads` | `?cursor`, `?limit` | Lists your threads, newest first |
| `GET T` | | Shows its participants, and your own `message_count`, `last_activity` and `awaiting_your_consent` |
| `POST T/participants` | `name`, `company` | Adds someone to your company, or as the first person of a new one |
| `POST T/messages` | `to`, `text`, and optionally `answers` and `quotes` | Sends a message |
| `GET T/messages` | `?after`, `?limit` | Lists your messages after that number |
| `GET T/messages/:number` | | Shows one |
| `GET T/reply-audience` | `?message=1&message=4` | Names everyone that a reply to all of those may go to |
| `POST T/disclosure-preview` | `messages`, `to` | Lists what disclosing those would reveal, and to whom. It tells nobody |
| `POST T/disclosures` | `messages`, `to` | Fixes that list, and asks its authors for consent |
| `GET T/disclosures` | `?cursor`, `?limit` | Lists those that you requested or were asked about |
| `GET D` | | Shows one: all of it to its requester, and to an author just their own messages and excerpts |
| `PUT D/consent` | `approve` | Approves or declines, which you can change later. Declining can take back [other approvals](#what-consent-covers) too |
| `POST D/release` | | Reveals the messages, once every author has approved. It's for the requester |
| `POST D/withdraw` | | Drops the request. It's for the requester |

- **Message numbers are your own.** Your message 4 may be someone else's 2. Every number that you
  send or are sent is in your numbering.
- **`to`** is `"everyone"`, `{"people": […]}` or `{"companies": […]}`. A reply may also say
  `"widest"`. A reply to anyone outside that gets 409 `audience_too_wide`.
- **`answers`** is a list of numbers. **`quotes`** is a list such as
  `[{"message": 1, "words": "The roof"}]`, where leaving out `words` quotes the whole message. The
  quoted message is the quotation's *source*.
- **`before` and `after`** come with `number`, `author` and `words` in each of the `quotes` of a
  message that you're shown. They're the source's own text on either side of the quoted words,
  spaces and all. A side with more than eight words is cut at the far edge of the eighth, and one
  with nothing to show is `""`. Only a space, a tab, a line feed or a carriage return ends a word,
  so a run of Chinese is one word however long it is. What's left of a word that's quoted in part
  counts too. If the words appear more than once, the first place counts.
- **`excerpts`** comes with `messages` in a preview, a request's response and `GET D`. Each has
  `number`, `author`, `words` and `new_readers`. An excerpt's source stays private, unless you name
  it in `messages` too. A quotation of a whole message brings that message.
- **A null `number`,** in an excerpt or a message's `quotes`, means that you can't read the source.
  The quotation's `before` and `after` are then `""`, whatever stood there, since its author agreed
  to show you only the quoted words. If the source reaches you later, you get all three.
- **A refusal** is an error response, with a code in `error` and a `message`. What you may not know
  of gets the same refusal as what doesn't exist.
- **A write** that's retried within a day with the same `idempotency-key` header is done once. If
  its response was too large to keep, the retry gets 409 `already_done`. If you reuse a key for
  another request, that gets 409 `key_reused`.

## Limits

- A thread has up to 50 people.
- A message has up to 10,000 bytes, 20 answers and 10 quotations. A reply audience takes up to 30
  numbers.
- A disclosure has up to 200 messages and excerpts, as its requester sees them.
- A page has 50 items by default, and up to 100.
- One account may open 1,000 threads, send 100,000 messages and request 10,000 disclosures. Those
  may list 1,000,000 names in all, counting the author and the new readers of each message and
  excerpt, which is 100 of the largest.

## Before you rely on it

### Who is in a thread

- **People and companies aren't verified, so check who is in a company before you write to it.** The
  buyer can add a listener as "Globex" first, who then adds the seller, and hears what she sends to
  her own company. Or he can add one to "GIobex", with a capital I, or under a name with a Cyrillic
  letter. The thread's `participants` show each person's company, and who added them.
- **Anyone can sign up under someone else's email address.** An address is no more verified than any
  other name, so ask people for their account's name before you add them.
- **A look-alike account can keep the real one out of a thread.** Once "l ex" has been added, adding
  "lex" gets 409 `look_alike`, and nobody can be removed.
- **Some letters aren't paired with their other case.** Case is otherwise ignored when you add
  someone. But Turkish "ı" and "İ" aren't paired with "I" and "i", so "Işık" and "IŞIK" are two
  companies, or two members. Nor do account names pair the long s, "ſ", with "S", so "SX" doesn't
  find "ſx".

### What consent covers

- **An excerpt's author consents without seeing the message that quotes them.** They're shown their
  own words and who would read them, but not what's said about those words.
- **Declining doesn't take back every approval.** It takes back yours from the same requester's
  other open disclosures in that thread, if they list everything of yours that you declined, each
  for at least the same new readers. A message matches only itself, and an excerpt matches any
  excerpt of yours with the same words. Any other approval has to be taken back one by one, such as
  one for another requester, for fewer people or for only some of those things.
- **An excerpt's reader can work out some of who can read its source.** The message that quotes it
  shows its own `to` and `readers`, and everyone in its `to` can read the source.
- **Nothing stops a reader from retyping what they've read.**
- **Marks that change the direction of text are passed on as written,** since Arabic and Hebrew need
  some of them. A client that doesn't show them may display "81" as "18".

### Running the server

- **Anyone who can reach the server may sign up, and one account can fill a small server.** Its
  quotas come to over 2 GB, and the responses that are kept for retries are outside them. A short
  message that quotes 10,000 bytes ten times holds about 117 KB of memory if it's sent with an
  `idempotency-key`, and under 3 KB if not. A stranger can also fill someone's list of threads.
- **Declining can hold up other writers for a second or two,** if it takes back thousands of
  approvals. The answer and all that it takes back are saved together, or not at all. So on a server
  whose memory is full, a very large one can get 507, and has to be given again.
- **After a kill, a log that has lost its end can bring back a consent that was taken back.** The
  server can't tell that from a write that never finished, so it starts without the lost changes.
  After a clean stop, it won't start on such a log.
- **A retry across an upgrade gets its first response, in the old form.** That may lack newer
  fields, such as `before` and `after`. Fetching the message gives them.
- **Nothing hides how long a request takes,** which can depend on what its caller can't see, or that
  the server's disk or memory is full. Its operator can read the data's files.

## What's proved, and what's only tested

`stet prove` checks the proofs, and `stet test --scripts` runs the tests. A proof covers every
input, but only for calls that don't panic, and it takes the store and sign-in on trust. A test
covers just the cases that it tries.

Some of the proofs are about every route that writes, including any that's added later, starting
from an empty store. Those are marked "whatever the route" below. The others are about the functions
that today's routes call. That each route passes those functions the right caller and inputs, and
sends their answer, is only tested.

### Nobody reads your words without your consent

It's proved, whatever the route, that whoever can read a message was sent it, or was named for it in
a released disclosure that its author approved. They can also read each message that it quotes,
unless the quotation is an excerpt. In that case they wrote it, or its author approved those very
words for them in a released disclosure.

It's also proved, whatever the route, that nobody writes, requests, consents or closes a disclosure
in another's name. What a disclosure lists never changes, and once it's closed, nothing in it does.
Everything in a released one was approved, and its messages have reached all who were named.

### Your thread is complete, and has no gaps

It's proved, whatever the route, that a message never changes. Your numbers run from 1 with no gaps,
name each of your messages once, and never change.

It's proved that a message within the limits is accepted just when the people, messages and words
that it names are there, and everyone that it's for can read what it answers or quotes. One to
"widest" also has to be a reply. It's then saved as written, and reaches its author and those that
it's for, and nobody else. A refused one changes nothing. "widest", and the audience that's offered
for a reply, are exactly the participants who can read all that it answers or quotes.

It's proved that you can fetch each of your messages by your own number, and that it has its true
author, audience, readers, time and text. It never gives a number for a message that you can't read.
Each quotation has its source's words and author. If you can read the source, `before`, `words` and
`after` are one unbroken passage of it, found and cut as described above. If you can't, `before` and
`after` are empty.

The values of `disclosed_at` and `last_activity` are only tested. It's also only tested that a fair
request for a reply audience is never refused.

### A disclosure reveals just what was approved

It's proved that a preview or a request lists the chosen messages and all that the listed ones quote
whole, apart from those that every recipient can already read. It lists no others. Each comes once,
oldest first, with its true author and just the recipients who can't yet read it. An excerpt is
listed for those who would newly read a message that quotes it, and wouldn't have its source. If the
requester can't read the source, only its author counts as having it. Excerpts are shown with their
own words, author and new readers, and your own number for the source. Those that look the same are
shown and counted once, in the order that NOTES.md gives. Making the list is refused only for an
unknown person, company or number, or for going over 200.

It's proved that a request is saved with that list, and with no consent but the requester's own.
Each other author's part of it has all of their own messages and excerpts, and none of anyone
else's, nor anyone else's answer. That all of that part reaches their view is only tested.

It's proved that an answer is saved as given, and that declining takes back exactly the approvals
that are described above, so that none of those requests can be released until that author approves
it again. Nothing else changes in any disclosure. Where one excerpt stands for several sources, the
proof goes by the first one's words, and that the rest have the same words is only tested.

It's proved that a release succeeds just when its requester asks, it's still open, and the author of
everything in it has approved. It then gives the listed messages to the listed people, and no
message to anyone else. A refused release changes nothing.

The order in which those messages arrive is only tested. So are the order of `new_readers`, the
count in `awaiting_your_consent`, and that your lists of threads and disclosures are complete.

### Outsiders see no trace

Your *views* are your list of threads, a thread's summary, a message, a page of messages, a reply
audience, a preview and a disclosure. They include any refusal of those, or of your own message,
request, answer, release or withdrawal, unless it's for a quota. It's proved that your views are
exactly the same just before and just after:

- a message that you can't read
- a request or a withdrawal, unless you're its requester or one of its authors
- a release, with the same exceptions, if you can read none of its messages afterward
- an author's answer, unless you're that author or the requester

It's also proved that an author can't tell apart two requests that list the same things of theirs,
and differ only in what else they list. And if you can't read an excerpt's source, you're shown
nothing of it but the quoted words and their author. What you can work out from the quoting
message's `to` is the exception that's given above.

The rest is only tested, by having outsiders try every route with and without an aside, a disclosure
or an answer:

- An aside leaves no trace in what's sent after it, such as in a refusal's words. It's proved only
  that message numbers never count it.
- Nothing else, such as the order of `consents` or a quota, shows which hidden message an excerpt is
  from, or where in it. That's proved only of quotations and lists of excerpts.
- An author can't tell which messages quote them.
- Hidden disclosures don't affect which ones are on a page of your list, their order or the cursor.
  It's proved only that each entry shows no more than you may know of it.

### A newcomer joins the right company

It's proved, whatever the route, that only a participant changes a thread, that nobody drops out of
one, and that no two people in it share a name.

It's proved that a newcomer joins the adder's company just when what was typed counts as that
company. Otherwise their company is what was typed, and nobody in the thread has that spelling.
They're saved with their own account, and with who added them.

Which spellings count is only tested, on every character that has a case. It's also only tested that
names and companies can't differ in blank characters alone, that a member is found by name even if
that's an email address, and that a fair request to add someone is never refused.

### The rest

The quotas aren't proved. They're checked on every change, which isn't saved if the check fails. So
is what's proved "whatever the route", except that names are unique and that each message has a
number. That those checks never refuse a fair change is only tested.

It's only tested that no request panics, which code a refusal has, and what happens in races,
crashes and disk failures. Long random negotiations, with several companies, late joiners and two
threads, are compared with a plain model after every step. The built server is also run on the
largest requests and replies, and on data that earlier builds wrote.

## Finding your way in the code

Start at the top of src/main.stet, which names the main modules, and what enforces each rule.
Most tests are in src/scenes/, and run the whole server in a simulation. src/model.tests has the
plain model, and test/ has the scripts that run the built server.
