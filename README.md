# Side Talk

An HTTP service where several companies discuss a contract in one thread, with private asides woven
in. Each reader gets a seamless thread of their own, with no trace of the asides that they aren't
part of. An aside can be disclosed later, if its author and the authors that it quotes all agree.
SPEC.md has the brief, and NOTES.md has the rules and the open questions.

## Running it

`stet build` writes the server to tmp/main. It listens on `HOST` and `PORT` (127.0.0.1 and 8080),
and keeps its data in the folder `DATA` (data). With it running, try this in a shell:

```sh
url=http://127.0.0.1:8080
field() { python3 -c "import json, sys; print(json.load(sys.stdin)['$1'])"; }
join() { curl -s $url/join --json "{\"name\": \"$1\", \"password\": \"a long password\"}" | field token; }
as() { token=$1 path=$2; shift 2; curl -s -w '\n' -H "Authorization: Bearer $token" "$url$path" "$@"; }
ann=$(join ann) al=$(join al) sue=$(join sue)

t=/threads/$(as $ann /threads --json '{"title": "Sale of the mill", "company": "Acme"}' | field id)
as $ann $t/participants --json '{"name": "al", "company": "Acme"}'
as $ann $t/participants --json '{"name": "sue", "company": "Globex"}'

# Al and Ann confer. Sue's thread is still empty.
as $al $t/messages --json '{"to": {"companies": ["Acme"]}, "text": "The roof is unsound."}'
as $ann $t/messages --json '{"to": "widest", "text": "Then 7 is fair.", "quotes": [{"message": 1}]}'
as $sue $t/messages

# Ann wants Sue to see her message. It quotes Al, so he has to agree.
d=$t/disclosures/$(as $ann $t/disclosures --json '{"messages": [2], "to": {"people": ["sue"]}}' | field id)
as $al $d/consent -X PUT --json '{"approve": true}'
as $ann $d/release -X POST
as $sue $t/messages
```

## Routes

`POST /join` and `POST /login` take a `name` and a `password`, and return a bearer `token`, which
`POST /logout` ends. The routes below all need one. `T` stands for `/threads/:id`, and `D` for
`T/disclosures/:id`.

| Route | Input | What it does |
|-|-|-|
| `POST /threads` | `title`, `company` | Opens a thread, with you in that company |
| `GET /threads` | `?cursor`, `?limit` | Lists your threads, newest first |
| `GET T` | | Shows its participants, and your own `message_count`, `last_activity` and `awaiting_your_consent` |
| `POST T/participants` | `name`, `company` | Adds someone to your company, or as the first person of a new one |
| `POST T/messages` | `to`, `text`, and optionally `answers` and `quotes` | Sends a message |
| `GET T/messages` | `?after`, `?limit` | Lists your messages after that number |
| `GET T/messages/:number` | | Shows one |
| `GET T/reply-audience` | `?message=1&message=4` | Names everyone that a reply to all of those may go to |
| `POST T/disclosure-preview` | `messages`, `to` | Lists what disclosing those would reveal, and to whom. It tells nobody |
| `POST T/disclosures` | `messages`, `to` | Fixes that list, and asks its authors for consent |
| `GET T/disclosures` | `?cursor`, `?limit` | Lists those that you requested or were asked about |
| `GET D` | | Shows one: all of it to its requester, and to an author just their own messages |
| `PUT D/consent` | `approve` | Gives, refuses or takes back your consent |
| `POST D/release` | | Reveals the messages, once every author has approved. It's for the requester |
| `POST D/withdraw` | | Drops the request. It's for the requester |

- **Message numbers are your own.** Your message 4 may be someone else's 2. Every number that you
  send or are sent is in your numbering.
- **`to`** is `"everyone"`, `{"people": […]}` or `{"companies": […]}`. A reply may also say
  `"widest"`. A reply to anyone outside that gets 409 `audience_too_wide`.
- **`answers`** is a list of numbers. **`quotes`** is a list such as
  `[{"message": 1, "words": "The roof"}]`, where leaving out `words` quotes the whole message.
- **A refusal** has a code in `error`, and a `message`. What you may not know of gets the same
  refusal as what doesn't exist.
- **A write** that's retried with the same `idempotency-key` header is done once.

A thread has up to 50 people. A message has up to 10,000 bytes, 20 answers and 10 quotations, a
disclosure up to 200 messages, and a page up to 100 items. One account may open 1,000 threads, send
100,000 messages and request 10,000 disclosures.

## What's proved, checked and tested

Proved for all inputs, for calls that don't panic, and taking the store and sign-in on trust:

- Sending a message gives nobody anything but that message. It goes only to its author and to people
  that it names, and only if they can already read all that it answers or quotes.
- For anyone who can't read the new message, these stay exactly as they were: a thread's summary,
  with its count and time, each message, each page of messages and each reply audience. So does the
  refusal of a number that they don't have.
- The audience that's offered for a reply is exactly the participants who can read all its sources.
- A release succeeds exactly when its requester asks, it's still open, and each listed message's
  author has approved. It then gives the listed messages to the listed people, and nothing to anyone
  else. A refused release changes nothing.
- The part of a disclosure that's picked out for an author, other than its requester, has all of
  their messages in it, and nobody else's messages or consents.

Checked on every change, which isn't saved if it fails: a message has no reader outside its audience
without its author's released consent, its readers can read all that it quotes, only an author sets
their consent, a disclosure's list never changes, and messages and their numbers stay as they were.

Only tested:

- That a disclosure lists the right quoted messages, that a safe message is accepted, and that
  numbers and quotations are shown rightly. Long random negotiations are compared with a plain model.
- That the routes themselves, including the lists of threads and disclosures, hide an aside, and that
  a request for consent does too. Outsiders try every route in worlds with and without the secret.
- Who may add a participant, and what happens in races, crashes and disk failures.
- The largest requests and replies, on the built server.

Nothing stops a reader from retyping what they've read. Nor does anything hide how long a request
takes, or that the server's disk or memory is full. Its operator can read the data's files.
