// Starts the built server and signs people up, for the scripts in test/. Those try what a
// simulation can't show.
import exec
import json { Json }
import settings
import web
import ./api

pub const participants = 50

data Login is Json { name: Text, password: Text }
data Joined is Json { token: Text }

// Starts the server, and waits until it says that it's ready.
pub fn start() -> exec.Child {
  program = settings.program("PROGRAM") else panic("PROGRAM isn't set")
  options = exec.Start { output: :pipe, error: :inherit, overrides: exec.any_environment() }
  :started(server) = exec.start(program, options) else panic("the server didn't start")
  if Exec.stream(server, :output)?.next() is none { panic("the server didn't start") }
  server
}

pub fn name_of(person: Int) -> Text { "{person}".pad_start(64, 'n') }

// `route` is "join" or "login".
pub fn client_for(route: Literal, name: Str, password: Str) -> web.Client {
  url = settings.url("URL") else panic("URL isn't set")
  var client = web.Client { site: web.site(url) }
  login = Login { name, password }
  client.auth =
    web.bearer_from_secret(client.post_json<Joined>("/{route}", json.encode(login)).token, url)
  client
}

pub fn sign_up(person: Int) -> web.Client { client_for("join", name_of(person), "a long password") }

// Opens a thread with the longest title, and the most participants. They have to have signed up.
pub fn open_full_thread(opener: web.Client) -> Text {
  label = "x".repeat(200)
  thread = api.open_thread(opener, label, label)
  for person in 1..participants { api.add(opener, thread, name_of(person), label) }
  thread
}

pub fn timed<T: Owned, E>(what: Literal, action: fn() -> T fails E) -> T {
  began = Clock.monotonic()
  answer = action()
  Console.print("{what}: {Clock.monotonic() - began}")
  answer
}
