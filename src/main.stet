// A service where several companies negotiate in one thread, with private asides woven in. The
// *_routes.stet files have the handlers, views.stet builds their replies, and state.stet has the
// data.
//
// What must never happen, and what stops it:
// - Words reach someone without their author's consent. transcript.stet gives out a message only to
//   its readers, its rules refuse any other reader, and `posting.post` claims who gains one.
// - An outsider sees a trace of an aside. Numbers, counts and times are kept for each reader, and
//   privacy.stet proves that an aside doesn't change their views.
// - A thread has a gap, or points to a hidden message. The transcript's rules refuse a gap or an
//   unreadable quotation, and `views.message` leaves out a hidden answer.
// - A reply is offered the wrong audience. `views.reply_audience` claims the right one.
// - A disclosure reveals more or less than was approved. `Disclosures.release` claims that it
//   doesn't, and the rules in disclosures.stet keep its list and its consents from being forged.
// - A request for consent gives away an aside. An author gets only `Disclosure.known_to`.
// - A message is changed or lost. The transcript's rules refuse that, and the store syncs each
//   change.

import cores
import settings
import system
import server/auth
import server/config
import server/http
import server/members
import server/saved_state
import ./accounts
import ./thread_routes
import ./disclosure_routes
import ./message_routes
import ./privacy
import ./state { database }

fn add_routes(edit router: http.Router<Text>) {
  accounts.add_routes(edit router)
  thread_routes.add_routes(edit router)
  message_routes.add_routes(edit router)
  disclosure_routes.add_routes(edit router)
  router.health("/healthz", () => true)
}

fn sign_in(request: http.SignInRequest) -> auth.SignIn<Text> {
  members.identify_caller(request, database.members())
}

// HOSTS lists the names that the server answers to, and DATA is the folder for its data.
fn main() {
  system.private_file_modes()  // so that this machine's other users can't read what it saves
  host = settings.host("HOST") else "127.0.0.1"
  port = settings.port("PORT") else 8080

  http_config = http.Config {}

  // Check the settings first, since opening the data may upgrade it, and that can't be undone.
  http_config.validate(host)
  with saved_state.Store = database.open() {
    cores.each(config.core_count(port), _ => {
      http.serve(
        host,
        port,
        http_config,
        sign_in,
        http.coded_errors,
        add_routes,
        store: database.upkeep(),
      )
    })
  }
}
