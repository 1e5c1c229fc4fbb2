// A service where several companies negotiate in one thread, with private asides woven in.
//
// The *_routes.stet files have the handlers, and views.stet builds their replies. state.stet has
// the data, which is in threads.stet, transcript.stet and disclosures.stet. A message is sent by
// posting.stet. A disclosure is listed by disclosure_plan.stet, and then requested, answered and
// released in disclosures.stet. excerpts.stet explains the types that a quotation passes through.
//
// What must never happen, and what stops it:
// - Words reach someone without their author's consent. transcript.stet gives out a message only to
//   its readers, and an excerpt only to the readers of a message that quotes it. Every write has to
//   prove who those may be (invariants.stet).
// - An excerpt gives away more of its source. `Transcript.quoted` has just the words and their
//   author, `excerpts.group_alike` goes by those alone, and privacy.stet proves that the rest of
//   the source changes no view. So the words around a quotation come only from `Transcript.find`.
// - What's shown around a quotation isn't what stood there. `views.quote_view` claims that the
//   three texts are one passage of the source, and context.stet claims where that's cut.
// - An outsider sees a trace of an aside. Numbers, counts and times are kept for each reader, and
//   privacy.stet proves that neither an aside nor its disclosure to others changes their views.
// - A thread has a gap, or points to a hidden message. Every write has to prove that there's no
//   gap, and `views.message` claims that it leaves out a hidden answer or source's number.
// - A reply is offered the wrong audience, or goes to one. `views.reply_audience` and
//   `posting.post` claim the right one.
// - A disclosure reveals more or less than was approved. `disclosure_plan.plan` claims what it
//   lists, `Disclosures.release` claims that it shows just that, and every write has to prove that
//   no list or consent is forged.
// - A request is released although its author has since declined the same things.
//   `Disclosures.answer` claims that declining leaves no such request approved (declines.stet).
// - Someone else can tell what an author answered. `Disclosures.answer` claims that only the author
//   and the requester see a change.
// - A request for consent gives away an aside. An author gets only `Disclosure.known_to`, and
//   privacy.stet proves that the rest makes no difference to them.
// - A member can't be added, or lands in a company that wasn't named. The route looks among all
//   members, and `Viewer.thread_with` claims which company they join.
// - A message is changed or lost. Every write has to prove that none is, and the store syncs each
//   change.
//
// `State.rules` also guards the stored data as the server runs.

import cores
import settings
import system
import server/auth
import server/config
import server/http
import server/members
import server/saved_state
import ./accounts
import ./thread_routes
import ./disclosure_routes
import ./message_routes
import ./privacy
import ./state { database }

fn add_routes(edit router: http.Router<Text>) {
  accounts.add_routes(edit router)
  thread_routes.add_routes(edit router)
  message_routes.add_routes(edit router)
  disclosure_routes.add_routes(edit router)
  router.health("/healthz", () => true)
}

fn sign_in(request: http.SignInRequest) -> auth.SignIn<Text> {
  members.identify_caller(request, database.members())
}

// HOSTS lists the names that the server answers to, and DATA is the folder for its data.
fn main() {
  system.private_file_modes()  // so that this machine's other users can't read what it saves
  host = settings.host("HOST") else "127.0.0.1"
  port = settings.port("PORT") else 8080

  http_config = http.Config {}

  // Check the settings first, since opening the data may upgrade it, and that can't be undone.
  http_config.validate(host)

  // Declining may rewrite a requester's whole quota of disclosures, which is over the default.
  store_options = saved_state.Options { max_change_bytes: 256 << 20 }
  with saved_state.Store = database.open(store_options) {
    cores.each(config.core_count(port), _ => {
      http.serve(
        host,
        port,
        http_config,
        sign_in,
        http.coded_errors,
        add_routes,
        store: database.upkeep(),
      )
    })
  }
}
