// The routes for threads and their participants.
import error
import json { Json }
import server/http { Request, Response, SignedIn }
import server/verbs { Verbs }
import ./state { database, new_id }
import ./threads { Label, Participant, Thread }
import ./views { PageSize, ThreadPage, ThreadView }

pub fn add_routes(edit router: http.Router<Text>) {
  router.write("POST /threads", open)
  router.read("GET /threads", list)
  router.read("GET /threads/:id", show)
  router.write("POST /threads/:id/participants", add_participant)
}

data NewThread is Json { title: Label, company: Label }

fn open(caller: SignedIn<Text>, request: Request, new: NewThread) -> Response {
  id = new_id()
  database.write(request, caller, (state, tx) => {
    name = error.found(tx.members.get(tx.user_id)).name
    opener = Participant { account: tx.user_id, name, company: new.company }
    state.threads.insert(id, Thread { title: new.title, opened_at: tx.now, participants: [opener] })
    http.json_of(201, views.thread(state, state.viewer(tx.user_id, id)))
  })
}

data Wanted is http.Query { cursor: Text = "", limit: PageSize = 50 }

fn list(caller: SignedIn<Text>, request: Request, wanted: Wanted) -> ThreadPage {
  database.read(request, state => views.thread_page(state, caller.id, wanted.cursor, wanted.limit))
}

fn show(caller: SignedIn<Text>, request: Request, id: Str) -> ThreadView {
  database.read(request, state => views.thread(state, state.viewer(caller.id, id)))
}

type Name = Text where it.size <= threads.max_name_bytes
data Newcomer is Json { name: Name, company: Label }

fn add_participant(caller: SignedIn<Text>, request: Request, id: Str, new: Newcomer) -> Response {
  database.write(request, caller, (state, tx) => {
    viewer = state.viewer(tx.user_id, id)

    // No name is verified here, so an email address counts without being confirmed.
    member = tx.members.any_by_name(new.name)
      else fail error.bad_request("Nobody has signed up with that name.", code: "unknown_person")
    state.threads.put(id, viewer.thread_with(member.id, member.name, new.company))
    http.json_of(201, views.thread(state, state.viewer(tx.user_id, id)))
  })
}
