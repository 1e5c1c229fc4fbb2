// The routes for threads and their participants.
import error
import json { Json }
import server/http { Request, Response, SignedIn }
import server/verbs { Verbs }
import ./state { database, new_id }
import ./threads { Label, Participant, Thread }

pub fn add_routes(edit router: http.Router<Text>) { router.write("POST /threads", open) }

data NewThread is Json { title: Label, company: Label }
data Opened is Json { id: Text, title: Text }

fn open(caller: SignedIn<Text>, request: Request, new: NewThread) -> Response {
  id = new_id()
  database.write(request, caller, (state, tx) => {
    name = error.found(tx.members.get(tx.user_id)).name
    opener = Participant { account: tx.user_id, name, company: new.company }
    state.threads.insert(id, Thread { title: new.title, opened_at: tx.now, participants: [opener] })
    http.json_of(201, Opened { id, title: new.title })
  })
}
