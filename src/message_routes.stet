// The routes for messages. Each read only passes its inputs to views.stet.
import server/http { Request, Response, SignedIn }
import server/verbs { Verbs }
import ./posting { Draft }
import ./state { database }
import ./views { MessageView, PageSize, ReplyAudience }

pub fn add_routes(edit router: http.Router<Text>) {
  router.write("POST /threads/:id/messages", send)
  router.read("GET /threads/:id/messages", list)
  router.read("GET /threads/:id/messages/:number", show)
  router.read("GET /threads/:id/reply-audience", reply_audience)
}

fn send(caller: SignedIn<Text>, request: Request, id: Str, draft: Draft) -> Response {
  database.write(request, caller, (state, tx) => {
    author = state.viewer(tx.user_id, id)
    number = posting.post(edit state.transcript, author, draft, tx.now)
    http.json_of(201, views.message(state.transcript, author, number))
  })
}

data Wanted is http.Query { after: Size = 0, limit: PageSize = 50 }

// A page can take 22 MB, which is nearly too slow to write as JSON outside the read.
fn list(caller: SignedIn<Text>, request: Request, id: Str, wanted: Wanted) -> Response {
  database.read(request, state => {
    viewer = state.viewer(caller.id, id)
    http.json_of(200, views.message_page(state.transcript, viewer, wanted.after, wanted.limit))
  })
}

fn show(caller: SignedIn<Text>, request: Request, id: Str, number: Int) -> MessageView {
  database.read(
    request,
    state => views.message(state.transcript, state.viewer(caller.id, id), number),
  )
}

type SourceNumbers = List<Int> where 1 <= it.size <= 30
data Sources is http.Query { message: SourceNumbers }

fn reply_audience(
  caller: SignedIn<Text>,
  request: Request,
  id: Str,
  sources: Sources,
) -> ReplyAudience {
  database.read(request, state => {
    views.reply_audience(state.transcript, state.viewer(caller.id, id), sources.message)
  })
}
