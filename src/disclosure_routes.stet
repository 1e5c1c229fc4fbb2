// The routes for disclosures. Each read only passes its inputs to views.stet.
import json { Json }
import server/http { Request, Response, SignedIn }
import server/verbs { Verbs }
import ./disclosure_plan
import ./listed_messages { Proposal }
import ./state { database, new_id }
import ./views { DisclosurePage, PageSize, Preview }

pub fn add_routes(edit router: http.Router<Text>) {
  router.read("POST /threads/:id/disclosure-preview", preview)
  router.write("POST /threads/:id/disclosures", ask)
  router.read("GET /threads/:id/disclosures", list)
  router.read("GET /threads/:id/disclosures/:disclosure", show)
  router.write("POST /threads/:id/disclosures/:disclosure/release", release)
  router.write("POST /threads/:id/disclosures/:disclosure/withdraw", withdraw)

  // Declining may rewrite a requester's whole quota of disclosures, and mustn't be stopped for it.
  router.with(http.Options { cpu: 20s, memory: 2 << 30 }, group => {
    group.write("PUT /threads/:id/disclosures/:disclosure/consent", answer)
  })
}

fn preview(caller: SignedIn<Text>, request: Request, id: Str, proposal: Proposal) -> Preview {
  database.read(
    request,
    state => views.preview(state.transcript, state.viewer(caller.id, id), proposal),
  )
}

fn ask(caller: SignedIn<Text>, request: Request, id: Str, proposal: Proposal) -> Response {
  disclosure = new_id()
  database.write(request, caller, (state, tx) => {
    requester = state.viewer(tx.user_id, id)
    plan = disclosure_plan.plan(state.transcript, requester, proposal)
    state.disclosures.request(requester, disclosure, plan, tx.now)
    http.json_of(201, views.disclosure(state, requester, disclosure))
  })
}

data Wanted is http.Query { cursor: Text = "", limit: PageSize = 50 }

fn list(caller: SignedIn<Text>, request: Request, id: Str, wanted: Wanted) -> DisclosurePage {
  database.read(request, state => {
    views.disclosure_page(state, state.viewer(caller.id, id), wanted.cursor, wanted.limit)
  })
}

// An author's view can take 50 MB, which is too slow to write as JSON outside the read.
fn show(caller: SignedIn<Text>, request: Request, id: Str, disclosure: Str) -> Response {
  database.read(request, state => {
    http.json_of(200, views.disclosure(state, state.viewer(caller.id, id), disclosure))
  })
}

data Answer is Json { approve: Bool }

fn answer(
  caller: SignedIn<Text>,
  request: Request,
  id: Str,
  disclosure: Str,
  given: Answer,
) -> Response {
  database.write(request, caller, (state, tx) => {
    author = state.viewer(tx.user_id, id)
    state.disclosures.answer(state.transcript, author, disclosure, given.approve)
    http.empty(204)
  })
}

fn release(caller: SignedIn<Text>, request: Request, id: Str, disclosure: Str) -> Response {
  database.write(request, caller, (state, tx) => {
    requester = state.viewer(tx.user_id, id)
    state.disclosures.release(edit state.transcript, requester, disclosure, tx.now)
    http.empty(204)
  })
}

fn withdraw(caller: SignedIn<Text>, request: Request, id: Str, disclosure: Str) -> Response {
  database.write(request, caller, (state, tx) => {
    requester = state.viewer(tx.user_id, id)
    state.disclosures.withdraw(requester, disclosure)
    http.empty(204)
  })
}
