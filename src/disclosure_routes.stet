// The routes for disclosures. Each read only passes its inputs to views.stet.
import server/http { Request, SignedIn }
import server/verbs { Verbs }
import ./disclosure_plan { Proposal }
import ./state { database }
import ./views { Preview }

pub fn add_routes(edit router: http.Router<Text>) {
  router.read("POST /threads/:id/disclosure-preview", preview)
}

fn preview(caller: SignedIn<Text>, request: Request, id: Str, proposal: Proposal) -> Preview {
  database.read(
    request,
    state => views.preview(state.transcript, state.viewer(caller.id, id), proposal),
  )
}
