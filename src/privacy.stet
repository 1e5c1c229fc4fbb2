// Proves that an aside changes nothing in what an outsider is shown. `posting.post` claims that
// the transcript looks to an outsider as it did before, and these show that their views then do
// too. Nothing calls this code.
import error
import ./state { State }
import ./threads { Viewer }
import ./transcript { Transcript }
import ./views { PageSize }

// A refusal could give an aside away too, so those are compared as well.
type Outcome<T> = shown(T) | refused(error.Error)

fn outcome<T>(view: fn() -> T fails error.Error) -> Outcome<T> {
  :shown(view() catch refusal { return :refused(refusal) })
}

pub proof fn same_summary(a: State, b: State, viewer: Viewer) {
  require a.transcript.looks_like(b.transcript, viewer), identical(a.disclosures, b.disclosures)
  claim identical(views.thread(a, viewer), views.thread(b, viewer))
}

pub proof fn same_message(a: Transcript, b: Transcript, viewer: Viewer, number: Int) {
  require a.looks_like(b, viewer)
  claim if outcome(() => views.message(a, viewer, number)) returns first
      and outcome(() => views.message(b, viewer, number)) returns second {
    identical(first, second)
  }
}

pub proof fn same_page(a: Transcript, b: Transcript, viewer: Viewer, after: Size, limit: PageSize) {
  require a.looks_like(b, viewer)
  claim if views.message_page(a, viewer, after, limit) returns first
      and views.message_page(b, viewer, after, limit) returns second {
    identical(first, second)
  }
}

pub proof fn same_reply_audience(a: Transcript, b: Transcript, viewer: Viewer, numbers: [Int]) {
  require a.looks_like(b, viewer)
  claim if views.reply_audience(a, viewer, numbers) returns first
      and views.reply_audience(b, viewer, numbers) returns second {
    identical(first, second)
  }
}

// Any request that names a message finds the same one, or is refused in the same words.
pub proof fn same_lookup(a: Transcript, b: Transcript, viewer: Viewer, number: Int) {
  require a.looks_like(b, viewer)
  claim if outcome(() => a.named(viewer, number)) returns first
      and outcome(() => b.named(viewer, number)) returns second {
    identical(first, second)
  }
}
