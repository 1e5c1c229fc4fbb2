// What a caller is sent. These have their own types, so that a field that's added to a stored row
// isn't sent by accident.
import json { Json }
import ./state { State }
import ./threads { Viewer, viewer_for }

pub type PageSize = Int where 1 <= it <= 100

pub data ParticipantView { name: Text, company: Text, added_by: Text? }
pub ParticipantView is Json { writes_null = true }

pub data ThreadView {
  id: Text,
  title: Text,
  opened_at: Moment,
  participants: List<ParticipantView>,
}

pub ThreadView is Json { writes_null = true }

pub fn thread(viewer: Viewer) -> ThreadView {
  ThreadView {
    id: viewer.thread_id,
    title: viewer.thread.title,
    opened_at: viewer.thread.opened_at,
    participants: viewer.thread.participants.map(person => ParticipantView {
      name: person.name,
      company: person.company,
      added_by: person.added_by,
    }),
  }
}

pub data ThreadPage { threads: List<ThreadView>, next: Text? }
pub ThreadPage is Json { writes_null = true }

// The account's threads, with the one that was opened last first.
pub fn thread_page(state: State, account: Str, cursor: Str, limit: PageSize) -> ThreadPage {
  rows = state.threads.all_by(it => it.participant).under(account).reversed()
  page = rows.page(cursor, limit, (id, row) => thread(try viewer_for(account, id, row)))
  ThreadPage { threads: page.items, next: page.next }
}
