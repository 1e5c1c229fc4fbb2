// Proves that hidden things change nothing in what an outsider is shown. Sending a message, and
// each step of a disclosure, claims who the tables then look the same to. These show that such a
// person's views and refusals are the same too. Nothing calls this code.
import error
import ./disclosure_plan { Plan, plan }
import ./disclosures { Disclosures }
import ./excerpts { Excerpt }
import ./listed_excerpts { needed_for_quote, needed_mentions, needed_in_item }
import ./listed_messages { Item, Proposal, items_for }
import ./posting { Draft }
import ./state { State }
import ./threads { Thread, Viewer }
import ./transcript { MessageId, Quote, Transcript }
import ./views { PageSize }

// A refusal could give an aside away too, so those are compared as well.
type Outcome<T> = shown(T) | refused(error.Error)

fn outcome<T>(view: fn() -> T fails error.Error) -> Outcome<T> {
  :shown(view() catch refusal { return :refused(refusal) })
}

spec fn indistinguishable(a: State, b: State, viewer: Viewer) -> Bool {
  a.transcript.looks_like(b.transcript, viewer) and a.disclosures.looks_like(b.disclosures, viewer)
}

// ## Threads

pub proof fn same_summary(a: State, b: State, viewer: Viewer) {
  require indistinguishable(a, b, viewer)
  claim identical(views.thread(a, viewer), views.thread(b, viewer))
}

pub proof fn same_threads(a: State, b: State, account: Str, cursor: Str, limit: PageSize) {
  require identical(a.threads, b.threads)
  require every id: Text, thread: Thread {
    if a.threads.row(id) == thread and threads.viewer_for(account, id, thread) is some(viewer) {
      indistinguishable(a, b, viewer)
    }
  }

  claim if views.thread_page(a, account, cursor, limit) returns first
      and views.thread_page(b, account, cursor, limit) returns second {
    identical(first, second)
  }
}

// ## Messages

pub proof fn same_message(a: Transcript, b: Transcript, viewer: Viewer, number: Int) {
  require a.looks_like(b, viewer)
  claim if outcome(() => views.message(a, viewer, number)) returns first
      and outcome(() => views.message(b, viewer, number)) returns second {
    identical(first, second)
  }
}

pub proof fn same_page(a: Transcript, b: Transcript, viewer: Viewer, after: Size, limit: PageSize) {
  require a.looks_like(b, viewer)
  claim if views.message_page(a, viewer, after, limit) returns first
      and views.message_page(b, viewer, after, limit) returns second {
    identical(first, second)
  }
}

pub proof fn same_reply_audience(a: Transcript, b: Transcript, viewer: Viewer, numbers: [Int]) {
  require a.looks_like(b, viewer)
  claim if outcome(() => views.reply_audience(a, viewer, numbers)) returns first
      and outcome(() => views.reply_audience(b, viewer, numbers)) returns second {
    identical(first, second)
  }
}

// Any request that names messages finds the same ones, or is refused in the same words.
pub proof fn same_lookup(a: Transcript, b: Transcript, viewer: Viewer, numbers: [Int]) {
  require a.looks_like(b, viewer)
  claim (a.named(viewer, numbers) succeeds) == (b.named(viewer, numbers) succeeds)
  claim if a.named(viewer, numbers) returns first and b.named(viewer, numbers) returns second {
    identical(first, second)
  }

  claim if a.named(viewer, numbers) fails first and b.named(viewer, numbers) fails second {
    identical(first, second)
  }
}

// The viewer's own draft becomes the same message, or gets the same refusal.
pub proof fn same_draft(a: Transcript, b: Transcript, viewer: Viewer, draft: Draft, now: Moment) {
  require a.looks_like(b, viewer)
  claim if outcome(() => posting.compose(a, viewer, draft, now)) returns first
      and outcome(() => posting.compose(b, viewer, draft, now)) returns second {
    identical(first, second)
  }

  same_lookup(a, b, viewer, draft.answers)
  same_lookup(a, b, viewer, draft.quotes.map(quotation => quotation.message))
}

// ## Disclosures

proof fn covers_alike(
  a: Transcript,
  b: Transcript,
  viewer: Viewer,
  proposal: Proposal,
  items: [Item],
) {
  require a.looks_like(b, viewer)
  require every item in items { a.find(viewer, item.message) is not none }
  require proposal.is_covered_by(a, viewer, items.map(item => item.message))
  claim proposal.is_covered_by(b, viewer, items.map(item => item.message))
}

proof fn same_items(a: Transcript, b: Transcript, viewer: Viewer, proposal: Proposal) {
  require a.looks_like(b, viewer)
  claim if outcome(() => items_for(a, viewer, proposal)) returns first
      and outcome(() => items_for(b, viewer, proposal)) returns second {
    identical(first, second)
  }

  prove a.first_unknown(viewer, proposal.messages) == b.first_unknown(viewer, proposal.messages)

  if items_for(a, viewer, proposal) returns items { covers_alike(a, b, viewer, proposal, items) }
  if items_for(b, viewer, proposal) returns items { covers_alike(b, a, viewer, proposal, items) }
  if items_for(a, viewer, proposal) returns first
      and items_for(b, viewer, proposal) returns second {
    prove every item in first { second.map(it => it.message).has(item.message) }
    prove every item in second { first.map(it => it.message).has(item.message) }
    prove every item in first { second.has(item) }
    prove every item in second { first.has(item) }
    same_members_sorted(first, second, (x, y) => Int(x.message) < Int(y.message))
  }
}

proof fn same_quoted(
  a: Transcript,
  b: Transcript,
  viewer: Viewer,
  quote: Quote,
  quoted_in: MessageId?,
) {
  require a.looks_like(b, viewer)
  claim if a.quoted(viewer, quote, quoted_in) returns first
      and b.quoted(viewer, quote, quoted_in) returns second {
    identical(first, second)
  }
}

proof fn same_needed_for_quote(
  a: Transcript,
  b: Transcript,
  viewer: Viewer,
  items: [Item],
  item: Item,
  quote: Quote,
) {
  require a.looks_like(b, viewer)
  claim if needed_for_quote(a, viewer, items, item, quote) returns first
      and needed_for_quote(b, viewer, items, item, quote) returns second {
    identical(first, second)
  }

  same_quoted(a, b, viewer, quote, item.message)
}

proof fn same_needed_in_item(
  a: Transcript,
  b: Transcript,
  viewer: Viewer,
  items: [Item],
  item: Item,
) {
  require a.looks_like(b, viewer)
  claim if needed_in_item(a, viewer, items, item) returns first
      and needed_in_item(b, viewer, items, item) returns second {
    identical(first, second)
  }

  prove every quote: Quote {
    if needed_for_quote(a, viewer, items, item, quote) returns first
        and needed_for_quote(b, viewer, items, item, quote) returns second {
      identical(first, second)
    }
  } by {
    same_needed_for_quote(a, b, viewer, items, item, quote)
  }
}

proof fn same_needed_mentions(a: Transcript, b: Transcript, viewer: Viewer, items: [Item]) {
  require a.looks_like(b, viewer)
  claim if needed_mentions(a, viewer, items) returns first
      and needed_mentions(b, viewer, items) returns second {
    identical(first, second)
  }

  prove every item in items {
    if needed_in_item(a, viewer, items, item) returns first
        and needed_in_item(b, viewer, items, item) returns second {
      identical(first, second)
    }
  } by {
    same_needed_in_item(a, b, viewer, items, item)
  }
}

proof fn same_saved_mentions(
  a: Transcript,
  b: Transcript,
  viewer: Viewer,
  items: [Item],
  listed: [Excerpt],
) {
  require a.looks_like(b, viewer)
  claim if views.saved_mentions(a, viewer, items, listed) returns first
      and views.saved_mentions(b, viewer, items, listed) returns second {
    identical(first, second)
  }

  prove every quote: Quote, quoted_in: MessageId? {
    if a.quoted(viewer, quote, quoted_in) returns first
        and b.quoted(viewer, quote, quoted_in) returns second {
      identical(first, second)
    }
  } by {
    same_quoted(a, b, viewer, quote, quoted_in)
  }
}

pub proof fn same_plan(a: Transcript, b: Transcript, viewer: Viewer, proposal: Proposal) {
  require a.looks_like(b, viewer)
  claim if outcome(() => plan(a, viewer, proposal)) returns first
      and outcome(() => plan(b, viewer, proposal)) returns second {
    identical(first, second)
  }

  same_items(a, b, viewer, proposal)
  if items_for(a, viewer, proposal) returns items { same_needed_mentions(a, b, viewer, items) }
}

pub proof fn same_preview(a: Transcript, b: Transcript, viewer: Viewer, proposal: Proposal) {
  require a.looks_like(b, viewer)
  claim if outcome(() => views.preview(a, viewer, proposal)) returns first
      and outcome(() => views.preview(b, viewer, proposal)) returns second {
    identical(first, second)
  }

  same_plan(a, b, viewer, proposal)
  if plan(a, viewer, proposal) returns listed {
    same_saved_mentions(a, b, viewer, listed.items, listed.excerpts)
  }
}

pub proof fn same_disclosure(a: State, b: State, viewer: Viewer, id: Str) {
  require indistinguishable(a, b, viewer)
  claim if outcome(() => views.disclosure(a, viewer, id)) returns first
      and outcome(() => views.disclosure(b, viewer, id)) returns second {
    identical(first, second)
  }

  if a.disclosures.find(viewer, id) is some(known) {
    same_saved_mentions(a.transcript, b.transcript, viewer, known.items, known.excerpts)
  }
}

// Every request that names a disclosure and may change it. Add a case for each new one.
pub type Step = answer(approves: Bool) | release | withdraw

fn take_step(edit state: State, viewer: Viewer, id: Str, step: Step, now: Moment) {
  match step {
    :answer(approves) => state.disclosures.answer(state.transcript, viewer, id, approves)
    :release => state.disclosures.release(edit state.transcript, viewer, id, now)
    :withdraw => state.disclosures.withdraw(viewer, id)
  }
}

// Each of the viewer's own steps goes through in both, or gets the same refusal. So trying to
// release a disclosure doesn't tell an author whether there are other authors, or what they
// answered.
pub fn same_refusal(
  edit a: State,
  edit b: State,
  viewer: Viewer,
  id: Str,
  step: Step,
  now: Moment,
) -> ProofOnly<Bool> fails nothing {
  proved require indistinguishable(a, b, viewer)
  claim result

  first = outcome(() => take_step(edit a, viewer, id, step, now))
  second = outcome(() => take_step(edit b, viewer, id, step, now))
  proof_only(identical(first, second))
}

// An author can't tell two requests apart if they list the same messages and excerpts of theirs,
// whatever else each one lists.
pub fn same_when_asked(
  edit a: Disclosures,
  edit b: Disclosures,
  author: Viewer,
  requester: Viewer,
  id: Str,
  first: Plan,
  second: Plan,
  now: Moment,
) fails nothing {
  proved require a.looks_like(b, author) and author.name != requester.name
  proved require first.items.filter(item => item.author == author.name)
    == second.items.filter(item => item.author == author.name)
  proved require first.excerpts.filter(excerpt => excerpt.author == author.name)
    == second.excerpts.filter(excerpt => excerpt.author == author.name)
  claim if (old a).awaiting(author) returns _
      and (old b).awaiting(author) returns _
      and a.awaiting(author) returns _
      and b.awaiting(author) returns _ {
    a.looks_like(b, author)
  }

  prove (any item in first.items { item.author == author.name })
    == any item in second.items { item.author == author.name }
  prove (any excerpt in first.excerpts { excerpt.author == author.name })
    == any excerpt in second.excerpts { excerpt.author == author.name }

  // Only the requester sees whether it's refused.
  a.request(requester, id, first, now) catch _ {}
  b.request(requester, id, second, now) catch _ {}
}
