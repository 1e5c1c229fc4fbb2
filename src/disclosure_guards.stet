// What every change to the disclosures is checked for as the server runs, including the quotas.
part of disclosures

const max_requested = 10_000

// A short request can list 10,000 names, so a member's disclosures are limited by size as well.
const max_names_listed = 1_000_000

// Returns whether `author` agreed to show their message to `reader`, in a released disclosure.
pub fn Disclosures.has_granted(self, key: (Text, MessageId), author: Str, reader: Str) -> Bool {
  @rows.count_by(it => it.granted, (key.0, key.1, author, reader)) > 0
}

// The part of `State.rules` that's about this table. `is_caller` says whether a name in a thread is
// that of the person who is making the change.
pub fn Disclosures.guard_rules(
  self,
  before: Disclosures,
  edit tx: Tx,
  transcript: Transcript,
  is_caller: fn(Str, Str) -> Bool,
) {
  Disclosures { rows } = self

  is_fixed = rows.all_changes(before.rows, ((thread_id, _), was, now) => match (was, now) {
    (none, some(new)) => is_caller(thread_id, new.requested_by)
    (some(earlier), some(later)) => earlier.requested_by == later.requested_by
      and earlier.items == later.items
      and earlier.excerpts == later.excerpts
    (_, none) => false
  })

  tx.guard_rule("a disclosure stays as its requester made it", is_fixed)

  by_author = rows.all_changes(before.rows, ((thread_id, _), was, now) => {
    now is some(disclosure) and disclosure.consents.all((author, consent) => {
      consent == (was?.consents.get(author) else :waiting) or is_caller(thread_id, author)
    })
  })

  tx.guard_rule("only an author can give or take back their consent", by_author)

  closed_once = rows.all_changes(before.rows, ((thread_id, _), was, now) => {
    (was?.status else :open) is :open
      and now is some(disclosure)
      and (disclosure.status is :open or is_caller(thread_id, disclosure.requested_by))
  })

  tx.guard_rule("only its requester closes a disclosure, and that's final", closed_once)

  is_complete = rows.all_changes(before.rows, ((thread_id, _), _, now) => {
    disclosure = now else return false
    if disclosure.status is not :released { return true }
    disclosure.excerpts.all(excerpt => disclosure.consents.get(excerpt.author) == :approved)
      and disclosure.items.all(item => {
        disclosure.consents.get(item.author) == :approved
          and transcript.has_reached(thread_id, item.message, item.new_readers)
      })
  })

  tx.guard_rule("a released disclosure was approved and shown in full", is_complete)

  // A message leaves its audience only by a release, so with the transcript's rules, this covers
  // every quotation. An index of granted excerpts would take far more room than the quota counts.
  quotes_approved = rows.all_changes(before.rows, ((thread_id, _), _, now) => {
    now is some(disclosure)
      and (disclosure.status is not :released or disclosure.items.all(item => {
        transcript.may_see_quotes(thread_id, item.message, item.new_readers, (quote, author) => {
          disclosure.approved_for(quote, author)
        })
      }))
  })

  tx.guard_rule("an excerpt is shown only with its author's consent", quotes_approved)

  within_quota = rows.all_new_values(
    before.rows,
    row => row.requested_by,
    name => {
      rows.count_by(it => it.requester, name) <= max_requested
        and rows.sum_by(it => it.names_listed, name) <= max_names_listed
    },
  )
  tx.guard_rule(
    "a member requests a limited number of disclosures",
    within_quota,
    message: "You have requested too many disclosures.",
  )
}
