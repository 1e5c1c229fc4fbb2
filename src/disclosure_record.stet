// One disclosure as it's saved, and the part of it that each person may know of. disclosures.stet
// has the table.
import error
import ./excerpts { Excerpt }
import ./listed_messages { Item }
import ./transcript { Quote }

pub type Consent = waiting | approved | declined

// Only the requester moves a disclosure on. If the last consent did, an author who approved and saw
// nothing happen would know that there were other messages, and other authors.
pub type Status = open | released | withdrawn

// `consents` has an entry for each author of an item or an excerpt.
pub data Disclosure {
  requested_by: Text,
  requested_at: Moment,
  items: List<Item>,
  consents: Map<Text, Consent>,
  status: Status = :open,
  excerpts: List<Excerpt> = [],
}

// Whether that person requested it, or was asked for their consent.
pub spec fn Disclosure.involves(self, name: Str) -> Bool {
  name == @requested_by or @consents.has(name)
}

pub spec fn Disclosure.awaits(self, name: Str) -> Bool {
  @status is :open and name != @requested_by and @consents.get(name) == :waiting
}

// The requester knows all of a disclosure. An author knows only about their own messages and
// excerpts, since the rest may be asides that quote them. Nobody else knows of it, not even its
// recipients.
pub fn Disclosure.known_to(self, name: Str) -> Disclosure? {
  claim (result is not none) == @involves(name)
  claim if name == @requested_by { identical(result, some(self)) }
  claim if name != @requested_by and result is some(known) {
    (every item in known.items { item.author == name })
      and (every excerpt in known.excerpts { excerpt.author == name })
      and every author, _ in known.consents { author == name }
  }

  claim if result is some(known) {
    every item in @items {
      if item.author == name { known.items.has(item) }
    }
  }

  claim if result is some(known) {
    every excerpt in @excerpts {
      if excerpt.author == name { known.excerpts.has(excerpt) }
    }
  }

  if name == @requested_by { return self }
  consent = try @consents.get(name)
  Disclosure {
    ..self,
    items: @items.filter(item => item.author == name),
    excerpts: @excerpts.filter(excerpt => excerpt.author == name),
    consents: Map.of_pairs([(name, consent)]),
  }
}

pub fn Disclosure.check_open(self) {
  if @status is not :open {
    fail error.conflict("It's already {@status}.", code: "closed")
  }
}

// The people that `author` has agreed to show that quotation to.
pub fn Disclosure.approved_for(self, quote: Quote, author: Str) -> List<Text> {
  if @consents.get(author) != :approved { return [] }
  excerpt =
    @excerpts.first_where(it => it.sources.any(source => source.quote == quote)) else return []
  if excerpt.author != author { return [] }
  excerpt.readers_of(excerpt.sources.filter(source => source.quote == quote))
}
