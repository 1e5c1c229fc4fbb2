// Who a message is for.
import error
import json { Json }
import ./threads { Thread }
import ./transcript { Seen }

pub type Names = List<Text> where 1 <= it.size <= threads.max_participants

// In JSON, that's "everyone", {"people": […]} or {"companies": […]}.
pub type Group = everyone | people(Names) | companies(Names)
pub Group is Json

// A message goes to a Group, or if it's a reply, to the "widest" that's safe.
pub type Audience = everyone | people(Names) | companies(Names) | widest
pub Audience is Json

// Returns the names of the people that the group means now, in the order that they joined.
pub fn Group.names_in(self, thread: Thread) -> List<Text> {
  match self {
    :everyone => thread.names()
    :people(names) => {
      known = thread.names()
      error.check(
        names.all(name => known.has(name)),
        "One of those people isn't in this thread.",
        code: "unknown_person",
      )
      known.filter(name => names.has(name))
    }
    :companies(companies) => {
      error.check(
        companies.all(company => thread.participants.any(person => person.company == company)),
        "One of those companies isn't in this thread.",
        code: "unknown_company",
      )
      thread.participants.filter(person => companies.has(person.company)).map(person => person.name)
    }
  }
}

// Whether the audience names that person. "widest" names everyone that the reply's sources allow.
pub spec fn Audience.may_mean(self, thread: Thread, name: Str) -> Bool {
  any person in thread.participants {
    person.name == name and match self {
      :everyone | :widest => true
      :people(names) => names.has(name)
      :companies(companies) => companies.has(person.company)
    }
  }
}

// `sources` is the messages that are being answered or quoted.
pub fn Audience.names_in(self, thread: Thread, sources: [Seen]) -> List<Text> {
  claim if succeeds {
    every name in result { @may_mean(thread, name) }
  }

  match self {
    :everyone => Group.everyone.names_in(thread)
    :people(names) => Group.people(names).names_in(thread)
    :companies(companies) => Group.companies(companies).names_in(thread)
    :widest => {
      // Otherwise a private reply that forgot to name its source would go to everyone.
      error.check(
        not sources.is_empty(),
        "Only a reply has a widest audience.",
        code: "not_a_reply",
      )
      widest(thread, sources)
    }
  }
}

// The widest safe audience for a reply to all of `sources`.
pub fn widest(thread: Thread, sources: [Seen]) -> List<Text> {
  claim every name: Text {
    result.has(name)
      == ((any person in thread.participants { person.name == name })
        and every source in sources { source.readers.has(name) })
  }

  thread.names().filter(name => sources.all(source => source.readers.has(name)))
}
