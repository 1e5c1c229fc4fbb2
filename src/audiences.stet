// Who a message is for.
import error
import json { Json }
import ./threads { Thread, max_name_bytes }
import ./transcript { Seen }

pub type Names = List<Text>
  where 1 <= it.size <= threads.max_participants and it.all(name => name.size <= max_name_bytes),
    "must be 1 to 50 names, each of at most 200 bytes"

// In JSON, that's "everyone", {"people": […]} or {"companies": […]}.
pub type Group = everyone | people(Names) | companies(Names)
pub Group is Json

// A message goes to a Group, or if it's a reply, to the "widest" that's safe.
pub type Audience = everyone | people(Names) | companies(Names) | widest
pub Audience is Json

// Whether each person or company that it names is in the thread.
pub spec fn Group.is_in(self, thread: Thread) -> Bool {
  match self {
    :everyone => true
    :people(names) => every name in names { thread.includes(name) }
    :companies(companies) => every company in companies {
      any person in thread.participants { person.company == company }
    }
  }
}

pub spec fn Group.means(self, thread: Thread, name: Str) -> Bool {
  any person in thread.participants {
    person.name == name and match self {
      :everyone => true
      :people(names) => names.has(name)
      :companies(companies) => companies.has(person.company)
    }
  }
}

// Returns the names of the people that the group means now, in the order that they joined.
pub fn Group.names_in(self, thread: Thread) -> List<Text> {
  claim succeeds == @is_in(thread)
  claim if succeeds {
    every name: Text { result.has(name) == @means(thread, name) }
  }

  match self {
    :everyone => thread.names()
    :people(names) => {
      known = thread.names()
      error.check(
        names.all(name => known.has(name)),
        "One of those people isn't in this thread.",
        code: "unknown_person",
      )
      known.filter(name => names.has(name))
    }
    :companies(companies) => {
      error.check(
        companies.all(company => thread.participants.any(person => person.company == company)),
        "One of those companies isn't in this thread.",
        code: "unknown_company",
      )
      thread.participants.filter(person => companies.has(person.company)).map(person => person.name)
    }
  }
}

// The group that an audience names. "widest" names everyone, and the reply's sources narrow that.
pub spec fn Audience.group(self) -> Group {
  match self {
    :everyone | :widest => :everyone
    :people(names) => :people(names)
    :companies(companies) => :companies(companies)
  }
}

// `sources` is the messages that are being answered or quoted.
pub fn Audience.names_in(self, thread: Thread, sources: [Seen]) -> List<Text> {
  claim succeeds == (@group().is_in(thread) and not (self is :widest and sources.is_empty()))
  claim if succeeds {
    every name: Text {
      result.has(name)
        == (@group().means(thread, name) and (self is not :widest or reads_all(name, sources)))
    }
  }

  match self {
    :everyone => Group.everyone.names_in(thread)
    :people(names) => Group.people(names).names_in(thread)
    :companies(companies) => Group.companies(companies).names_in(thread)
    :widest => {
      // Otherwise a private reply that forgot to name its source would go to everyone.
      error.check(
        not sources.is_empty(),
        "Only a reply has a widest audience.",
        code: "not_a_reply",
      )
      widest(thread, sources)
    }
  }
}

pub spec fn reads_all(name: Str, sources: [Seen]) -> Bool {
  every source in sources { source.readers.has(name) }
}

// The widest safe audience for a reply to all of `sources`.
pub fn widest(thread: Thread, sources: [Seen]) -> List<Text> {
  claim every name: Text {
    result.has(name) == (thread.includes(name) and reads_all(name, sources))
  }

  thread.names().filter(name => sources.all(source => source.readers.has(name)))
}
