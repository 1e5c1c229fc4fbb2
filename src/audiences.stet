// Who a message is for.
import error
import json { Json }
import ./threads { Thread }

pub type Names = List<Text> where 1 <= it.size <= threads.max_participants

// In JSON, that's "everyone", {"people": […]} or {"companies": […]}.
pub type Audience = everyone | people(Names) | companies(Names)
pub Audience is Json

// Returns the names of the people that the audience means now, in the order that they joined.
pub fn Audience.names_in(self, thread: Thread) -> List<Text> {
  match self {
    :everyone => thread.names()
    :people(names) => {
      known = thread.names()
      error.check(
        names.all(name => known.has(name)),
        "One of those people isn't in this thread.",
        code: "unknown_person",
      )
      known.filter(name => names.has(name))
    }
    :companies(companies) => {
      error.check(
        companies.all(company => thread.participants.any(person => person.company == company)),
        "One of those companies isn't in this thread.",
        code: "unknown_company",
      )
      thread.participants.filter(person => companies.has(person.company)).map(person => person.name)
    }
  }
}
