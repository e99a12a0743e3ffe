import random
import ../rules/history { History }
import ../rules/person { Person, are_numbered }
import ./names
import ./reorgs
import ./staff

// A person's id is their position in `people`.
pub data Company { name: Text, history: History, people: List<Person> }

// The same seed always gives the same company.
pub fn invent(seed: Int) -> Company {
  claim are_numbered(result.people)
  claim result.history == history_of(seed)

  var rng = random.new(seed)
  history = reorgs.invent_history(edit rng)
  people = staff.invent_people(edit rng, history)
  Company { name: names.company_name(seed), history, people }
}

// This is much quicker than inventing the people too.
pub fn history_of(seed: Int) -> History {
  var rng = random.new(seed)
  reorgs.invent_history(edit rng)
}
