// The steps of a draft or an answer, as people read them. src/outline.stet works them out.
import ./amounts { Portion }
import ./recipes { Job }

// The saved substitution that a part of the plan came from.
pub data Credit { id: Text, note: Text, author: Text }

pub data Step {
  depth: Int,
  ingredient: Text,
  name: Text,
  job: Job,
  portion: Portion,
  swap: Credit?,
}
