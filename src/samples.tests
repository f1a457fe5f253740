// Plain values for the tests that run no server.
import ../share/amounts { Amount }
import ../share/recipes { Job, Part, Recipe }
import ./search { Candidate }

pub fn spoon_of(ingredient: Str, job: Job = :aroma) -> Part {
  Part { ingredient, job, amount: Amount { number: 1, unit: :tbsp } }
}

// Reads a text such as "mirin: sake sugar", which is also the substitution's id.
pub fn saved(text: Str, job: Job = :aroma) -> Candidate {
  (replaced, rest) = text.cut(':')
  parts = words(rest else "").map(name => spoon_of(name))
  Candidate { id: text, recipe: Recipe { replaces: spoon_of(replaced, job), parts } }
}

pub fn words(text: Str) -> List<Text> { text.words().list().map(word => Text(word)) }
