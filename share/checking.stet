// What an editor asks a cook before they answer, and what the cook replies.
import ./recipes { Job, LongText }

pub const max_ingredients = 5

// "Do you have…?" for each of the ingredients, which are ids, and "Is it there for…?" for the job.
pub data Inquiry { ingredients: List<Text> = [], job: Job? = none, note: LongText = "" }

pub table Verdict | label: Str {
  yes             | "Yes"
  no              | "No"
}

pub data Stocked { ingredient: Text, verdict: Verdict }

// `ingredients` are the check's, in order, less any that the cook had come to avoid.
pub data Reply { ingredients: List<Stocked> = [], job: Verdict? = none, words: LongText = "" }
