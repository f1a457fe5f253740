// What an editor asks a cook before they answer.
import ./recipes { Job, LongText }

pub const max_ingredients = 5

// "Do you have…?" for each of the ingredients, which are ids, and "Is it there for…?" for the job.
pub data Inquiry { ingredients: List<Text> = [], job: Job? = none, note: LongText = "" }
