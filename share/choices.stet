// People choose an ingredient by its name, which may since have been changed to another food's. So
// a call is given a Choice wherever what it saves has an ingredient's id.
import ./amounts { Amount }
import ./asking { Asked, Subject }
import ./food { IngredientName, Kind, ShortText }
import ./recipes { Job, LongText, Part, Recipe, max_parts }
import ./ticks { Tick }

// `name` is the one that the person read. It's empty if they picked none.
pub data Choice { id: Text, name: Text }

pub type ChosenTick = has(Choice) | avoids(Choice) | avoids_kind(Kind)

pub fn ChosenTick.tick(self) -> Tick {
  match self {
    :has(choice) => :has(choice.id)
    :avoids(choice) => :avoids(choice.id)
    :avoids_kind(kind) => :avoids_kind(kind)
  }
}

pub type ChosenSubject = listed(Choice) | unlisted(IngredientName)

pub data ChosenQuestion {
  subject: ChosenSubject,
  job: Job,
  amount: Amount,
  dish: ShortText = "",
  details: LongText = "",
}

pub fn ChosenQuestion.asked(self) -> Asked {
  subject: Subject = match @subject {
    :listed(choice) => :listed(choice.id)
    :unlisted(name) => :unlisted(name)
  }

  Asked { subject, job: @job, amount: @amount, dish: @dish, details: @details }
}

pub data ChosenPart { ingredient: Choice, job: Job, amount: Amount }

fn ChosenPart.part(self) -> Part {
  Part { ingredient: @ingredient.id, job: @job, amount: @amount }
}

pub type ChosenParts = List<ChosenPart>
  where 1 <= it.size <= max_parts, "Use from one to eight ingredients."

pub data ChosenRecipe { replaces: ChosenPart, parts: ChosenParts, note: LongText = "" }

pub fn ChosenRecipe.recipe(self) -> Recipe {
  Recipe { replaces: @replaces.part(), parts: @parts.map(it => it.part()), note: @note }
}
