// A plan as people read it, with names, and with amounts that are scaled to the cook's dish.
import ../share/amounts { Amount, Portion }
import ../share/recipes { Job }
import ./account
import ./plan { Plan }
import ./state { State }

// The saved substitution that a part of the plan came from.
pub data Credit { id: Text, note: Text, author: Text }

pub data Step {
  depth: Int,
  ingredient: Text,
  name: Text,
  job: Job,
  portion: Portion,
  swap: Credit?,
}

pub data Total { key ingredient: Text, name: Text, portion: Portion }

// `portion` is how much it stands in for, and `totals` is what the cook has to measure out.
pub data Outline { portion: Portion, credit: Credit, steps: List<Step>, totals: List<Total> }

pub fn Outline.new(db: State, chosen: Plan, wanted: Amount) -> Outline {
  factor = batches(db, chosen.substitution, wanted.portion())
  steps = scaled_steps(db, chosen, factor)
  Outline {
    portion: one_batch(db, chosen.substitution).times(factor),
    credit: credit_for(db, chosen.substitution),
    totals: add_up(steps),
    steps,
  }
}

fn scaled_steps(db: State, chosen: Plan, first_factor: F64) -> List<Step> {
  var steps = List<Step>()
  var factors: List<F64> = [first_factor]  // by depth
  for line in chosen.lines {
    portion = line.part.amount.portion().times(factors[line.depth])
    factors.truncate(line.depth + 1)
    if line.swap is some(id) { factors.push(batches(db, id, portion)) }
    steps.push(Step {
      depth: line.depth,
      ingredient: line.part.ingredient,
      name: db.ingredient(line.part.ingredient).name,
      job: line.part.job,
      portion,
      swap: line.swap.map(id => credit_for(db, id)),
    })
  }

  steps
}

// An ingredient such as water may be used at several levels.
fn add_up(steps: [Step]) -> List<Total> {
  var totals = Map<Text, Total>()
  for step in steps {
    if step.swap is not none { continue }
    nothing_yet = Total {
      ingredient: step.ingredient,
      name: step.name,
      portion: step.portion.times(0.0),
    }

    totals.get_or_insert(step.ingredient, nothing_yet).portion.size += step.portion.size
  }

  totals.values()
}

// A cook who asked about an unlisted ingredient may have given grams where the editors use spoons.
// They get one batch, and the outline says how much that stands in for.
fn batches(db: State, substitution_id: Str, wanted: Portion) -> F64 {
  wanted.ratio_to(one_batch(db, substitution_id)) else 1.0
}

fn one_batch(db: State, substitution_id: Str) -> Portion {
  db.substitution(substitution_id).recipe.replaces.amount.portion()
}

fn credit_for(db: State, id: Str) -> Credit {
  saved = db.substitution(id)
  Credit { id, note: saved.recipe.note, author: account.name_of(db, saved.author_id) }
}
