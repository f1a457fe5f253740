// A plan as people read it, with names, and with amounts that are scaled to the cook's dish.
import ../share/amounts { Amount, Portion }
import ../share/steps { Credit, Step }
import ./account
import ./plan { Line, Plan }
import ./state { State }

pub data Total { key ingredient: Text, name: Text, portion: Portion }

// `portion` is how much it stands in for, and `totals` is what the cook has to measure out.
pub data Outline { portion: Portion, credit: Credit, steps: List<Step>, totals: List<Total> }

pub fn Outline.new(db: State, chosen: Plan, wanted: Amount) -> Outline {
  claim if is_all_saved(db, chosen.lines)
      and db.substitutions.row(chosen.substitution) is not none {
    succeeds
  }

  claim if succeeds { result.shows(chosen) }
  claim if succeeds {
    every step in result.steps { is_name_of(db, step.ingredient, step.name) }
  }

  claim if succeeds {
    every total in result.totals { is_name_of(db, total.ingredient, total.name) }
  }

  factor = batches(db, chosen.substitution, wanted.portion())
  steps = scaled_steps(db, chosen, factor)
  Outline {
    portion: one_batch(db, chosen.substitution).times(factor),
    credit: credit_for(db, chosen.substitution),
    totals: add_up(steps),
    steps,
  }
}

// Whether an outline is of this very plan. This says nothing of the amounts.
pub spec fn Outline.shows(self, chosen: Plan) -> Bool {
  @credit.id == chosen.substitution
    and are_steps_of(@steps, chosen.lines)
    and are_totals_of(@totals, chosen.lines)
}

spec fn are_steps_of(steps: [Step], lines: [Line]) -> Bool {
  steps.size == lines.size and every i, line in lines {
    steps[i].depth == line.depth
      and steps[i].ingredient == line.part.ingredient
      and steps[i].job == line.part.job
      and steps[i].swap?.id == line.swap
  }
}

// The cook measures out each ingredient that isn't swapped, once, and nothing else.
spec fn are_totals_of(totals: [Total], lines: [Line]) -> Bool {
  (every line in lines {
    line.swap is not none or any total in totals { total.ingredient == line.part.ingredient }
  })
    and (every total in totals {
      any line in lines {
        line.swap is none and line.part.ingredient == total.ingredient
      }
    })
    and has_no_repeats(totals)
}

spec fn has_no_repeats(totals: [Total]) -> Bool {
  every i in 0..totals.size {
    every j in 0..i { totals[j].ingredient != totals[i].ingredient }
  }
}

spec fn is_all_saved(db: State, lines: [Line]) -> Bool {
  every line in lines {
    db.ingredients.row(line.part.ingredient) is not none
      and if line.swap is some(id) { db.substitutions.row(id) is not none }
  }
}

spec fn is_name_of(db: State, id: Text, name: Text) -> Bool {
  db.ingredients.row(id) is some(saved) and saved.details.name == name
}

fn scaled_steps(db: State, chosen: Plan, first_factor: F64) -> List<Step> {
  claim if is_all_saved(db, chosen.lines) { succeeds }
  claim if succeeds { are_steps_of(result, chosen.lines) }
  claim if succeeds {
    every step in result { is_name_of(db, step.ingredient, step.name) }
  }

  var steps = List<Step>()
  var factors: List<F64> = [first_factor]  // by depth
  for line in chosen.lines {
    portion = line.part.amount.portion().times(factors[line.depth])
    factors.truncate(line.depth + 1)
    if line.swap is some(id) { factors.push(batches(db, id, portion)) }
    steps.push(Step {
      depth: line.depth,
      ingredient: line.part.ingredient,
      name: db.ingredient(line.part.ingredient).name,
      job: line.part.job,
      portion,
      swap: line.swap.map(id => credit_for(db, id)),
    })
  }

  steps
}

// An ingredient such as water may be used at several levels.
fn add_up(steps: [Step]) -> List<Total> {
  claim every step in steps {
    step.swap is not none or any total in result { total.ingredient == step.ingredient }
  }

  claim every total in result { comes_from(total, steps) }
  claim has_no_repeats(result)

  var totals = Map<Text, Total>()
  for at, step in steps {
    invariant every done in steps[..at] { done.swap is not none or totals.has(done.ingredient) }
    invariant every id, total in totals { total.ingredient == id and comes_from(total, steps) }

    if step.swap is not none { continue }
    nothing_yet = Total {
      ingredient: step.ingredient,
      name: step.name,
      portion: step.portion.times(0.0),
    }

    totals.get_or_insert(step.ingredient, nothing_yet).portion.size += step.portion.size
  }

  totals.values()
}

spec fn comes_from(total: Total, steps: [Step]) -> Bool {
  any step in steps {
    step.swap is none and step.ingredient == total.ingredient and step.name == total.name
  }
}

// A cook may have given grams where the editors use spoons, if their ingredient wasn't listed or
// its measure has since changed. They get one batch, and the outline says how much that stands in
// for.
fn batches(db: State, substitution_id: Str, wanted: Portion) -> F64 {
  wanted.ratio_to(one_batch(db, substitution_id)) else 1.0
}

fn one_batch(db: State, substitution_id: Str) -> Portion {
  db.substitution(substitution_id).recipe.replaces.amount.portion()
}

fn credit_for(db: State, id: Str) -> Credit {
  saved = db.substitution(id)
  Credit { id, note: saved.recipe.note, author: account.name_of(db, saved.author_id) }
}
