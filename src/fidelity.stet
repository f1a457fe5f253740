// Judges a plan by the saved substitutions that it names.
import ../share/asking { Asked }
import ../share/recipes { Part, Recipe }
import ./plan { Line, Plan }
import ./state { Substitutions }

// Whether a plan is built on a substitution for the ingredient and the job that were asked about,
// and has just the lines that its substitutions call for.
pub fn is_faithful(saved: Substitutions, proposed: Plan, asked: Asked) -> Bool {
  // The cook never gets half of a substitution, whether it's the editor's or one that's swapped in.
  claim if result { has_all_parts(saved, proposed.lines, proposed.substitution) }
  claim if result { has_whole_swaps(saved, proposed.lines) }

  recipe = recipe_in_use(saved, proposed.substitution) else return false
  proof leaves_nothing_out(saved, proposed.lines, due_at(0, recipe.parts))
  asked.subject == :listed(recipe.replaces.ingredient)
    and asked.job == recipe.replaces.job
    and are_lines_of(saved, proposed.lines, recipe.parts)
}

fn are_lines_of(saved: Substitutions, lines: [Line], parts: [Part]) -> Bool {
  claim result == spells_out(saved, lines, due_at(0, parts))

  var due = parts.map(part => Due { depth: 0, part })
  for at, line in lines {
    invariant spells_out(saved, lines[at..], due) == spells_out(saved, lines, due_at(0, parts))

    if due.is_empty() { return false }
    next = due.remove(0)
    if line.depth != next.depth or line.part != next.part { return false }
    id = line.swap else continue
    recipe = recipe_in_use(saved, id) else return false
    if not recipe.is_for(line.part.ingredient, line.part.job) { return false }
    due = recipe.parts.map(part => Due { depth: line.depth + 1, part }) + due
  }

  due.is_empty()
}

// A part that has to have a line, at this depth.
pub data Due { depth: Int, part: Part }

pub spec fn due_at(depth: Int, parts: [Part]) -> [Due] { parts.map(part => Due { depth, part }) }

// Whether the lines are just those that are due, in order. A swap has to be for its own line's
// ingredient and job, and then its parts are due next, one level down.
pub spec fn spells_out(saved: Substitutions, lines: [Line], due: [Due]) -> Bool {
  line = lines.first() else return due.is_empty()
  next = due.first() else return false
  if line.depth != next.depth or line.part != next.part { return false }
  id = line.swap else return spells_out(saved, lines[1..], due[1..])
  recipe = recipe_in_use(saved, id) else return false
  recipe.replaces.ingredient == line.part.ingredient
    and recipe.replaces.job == line.part.job
    and spells_out(saved, lines[1..], due_at(line.depth + 1, recipe.parts) + due[1..])
}

pub fn uses_nothing_retired(saved: Substitutions, proposed: Plan) -> Bool {
  recipe_in_use(saved, proposed.substitution) is not none and proposed.lines.all(line => {
    id = line.swap else return true
    recipe_in_use(saved, id) is not none
  })
}

// Returns none if there's no such substitution, or it's retired.
pub fn recipe_in_use(saved: Substitutions, id: Str) -> Recipe? {
  found = try saved.get(id)
  if found.is_retired { none } else { found.recipe }
}

spec fn has_all_parts(saved: Substitutions, lines: [Line], id: Text) -> Bool {
  saved.row(id) is some(found)
    and not found.is_retired
    and every part in found.recipe.parts { has_line_for(lines, part) }
}

spec fn has_whole_swaps(saved: Substitutions, lines: [Line]) -> Bool {
  every line in lines {
    if line.swap is some(id) { has_all_parts(saved, lines, id) }
  }
}

spec fn has_line_for(lines: [Line], part: Part) -> Bool {
  any line in lines { line.part == part }
}

// ## Lemmas

pub proof fn leaves_nothing_out(saved: Substitutions, lines: [Line], due: [Due]) {
  claim if spells_out(saved, lines, due) {
    has_whole_swaps(saved, lines) and every owed in due { has_line_for(lines, owed.part) }
  }

  if lines.size == 0 or not spells_out(saved, lines, due) { return }
  if lines[0].swap is some(id) and recipe_in_use(saved, id) is some(recipe) {
    leaves_nothing_out(saved, lines[1..], due_at(lines[0].depth + 1, recipe.parts) + due[1..])
  } else {
    leaves_nothing_out(saved, lines[1..], due[1..])
  }
}

pub proof fn spells_out_both(
  saved: Substitutions,
  lines: [Line],
  due: [Due],
  more: [Line],
  more_due: [Due],
) {
  require spells_out(saved, lines, due) and spells_out(saved, more, more_due)
  claim spells_out(saved, lines + more, due + more_due)

  line = lines.first() else return
  if line.swap is some(id) and recipe_in_use(saved, id) is some(recipe) {
    rest = due_at(line.depth + 1, recipe.parts) + due[1..]
    spells_out_both(saved, lines[1..], rest, more, more_due)
  } else {
    spells_out_both(saved, lines[1..], due[1..], more, more_due)
  }
}
