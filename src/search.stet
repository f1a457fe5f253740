// Builds a plan from the editor's substitution, by swapping whatever the cook is missing.
import ../share/recipes { Part, Parts, Recipe }
import ./fidelity { Due, due_at, recipe_in_use, spells_out }
import ./plan { Depth, Line, Need, Plan, is_sound, max_depth }
import ./state { Substitutions }

pub data Candidate { id: Text, recipe: Recipe }

// Returns none if the cook can't make `chosen`. Of two substitutions in `library` that need as few
// swaps as each other, the earlier one is used.
pub fn plan_for(chosen: Candidate, need: Need, library: [Candidate]) -> Plan? {
  claim if result is some(found) {
    is_sound(found.lines, need) and found.substitution == chosen.id
  }

  claim if result is some(found) {
    is_built_from(library, found.lines, due_at(0, chosen.recipe.parts))
  }

  claim (result is not none)
    == every part in chosen.recipe.parts { can_get(part, 0, need, library) }

  Plan { substitution: chosen.id, lines: try supply_all(chosen.recipe.parts, 0, need, library) }
}

// Returns the parts that keep the cook from making `recipe`.
pub fn obstacles(recipe: Recipe, need: Need, library: [Candidate]) -> List<Part> {
  recipe.parts.filter(part => supply(part, 0, need, library) is none)
}

fn supply_all(parts: Parts, depth: Depth, need: Need, library: [Candidate]) -> List<Line>? {
  claim if result is some(found) { is_sound(found, need) and found[0].depth == depth }
  claim (result is not none) == every part in parts { can_get(part, depth, need, library) }
  claim if result is some(found) { is_built_from(library, found, due_at(depth, parts)) }
  decreases (max_depth - depth, 1)

  var lines = List<Line>()

  // allow(deep-input): `supply` stops at max_depth.
  for at, part in parts {
    invariant is_built_from(library, lines, due_at(depth, parts[..at]))

    more = try supply(part, depth, need, library)
    proof joins(library, lines, due_at(depth, parts[..at]), more, [Due { depth, part }])
    lines.append(more)
  }

  lines
}

fn supply(part: Part, depth: Depth, need: Need, library: [Candidate]) -> List<Line>? {
  claim if result is some(found) { is_sound(found, need) and found[0].depth == depth }
  claim (result is not none) == can_get(part, depth, need, library)
  claim if result is some(found) { is_built_from(library, found, [Due { depth, part }]) }
  claim terminates
  decreases (max_depth - depth, 0)

  if need.rules_out(part.ingredient) { return none }
  if need.has.has(part.ingredient) { return [Line { depth, part }] }
  if depth == max_depth { return none }

  var best: List<Line>? = none
  for candidate in library {
    invariant best is none or can_get(part, depth, need, library)
    invariant if best is some(found) { is_built_from(library, found, [Due { depth, part }]) }

    if not candidate.recipe.is_for(part.ingredient, part.job) { continue }
    below = supply_all(candidate.recipe.parts, depth + 1, need, library) else continue
    lines = [Line { depth, part, swap: candidate.id }] + below
    if best is some(rival) and swap_count(rival) <= swap_count(lines) { continue }
    best = lines
  }

  best
}

fn swap_count(lines: [Line]) -> Int { lines.count(line => line.swap is not none) }

// Returns the ingredients of which any one would let the cook come by all of `parts`, or none if
// they can already.
pub fn shortfall(parts: Parts, depth: Depth, need: Need, library: [Candidate]) -> Set<Text>? {
  claim (result is none) == every part in parts { can_get(part, depth, need, library) }
  claim every extra: Text {
    (result is none or result?.has(extra) == true)
      == every part in parts { can_get_with(extra, part, depth, need, library) }
  }

  decreases (max_depth - depth, 1)

  var for_all: Set<Text>? = none

  // allow(deep-input): `part_shortfall` stops at max_depth.
  for part in parts {
    for_this = part_shortfall(part, depth, need, library) else continue
    for_all = if for_all is some(so_far) { so_far.intersection(for_this) } else { for_this }
    if for_all?.is_empty() == true { break }  // The other parts can only narrow it.
  }

  for_all
}

fn part_shortfall(part: Part, depth: Depth, need: Need, library: [Candidate]) -> Set<Text>? {
  claim (result is none) == can_get(part, depth, need, library)
  claim every extra: Text {
    (result is none or result?.has(extra) == true)
      == can_get_with(extra, part, depth, need, library)
  }

  decreases (max_depth - depth, 0)

  var enough = Set<Text>()
  if need.rules_out(part.ingredient) { return enough }
  if need.has.has(part.ingredient) { return none }
  enough.add(part.ingredient)
  if depth == max_depth { return enough }

  for at, candidate in library {
    invariant every extra: Text {
      enough.has(extra)
        == (extra == part.ingredient or any saved in library[..at] {
          saved.recipe.is_for(part.ingredient, part.job) and every inner in saved.recipe.parts {
            can_get_with(extra, inner, depth + 1, need, library)
          }
        })
    }

    if not candidate.recipe.is_for(part.ingredient, part.job) { continue }
    enough.add_all(try shortfall(candidate.recipe.parts, depth + 1, need, library))
  }

  enough
}

// Whether there's any way for the cook to come by `part`. Without this, a search that always gave
// up would meet its claims.
pub spec fn can_get(part: Part, depth: Int, need: Need, library: [Candidate]) -> Bool {
  decreases max(0, max_depth - depth)

  if part.ingredient == need.replaced or need.avoids.has(part.ingredient) { return false }
  need.has.has(part.ingredient)
    or (depth < max_depth and any saved in library {
      saved.recipe.replaces.ingredient == part.ingredient
        and saved.recipe.replaces.job == part.job
        and every inner in saved.recipe.parts { can_get(inner, depth + 1, need, library) }
    })
}

// The same, if the cook had `extra` as well.
spec fn can_get_with(
  extra: Text,
  part: Part,
  depth: Int,
  need: Need,
  library: [Candidate],
) -> Bool {
  decreases max(0, max_depth - depth)

  if part.ingredient == need.replaced or need.avoids.has(part.ingredient) { return false }
  part.ingredient == extra
    or need.has.has(part.ingredient)
    or (depth < max_depth and any saved in library {
      saved.recipe.replaces.ingredient == part.ingredient
        and saved.recipe.replaces.job == part.job
        and every inner in saved.recipe.parts {
          can_get_with(extra, inner, depth + 1, need, library)
        }
    })
}

pub spec fn are_in_use(library: [Candidate], saved: Substitutions) -> Bool {
  every candidate in library { recipe_in_use(saved, candidate.id) == candidate.recipe }
}

// Whether the lines are just those that are due, by any table that `library` could have come from.
pub spec fn is_built_from(library: [Candidate], lines: [Line], due: [Due]) -> Bool {
  every saved: Substitutions {
    if are_in_use(library, saved) { spells_out(saved, lines, due) }
  }
}

// ## Lemmas

proof fn joins(library: [Candidate], lines: [Line], due: [Due], more: [Line], more_due: [Due]) {
  require is_built_from(library, lines, due) and is_built_from(library, more, more_due)
  claim is_built_from(library, lines + more, due + more_due)

  prove every saved: Substitutions {
    if are_in_use(library, saved) { spells_out(saved, lines + more, due + more_due) }
  } by {
    fidelity.spells_out_both(saved, lines, due, more, more_due)
  }
}
