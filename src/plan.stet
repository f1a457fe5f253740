// What a draft is made of, and when one suits a cook.
import ../share/recipes { Part }

// How many times the app may look up a substitution below the one that the editor chose.
pub const max_depth = 2

pub type Depth = Int where 0 <= it <= max_depth

// A part that the cook takes from their kitchen, unless `swap` has the id of a substitution that
// stands in for it. The part's amount is as its recipe has it, before any scaling.
pub data Line { depth: Depth, part: Part, swap: Text? = none }

// The substitution that the editor chose, with its parts in outline. A line that's swapped is
// followed by the parts of its substitution, one level deeper. For mirin, that might be:
//
//     sake (swapped)
//       white wine
//       water
//     sugar
pub data Plan { substitution: Text, lines: List<Line> }

// What one cook can work with, by ingredients' ids. `avoids` includes whatever they avoid by kind.
pub data Need { replaced: Text, has: List<Text>, avoids: List<Text> }

pub fn Need.rules_out(self, ingredient: Str) -> Bool {
  ingredient == @replaced or @avoids.has(ingredient)
}

pub fn Plan.suits(self, need: Need) -> Bool {
  claim result == is_sound(@lines, need)

  not @lines.is_empty()
    and @lines.all(line => not need.rules_out(line.part.ingredient))
    and @lines.all(line => line.swap is not none or need.has.has(line.part.ingredient))
    and has_no_loose_swap(@lines)
}

fn has_no_loose_swap(lines: [Line]) -> Bool {
  for i, line in lines {
    if line.swap is not none and lines.get(i + 1)?.depth != line.depth + 1 { return false }
  }

  true
}

// The brief's rule for a draft.
pub spec fn is_sound(lines: [Line], need: Need) -> Bool {
  lines.size > 0 and is_harmless(lines, need) and ends_in_kitchen(lines, need)
}

spec fn is_harmless(lines: [Line], need: Need) -> Bool {
  every line in lines {
    not need.avoids.has(line.part.ingredient) and line.part.ingredient != need.replaced
  }
}

spec fn ends_in_kitchen(lines: [Line], need: Need) -> Bool {
  every i in 0..lines.size {
    if lines[i].swap is none {
      need.has.has(lines[i].part.ingredient)
    } else {
      i + 1 < lines.size and lines[i + 1].depth == lines[i].depth + 1
    }
  }
}

// The ids of the substitutions that it uses, beginning with the editor's.
pub fn Plan.substitutions(self) -> List<Text> {
  [@substitution] + @lines.filter_map(line => line.swap)
}
