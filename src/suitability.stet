// Judges a plan by a cook's saved lists. The mutations and the rules both rely on this, so it has
// claims of its own.
part of state

pub fn State.is_suitable(self, proposed: Plan, question: Question, kitchen: Kitchen) -> Bool {
  spec lines = proposed.lines
  spec lists = kitchen.ticks

  // The cook is never told to use something that they've ruled out, or the thing that they lack.
  claim if result {
    every line in lines {
      not is_off_limits(@ingredients, lists, line.part.ingredient)
        and question.asked.subject != :listed(line.part.ingredient)
    }
  }

  // They never have to go shopping: a line with nothing under it is something that they have.
  claim if result {
    every i in 0..lines.size {
      lists.has.has(lines[i].part.ingredient)
        or (i + 1 < lines.size and lines[i + 1].depth > lines[i].depth)
    }
  }

  @need(question, kitchen) is some(need) and proposed.suits(need)
}

// Returns none until the question is about an ingredient that's on the list.
pub fn State.need(self, question: Question, kitchen: Kitchen) -> Need? {
  :listed(replaced) = question.asked.subject else return none
  Need { replaced, has: kitchen.ticks.has, avoids: avoided_ids(@ingredients, kitchen.ticks) }
}

pub fn avoided_ids(ingredients: Ingredients, lists: Ticks) -> List<Text> {
  claim every id: Text { result.has(id) == is_off_limits(ingredients, lists, id) }

  by_kind = ingredients.all().keys().filter(id => {
    ingredients.get(id) is some(saved) and lists.avoids_kind_of(saved.details)
  })

  lists.avoids + by_kind
}

pub spec fn is_off_limits(ingredients: Ingredients, lists: Ticks, id: Text) -> Bool {
  lists.avoids.has(id)
    or (ingredients.row(id) is some(saved)
      and any kind in lists.avoided_kinds { saved.details.contains.has(kind) })
}
