// A cook's lists: what they have at home, and what they avoid.
import ./food { Ingredient, Kind }

// `has` and `avoids` hold ingredients' ids.
pub data Ticks { has: List<Text> = [], avoids: List<Text> = [], avoided_kinds: List<Kind> = [] }

// One of the boxes that a cook can tick.
pub type Tick = has(Text) | avoids(Text) | avoids_kind(Kind)

pub fn Ticks.is_ticked(self, tick: Tick) -> Bool {
  match tick {
    :has(id) => @has.has(id)
    :avoids(id) => @avoids.has(id)
    :avoids_kind(kind) => @avoided_kinds.has(kind)
  }
}

pub fn Ticks.set(edit self, tick: Tick, is_ticked: Bool) {
  claim @is_ticked(tick) == is_ticked
  claim every other: Tick {
    other == tick or @is_ticked(other) == (old self).is_ticked(other)
  }

  match tick {
    :has(id) => set_listed(edit @has, id, is_ticked)
    :avoids(id) => set_listed(edit @avoids, id, is_ticked)
    :avoids_kind(kind) => set_listed(edit @avoided_kinds, kind, is_ticked)
  }
}

fn set_listed<T: Equal + Copy + Owned>(edit list: List<T>, item: T, is_listed: Bool) {
  list.retain(other => other != item)
  if is_listed { list.push(item) }
}

// An ingredient is avoided by name, or because of something that it contains.
pub fn Ticks.is_avoided(self, id: Str, ingredient: Ingredient) -> Bool {
  @avoids.has(id) or @avoids_kind_of(ingredient)
}

pub fn Ticks.avoids_kind_of(self, ingredient: Ingredient) -> Bool {
  ingredient.contains.any(kind => @avoided_kinds.has(kind))
}

pub fn Ticks.is_usable(self, id: Str, ingredient: Ingredient) -> Bool {
  @has.has(id) and not @is_avoided(id, ingredient)
}
