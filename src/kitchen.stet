// A cook's own lists.
import server/backend { User }
import server/private_rows { Private }
import ../share/ticks { Tick, Ticks }
import ./access
import ./state { State }

export query mine(cook: User, db: State) -> Ticks { access.own_kitchen(db, cook).ticks }

// Each box is saved by itself, so ticks from two devices don't undo each other.
export mutation set(cook: User, edit db: State, tick: Tick, is_ticked: Bool) {
  if tick is :has(id) | :avoids(id) { _ = db.ingredient(id) }
  var kitchen = access.own_kitchen(db, cook)

  // A new revision stops the cook's drafts, so a tick that changes nothing mustn't make one.
  if kitchen.ticks.is_ticked(tick) == is_ticked { return }
  kitchen.ticks.set(tick, is_ticked)
  kitchen.revision += 1
  db.kitchens.put(cook.id, Private(cook.id, kitchen))
}
