// A cook's own lists.
import server/backend { User }
import server/private_rows { Private }
import ../share/choices { ChosenTick }
import ../share/ticks { Tick, Ticks }
import ./access
import ./readiness { is_still_called, kitchen_of }
import ./state { State }

export query mine(cook: User, db: State) -> Ticks {
  claim succeeds and result == kitchen_of(db, cook.id).ticks

  access.own_kitchen(db, cook).ticks
}

// Each box is saved by itself, so ticks from two devices don't undo each other.
export mutation set(cook: User, edit db: State, chosen: ChosenTick, is_ticked: Bool) {
  spec before = kitchen_of(old db, cook.id).ticks
  spec meant = box_of(chosen)

  // Drafts are judged by these lists, so a tick that's dropped could send what the cook avoids.
  claim if succeeds { kitchen_of(db, cook.id).ticks.is_ticked(meant) == is_ticked }
  claim every other: Tick {
    other == meant or kitchen_of(db, cook.id).ticks.is_ticked(other) == before.is_ticked(other)
  }

  claim fails == (chosen is :has(choice) | :avoids(choice) and not is_still_called(old db, choice))

  if chosen is :has(choice) | :avoids(choice) { db.check_not_renamed(choice) }
  tick = chosen.tick()
  var kitchen = access.own_kitchen(db, cook)

  // A new revision stops the cook's drafts, so a tick that changes nothing mustn't make one.
  if kitchen.ticks.is_ticked(tick) == is_ticked { return }
  kitchen.ticks.set(tick, is_ticked)
  kitchen.revision += 1
  db.kitchens.put(cook.id, Private(cook.id, kitchen))
}

// This is apart from `ChosenTick.tick`, so that a slip there can't change the claims too.
spec fn box_of(chosen: ChosenTick) -> Tick {
  match chosen {
    :has(choice) => :has(choice.id)
    :avoids(choice) => :avoids(choice.id)
    :avoids_kind(kind) => :avoids_kind(kind)
  }
}
