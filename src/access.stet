// Who may see what. Queries and mutations get cooks' rows from these functions, and don't test the
// caller themselves. Only an editor's call has a `Staff` to pass.
import server/backend { User }
import server/private_rows { Private }
import ./state { Kitchen, State }

// Returns none if the row is someone else's.
pub fn own<T>(user: User, stored: Private<T>) -> read T? {
  from stored

  claim if result is not none { stored.owner == user.id }

  stored.read(private_rows.read_as(user.id))
}

pub fn own_kitchen(db: State, cook: User) -> Kitchen {
  stored = db.kitchens.get(cook.id) else return Kitchen {}
  own(cook, stored) else panic("a kitchen is saved under its owner's id")
}
