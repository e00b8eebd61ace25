// Who may see and do what. Queries and mutations get their rows from these functions, and don't
// test the user themselves.
import calls
import server/backend { User }
import ./state { Paddock, State }

// ## Paddocks

// The user's paddocks, each with its id.
pub fn own_paddocks(db: State, user: User) -> List<(Text, Paddock)> {
  db.paddocks.all_with_key(it => it.holder, user.id).to_list()
}

pub fn own_paddock(db: State, user: User, id: Str) -> Paddock {
  if db.paddocks.get(id) is some(paddock) and paddock.holder_id == user.id { return paddock }
  fail calls.not_found("That isn't one of your paddocks.")
}
