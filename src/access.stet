// Who may see and do what. Queries and mutations get their rows from these functions, and don't
// test the user themselves.
import server/backend { User }
import ./state { Paddock, State }

// ## Paddocks

// The user's paddocks, each with its id.
pub fn own_paddocks(db: State, user: User) -> List<(Text, Paddock)> {
  db.paddocks.all_with_key(it => it.holder, user.id).to_list()
}
