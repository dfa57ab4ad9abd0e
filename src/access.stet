// Who may see and do what. Queries and mutations get their rows from these functions, and don't
// test the user themselves.
import server/backend { User }
import ./catalog { Library }
import ./state { State }

pub fn libraries(db: State, _user: User) -> List<(Text, Library)> { db.libraries.all().to_list() }
