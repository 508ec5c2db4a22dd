// Who may see and do what. Queries and mutations get their rows from these functions, and don't
// test the user themselves. An export that takes `Staff` is only for finance officers and admins.
import server/backend { User }
import ./roles { Role }

pub fn is_finance(user: User) -> Bool { user.role >= Role.finance.rank() }
