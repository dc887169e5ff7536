// Who may do what. Everyone who is signed in was invited, and may read all of the dam's records. An
// export that's only for engineers takes `Staff`. Every other test of who the user is goes here.
import server/backend { User }
import ./roles

pub fn is_engineer(user: User) -> Bool { roles.with_rank(user.role) is :engineer }
