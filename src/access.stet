// Who may do what. Everyone who is signed in was invited, and may read all of the dam's records. An
// export that's only for engineers takes `Staff`. Every other test of who the user is goes here.
import calls
import server/backend { User }
import ./roles
import ./state { Logbook, Round, State }

pub fn is_engineer(user: User) -> Bool { roles.with_rank(user.role) is :engineer }

pub type RoundAction = correct | delete

// Returns why `user` may not do this to the round, or none if they may. Queries ask this too, so
// the page offers only what the server would allow.
pub fn round_refusal(user: User, round: Round, action: RoundAction) -> Str? {
  round_rules(action, is_author: round.author_id == user.id, is_locked: round.is_locked)
}

// The first row that matches wins.
table round_rules(action: RoundAction, is_author: Bool, is_locked: Bool) -> Str? {
  :correct | false | _    => "Only the person who reported a round can correct it."
  :delete  | false | _    => "Only the person who reported a round can delete it."
  :delete  | true  | true => "An engineer has reviewed part of this round, so it can't be deleted."
  _        | true  | _    => none
}

pub fn round_to_read(db: State, _user: User, id: Str) -> Round {
  db.rounds.get(id) else fail calls.not_found("That round has been deleted.")
}

pub fn round_to_change(db: State, user: User, id: Str, action: RoundAction) -> Round {
  round = round_to_read(db, user, id)
  if round_refusal(user, round, action) is some(reason) { fail calls.forbidden(reason) }
  round
}

pub fn is_own_logbook(user_id: Str, logbook: Logbook) -> Bool { logbook.engineer_id == user_id }

pub fn logbook_to_take_back(db: State, user_id: Str, id: Str) -> Logbook {
  logbook = db.logbooks.get(id) else fail calls.not_found("There's no such logbook.")
  if not is_own_logbook(user_id, logbook) {
    fail calls.forbidden("Only the engineer who copied a logbook in can take it back.")
  }

  logbook
}

// Taking a logbook back deletes only what its engineer could delete a round at a time.
pub fn goes_with_logbook(round: Round, logbook: Logbook) -> Bool {
  is_author = round.author_id == logbook.engineer_id
  round_rules(:delete, is_author: is_author, is_locked: round.is_locked) is none
}
