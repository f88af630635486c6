// Who may do what. Handlers call `permit`, and `State.rules` asks `may` again about what was saved.
import error
import ./names { Id }
import ./state { State }

// What an admin has made someone responsible for. Anyone can sign up, and starts with none of it.
pub data Duties { is_chef: Bool = false, is_buyer: Bool = false, manages: List<Id> = [] }

pub fn Duties.is_empty(self) -> Bool { not @is_chef and not @is_buyer and @manages.is_empty() }

pub type Action = look | cook | buy | manage(Text)

pub fn may(state: State, user_id: Str, action: Action) -> Bool {
  // The handlers and the rules both call this, so only this claim would notice a slip in it.
  claim result
    == (state.staff.row(user_id) is some(given) and match action {
      :look => given.is_chef or given.is_buyer or given.manages.size > 0
      :cook => given.is_chef
      :buy => given.is_buyer
      :manage(branch) => any id in given.manages { id == branch }
    })

  duties = state.staff.get(user_id) else return false
  match action {
    :look => not duties.is_empty()
    :cook => duties.is_chef
    :buy => duties.is_buyer
    :manage(branch) => duties.manages.any(id => id == branch)
  }
}

pub fn permit(state: State, user_id: Str, action: Action) {
  if not may(state, user_id, action) {
    fail error.forbidden("That isn't one of your duties.", code: "not_allowed")
  }
}

// The same, for a route about one branch, which has to exist.
pub fn permit_at(state: State, user_id: Str, action: Action, branch: Str) {
  permit(state, user_id, action)
  check_branch(state, branch)
}

pub fn check_branch(state: State, branch: Str) {
  if not state.branches.has(branch) { fail error.not_found() }
}
