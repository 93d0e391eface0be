// Who may do what. Anyone may read what's published, and anyone may make an account, but an account
// can do nothing until an editor gives it a role.
import error
import server/http
import server/saved_state { Tx }
import server/verbs

// Each role includes those above it in this table.
pub table Role | rank: Int {
  reader       | 0
  contributor  | 1
  editor       | 2
}

// main sets the server's staff role to the editor's.
pub type Editor = http.Staff<Text>

pub type Contributor = verbs.HasRole<Text, 1>

// Returns whether whoever is making a change has at least this role.
pub fn has_role(tx: Tx, role: Role) -> Bool { tx.role >= role.rank }

// The route's caller type has refused anyone else already. A proof can't see that, so each change
// begins with this, and `State.rules` is then proved without trusting how the server is set up.
pub fn permit(tx: Tx, role: Role) {
  if not has_role(tx, role) { fail error.forbidden() }
}

// A contributor who gives a known id another name has most likely picked an id that's in use.
pub fn permit_renaming(tx: Tx) {
  if not has_role(tx, :editor) {
    fail error.conflict(
      "that id has another name, which only an editor can change",
      code: "id_taken",
    )
  }
}
