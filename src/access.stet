// Who may do what. Anyone may read what's published, and anyone may make an account, but an account
// can do nothing until an editor gives it a role.
import server/http

// Each role includes those above it in this table.
pub table Role | rank: Int {
  reader       | 0
  contributor  | 1
  editor       | 2
}

// main sets the server's staff role to the editor's.
pub type Editor = http.Staff<Text>
