// Signing up, logging in, and the roles that editors give.
import error
import json { Json }
import settings
import server/account
import server/http { Anyone, NoLimit, Request, Response, SignedIn }
import server/members
import server/saved_state { Tx }
import server/verbs { Verbs }
import ./access { Editor, Role }
import ./paging { Page, Wanted }
import ./state { database }

pub fn add_routes(edit router: http.Router<Text>) {
  router.write("POST /logout", log_out)
  router.read("GET /members", list)
  router.write("PUT /members/:id/role", set_role)

  // These hash a password, so they get a longer time limit.
  router.with(members.slow, group => {
    group.write("POST /join", join)
    group.write("POST /login", log_in)
    group.write("PUT /password", change_password)
  })
}

// server/members limits the rate of these two itself.
fn join(_: Anyone<NoLimit>, request: Request) -> Response {
  members.sign_up_by_name(request, database)
}

fn log_in(_: Anyone<NoLimit>, request: Request) -> Response {
  members.log_in_by_name(request, database)
}

fn log_out(caller: SignedIn<Text>, request: Request) -> Response {
  members.log_out(request, caller, database)
}

data PasswordForm is Json { old_password: account.Password, new_password: account.Password }

fn change_password(caller: SignedIn<Text>, request: Request, form: PasswordForm) -> Response {
  members.new_password(
    request,
    caller,
    form.old_password,
    form.new_password,
    database,
    (_, member) => http.json_of(200, member),
  )
}

data MemberReply is Json { id: Text, name: Text, role: Role }

fn reply(member: members.Member) -> MemberReply {
  role = Role.all.first_where(each_role => each_role.rank == member.role)
    else panic("a member is only ever given a Role's rank")
  MemberReply { id: member.id, name: member.name, role }
}

fn list(_: Editor, wanted: Wanted) -> Page<MemberReply> {
  page = database.members().list(wanted.from, wanted.limit)
  Page { items: page.items.map(member => reply(member)), next: page.next }
}

data RoleForm is Json { role: Role }

fn set_role(editor: Editor, request: Request, id: Str, form: RoleForm) -> Response {
  chief = settings.Given<Chief>.get()
  database.write(request, editor, (_, tx) => {
    members.set_role(edit tx, id, form.role.rank, permission_over(id, editor, tx, chief), database)
    http.json_of(200, reply(error.found(tx.members.get(id))))
  })
}

// The editor whom the operator named at this start, if any. Nothing about this is saved.
pub type Chief { id: Text? }

// Call this once, before serving, so that nobody can become the chief by taking the name later.
pub fn Chief.named(name: Str?) -> Chief {
  member = database.members().by_name(name else return Chief { id: none })
  Chief { id: if member?.role == some(Role.editor.rank) { member?.id } else { none } }
}

// `as_staff` doesn't cover any editor, so only the chief can change an editor's role. Nobody can
// change their own, so the newsroom always has one.
fn permission_over(id: Str, editor: Editor, tx: Tx, chief: Chief) -> members.Permission {
  claim before members.allowed_by_app() { chief.id == some(tx.user_id) and id != tx.user_id }

  if chief.id == some(tx.user_id) and id != tx.user_id { return members.allowed_by_app() }
  members.as_staff(editor)
}
