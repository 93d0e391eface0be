// Signing up, logging in, and the roles that editors give.
import error
import json { Json }
import server/account
import server/http { Anyone, NoLimit, Request, Response, SignedIn }
import server/members
import server/verbs { Verbs }
import ./access { Editor, Role }
import ./paging { Page, Wanted }
import ./state { database }

pub fn add_routes(edit router: http.Router<Text>) {
  router.write("POST /logout", log_out)
  router.read("GET /members", list)
  router.write("PUT /members/:id/role", set_role)

  // These hash a password, so they get a longer time limit.
  router.with(members.slow, group => {
    group.write("POST /join", join)
    group.write("POST /login", log_in)
    group.write("PUT /password", change_password)
  })
}

// server/members limits the rate of these two itself.
fn join(_: Anyone<NoLimit>, request: Request) -> Response {
  members.sign_up_by_name(request, database)
}

fn log_in(_: Anyone<NoLimit>, request: Request) -> Response {
  members.log_in_by_name(request, database)
}

fn log_out(caller: SignedIn<Text>, request: Request) -> Response {
  members.log_out(request, caller, database)
}

data PasswordForm is Json { old_password: account.Password, new_password: account.Password }

fn change_password(caller: SignedIn<Text>, request: Request, form: PasswordForm) -> Response {
  members.new_password(
    request,
    caller,
    form.old_password,
    form.new_password,
    database,
    (_, member) => http.json_of(200, member),
  )
}

data MemberReply is Json { id: Text, name: Text, role: Role }

fn reply(member: members.Member) -> MemberReply {
  role = Role.all.first_where(each_role => each_role.rank == member.role)
    else panic("a member is only ever given a Role's rank")
  MemberReply { id: member.id, name: member.name, role }
}

fn list(_: Editor, wanted: Wanted) -> Page<MemberReply> {
  page = database.members().list(wanted.from, wanted.limit)
  Page { items: page.items.map(member => reply(member)), next: page.next }
}

data RoleForm is Json { role: Role }

// An editor can't change another editor's role, or their own, so the newsroom always has one.
fn set_role(editor: Editor, request: Request, id: Str, form: RoleForm) -> Response {
  database.write(request, editor, (_, tx) => {
    members.set_role(edit tx, id, form.role.rank, members.as_staff(editor), database)
    http.json_of(200, reply(error.found(tx.members.get(id))))
  })
}
