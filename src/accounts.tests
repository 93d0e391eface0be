import tasks
import server/scenarios { TestClient, anonymous, as_user, start }
import ./newsroom {
  editor, hire, index_after, publish_week, sign_up, week_path, with_puebla, with_server,
}

with scenarios

test "a new member is a reader until an editor gives them a role" {
  with_server(() => {
    _ = sign_up("beto")
    (ana, id) = hire("ana")
    listed = editor().get("/members")
    expect [0, 1, 2].map(i => listed.text_at("items.{i}.role"))
      == ["editor", "reader", "contributor"]
    expect ana.put("/members/{id}/role", `{"role":"editor"}`).status() == 403
    expect editor().put("/members/{id}/role", `{"role":"editor"}`).text_at("role") == "editor"
    expect ana.get("/members").status() == 200
  })
}

test "the last editor can't step down" {
  with_server(() => {
    elena = editor()
    id = elena.get("/members").text_at("items.0.id")
    expect elena.put("/members/{id}/role", `{"role":"reader"}`).status() == 403
  })
}

test "a new password replaces the old one" {
  with_server(() => {
    body = `{"old_password":"ana password","new_password":"another password"}`
    expect sign_up("ana").put("/password", body).status() == 200
    expect anonymous().post("/login", "name=ana&password=ana+password", :form).status() == 401
    expect anonymous().post("/login", "name=ana&password=another+password", :form).status() == 200
  })
}

fn give_role(by: TestClient, id: Str, role: Role) -> Int {
  by.put("/members/{id}/role", json.object().put("role", role.name).finish()).status()
}

fn id_of(name: Str) -> Text {
  anonymous().post("/login", "name={name}&password={name}+password", :form).text_at("id")
}

// Has Elena make someone an editor, and returns them with their id.
fn appoint(name: Str) -> (TestClient, Text) {
  (client, id) = hire(name)
  expect give_role(editor(), id, :editor) == 200
  (client, id)
}

fn start_naming(name: Str) {
  start(["EDITOR_NAME={name}", "EDITOR_PASSWORD={name} password"])
}

test "only the editor whom the operator names can take away an editor's role" {
  role = each(Role.reader, Role.contributor)
  with_puebla((elena, _) => {
    ((beto, beto_id), (_, carla_id), elena_id) = (appoint("beto"), appoint("carla"), id_of("elena"))
    _ = index_after(beto, 0, ["centro milk 20 1000"])
    expect index_after(beto, 1, ["centro milk 22 1000"]) == "110.000"
    for id in [carla_id, elena_id, beto_id] { expect give_role(beto, id, role) == 403 }
    expect give_role(elena, elena_id, role) == 403
    expect give_role(elena, "nobody", role) == 404

    expect give_role(elena, beto_id, role) == 200
    expect publish_week(beto, 2).status() == 403
    expect give_role(beto, beto_id, :editor) == 403
    expect anonymous().get(week_path(1)).json_at("index") == "110.000"
  })
}

test "the named editor stays so after a restart, whatever their password or the name's case" {
  with_server(() => {
    (_, beto_id) = appoint("beto")
    body = `{"old_password":"elena password","new_password":"another password"}`
    expect editor().put("/password", body).status() == 200
    start(["EDITOR_NAME={each("elena", "ELENA")}"])
    login = anonymous().post("/login", "name=elena&password=another+password", :form)
    expect give_role(as_user("elena").with_login(login), beto_id, :reader) == 200
  })
}

test "starting with a new name makes the last named editor an ordinary one" {
  with_server(() => {
    (elena, (_, carla_id)) = (editor(), appoint("carla"))
    start_naming("diego")
    expect elena.get("/members").status() == 200
    expect give_role(elena, carla_id, :reader) == 403
    expect give_role(elena, id_of("diego"), :reader) == 403
    expect give_role(newsroom.log_in("diego"), id_of("elena"), :reader) == 200

    // Naming her again doesn't give the role back.
    start_naming("elena")
    expect give_role(elena, carla_id, :reader) == 403
  })
}

test "a stranger who signed up under the name gains nothing, even if they're then promoted" {
  with_server(() => {
    (elena, (_, carla_id), rita) = (editor(), appoint("carla"), sign_up("rita"))
    start_naming("rita")
    expect elena.get("/members").text_at("items.2.role") == "reader"
    for id in [carla_id, id_of("rita")] {
      for role in Role.all { expect give_role(rita, id, role) == 403 }
    }

    expect give_role(elena, id_of("rita"), :editor) == 200
    for client in [rita, elena] { expect give_role(client, carla_id, :reader) == 403 }
  })
}

test "nobody can take away an editor's role if the operator names no one" {
  with_server(() => {
    (elena, (_, carla_id)) = (editor(), appoint("carla"))
    start(["EDITOR_NAME="])
    expect give_role(elena, carla_id, :reader) == 403
  })
}

test "an editor who races with their removal can't keep the role or take the chief's" {
  with_server(() => {
    (elena, elena_id, (beto, beto_id)) = (editor(), id_of("elena"), appoint("beto"))
    statuses = simulate(only: [], () => tasks.map_index(3, caller => match caller {
      0 => give_role(elena, beto_id, :reader)
      1 => give_role(beto, beto_id, :editor)
      else => give_role(beto, elena_id, :reader)
    }))

    expect statuses == [200, 403, 403]
    listed = elena.get("/members")
    expect [0, 1].map(at => listed.text_at("items.{at}.role")) == ["editor", "reader"]
  })
}
