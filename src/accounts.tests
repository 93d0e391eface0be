import server/scenarios { anonymous }
import ./newsroom { editor, hire, sign_up, with_server }

with scenarios

test "a new member is a reader until an editor gives them a role" {
  with_server(() => {
    _ = sign_up("beto")
    (ana, id) = hire("ana")
    listed = editor().get("/members")
    expect [0, 1, 2].map(i => listed.text_at("items.{i}.role"))
      == ["editor", "reader", "contributor"]
    expect ana.put("/members/{id}/role", `{"role":"editor"}`).status() == 403
    expect editor().put("/members/{id}/role", `{"role":"editor"}`).text_at("role") == "editor"
    expect ana.get("/members").status() == 200
  })
}

test "the last editor can't step down" {
  with_server(() => {
    elena = editor()
    id = elena.get("/members").text_at("items.0.id")
    expect elena.put("/members/{id}/role", `{"role":"reader"}`).status() == 403
  })
}

test "a new password replaces the old one" {
  with_server(() => {
    body = `{"old_password":"ana password","new_password":"another password"}`
    expect sign_up("ana").put("/password", body).status() == 200
    expect anonymous().post("/login", "name=ana&password=ana+password", :form).status() == 401
    expect anonymous().post("/login", "name=ana&password=another+password", :form).status() == 200
  })
}
