// These tests run the real server on a simulated network, disk and clock.
import server/scenarios { anonymous }
import ./firm { add_person, hire, log_in, try_login }

with scenarios

fn with_server(scene: fn()) { scenarios.run(main, settings: firm.admin_settings, scene) }

test "only the admin adds people, and can't add another admin" {
  with_server(() => {
    expect add_person(hire("dora", "director"), "eve", "director").status() == 403
    expect add_person(anonymous(), "eve", "director").status() == 401
    expect add_person(log_in("root"), "eve", "admin").status() == 400
    expect add_person(log_in("root"), "dora", "estimator").status() == 409
    expect log_in("root").get("/people").int_at("people.size") == 2
  })
}

test "someone who is removed is shut out at once" {
  with_server(() => {
    root = log_in("root")
    id = add_person(root, "ed", "estimator").text_at("id")
    ed = log_in("ed")
    expect root.delete("/people/{id}").status() == 204
    expect root.delete("/people/{id}").status() == 404
    expect ed.post("/tenders", `{"title":"Ring road"}`).status() == 401
  })
}

test "a new password replaces the one that the admin chose" {
  with_server(() => {
    change = `{"old_password":"ed's password","new_password":"known to ed alone"}`
    expect hire("ed", "estimator").put("/me/password", change).status() == 200
    expect try_login("ed", "ed's password").status() == 401
    expect try_login("ed", "known to ed alone").text_at("role") == "estimator"
  })
}

test "a tender needs a title, and an estimator or a director" {
  with_server(() => {
    ed = hire("ed", "estimator")
    expect ed.post("/tenders", `{"title":"Ring road"}`).text_at("title") == "Ring road"
    expect ed.post("/tenders", `{"title":" "}`).status() == 400
    expect anonymous().post("/tenders", `{"title":"Ring road"}`).status() == 401
    expect log_in("root").post("/tenders", `{"title":"Ring road"}`).status() == 403
  })
}
