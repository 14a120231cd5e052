// Adding and removing people, their passwords and sessions, and replacing the admin.
import server/members
import server/saved_state
import server/scenarios { anonymous, as_user, start, TestClient }
import ../access { Role }
import ../main
import ../samples { road_bill }
import ../state { database }
import ./firm {
  accept, add_dry_run, add_person, add_tender_with, hire, log_in, try_login, with_server,
}

with scenarios

test "only the admin adds people, and can't add another admin" {
  with_server(() => {
    expect add_person(hire("dora", "director"), "eve", "director").status() == 403
    expect add_person(anonymous(), "eve", "director").status() == 401
    expect add_person(log_in("root"), "eve", "admin").status() == 400
    expect add_person(log_in("root"), "dora", "estimator").status() == 409
    expect log_in("root").get("/people").int_at("people.size") == 2
  })
}

test "someone who is removed is shut out at once" {
  with_server(() => {
    root = log_in("root")
    id = add_person(root, "ed", "estimator").text_at("id")
    ed = log_in("ed")
    expect root.delete("/people/{id}").status() == 204
    expect root.delete("/people/{id}").status() == 404
    expect ed.post("/tenders", `{"title":"Ring road"}`).status() == 401
  })
}

test "logging out ends just that session" {
  with_server(() => {
    (first, second) = (hire("ed", "estimator"), log_in("ed"))
    expect first.post("/logout", "").status() == 204
    expect first.get("/tenders").status() == 401
    expect second.get("/tenders").status() == 200
  })
}

test "a new password replaces the one that the admin chose" {
  with_server(() => {
    change = `{"old_password":"ed's password","new_password":"known to ed alone"}`
    expect hire("ed", "estimator").put("/me/password", change).status() == 200
    expect try_login("ed", "ed's password").status() == 401
    expect try_login("ed", "known to ed alone").text_at("role") == "estimator"
  })
}

fn restart_with_admin(name: Str, password: Str) {
  start(["ADMIN_NAME={name}", "ADMIN_PASSWORD={password}"])
}

// The names of the admins in the list of people.
fn admins(by: TestClient) -> List<Text> {
  listed = by.get("/people")
  people = List.filled_by(listed.int_at("people.size"), at => "people.{at}")
  people
    .filter(person => listed.text_at("{person}.role") == "admin")
    .map(person => listed.text_at("{person}.name"))
}

test "a new admin shuts out the earlier one for good, and nothing else changes" {
  with_server(() => {
    (root, ed, dora) = (log_in("root"), hire("ed", "estimator"), hire("dora", "director"))
    road = add_tender_with(ed, road_bill)
    accept(dora, add_dry_run(ed, road, 26_000))
    sheet = dora.get("{road}/client-copy").body

    for name in ["root2", "root2", "root"] {
      restart_with_admin(name, "{name}'s password")
      expect try_login("root", "root's password").status() == 401
      expect add_person(root, "eve", "director").status() == 401
      expect admins(log_in("root2")) == ["root2"]
      expect ed.get(road).status() == 200
      expect dora.get("{road}/client-copy").body == sheet
    }
  })
}

test "a start that adds no admin removes none" {
  with_server(() => {
    _ = hire("dora", "director")
    for (name, password) in [
      ("root", "a new password"),
      ("dora", "a new password"),
      ("weak", "x"),
    ] {
      restart_with_admin(name, password)
      expect admins(log_in("root")) == ["root"]
      expect try_login(name, password).status() == 401
    }
  })
}

// Saves the admin in EARLIER_NAME as the server did when it kept every admin.
fn save_earlier_admin() {
  with saved_state.Store = database.open() {
    members.add_admin_from_env("EARLIER_NAME", "ADMIN_PASSWORD", database, Role.admin.rank)
    database.close()
  }
}

fn main_with_earlier_admin() -> u8 {
  save_earlier_admin() catch _ { panic("the earlier admin wasn't saved") }
  main.main()
}

test "two admins in old data both stay, until a new one is added" {
  scenarios.run(main_with_earlier_admin, settings: firm.admin_settings, () => {
    start(["EARLIER_NAME=root2", "ADMIN_NAME=root2", "ADMIN_PASSWORD=root2's password"])
    earlier = [log_in("root"), log_in("root2")]
    expect admins(earlier[0]) == ["root", "root2"]

    restart_with_admin("root3", "root3's password")
    expect admins(log_in("root3")) == ["root3"]
    expect earlier.all(admin => admin.get("/people").status() == 401)
  })
}

type AdminName = root | second | third | dora

table AdminPassword | text: Str {
  first             | "root's password"
  other             | "some other password"
  weak              | "x"
}

data Restart { admin: AdminName, password: AdminPassword }
type Restarts = List<Restart> where it.size <= 5

test "after any restarts, just the last admin to be added can get in" (restarts: Restarts) {
  set_time_limit(5m)
  with_server(() => {
    dora = hire("dora", "director")
    var used = Set.of([AdminName.root, AdminName.dora])
    var logins: List<(Text, Text)> = [("root", "root's password")]
    var sessions: List<TestClient> = [log_in("root")], latest = logins[0]
    for restart in restarts {
      (name, password) = ("{restart.admin}", copy restart.password.text)
      restart_with_admin(name, password)
      logins.push_unique((name, password))
      if restart.password is not :weak and not used.has(restart.admin) {
        used.add(restart.admin)
        latest = (name, password)
        sessions.push(as_user(name).with_login(try_login(name, password)))
      }

      for login in logins {
        expect try_login(login.0, login.1).status() == if login == latest { 200 } else { 401 }
      }

      for at, session in sessions {
        expect session.get("/people").status() == if at == sessions.size - 1 { 200 } else { 401 }
      }

      expect dora.get("/tenders").status() == 200
    }
  })
}

test "whatever fails while an admin is replaced, there is just one, and another start finishes it" {
  set_time_limit(5m)
  with_server(() => {
    root = log_in("root")
    simulate(() => restart_with_admin("root2", "root2's password"))
    was_added = try_login("root2", "root2's password").status() == 200
    only = if was_added { "root2" } else { "root" }
    expect admins(log_in(only)) == [only]
    expect root.get("/people").status() == if was_added { 401 } else { 200 }

    start([])
    expect admins(log_in("root2")) == ["root2"]
    expect root.get("/people").status() == 401
  })
}
