// The firm's people. Nobody joins by themselves: the admin adds and removes them.
import json { Json }
import server/account { Password }
import server/http { Anyone, Created, NoLimit, Reply, Request, Response, SignedIn, Staff }
import server/members { Member }
import server/verbs { Verbs }
import ./access { Role }
import ./state { database }

pub fn add_routes(edit router: http.Router<Text>) {
  router.write("POST /logout", log_out)
  router.read("GET /people", list_people)
  router.write("DELETE /people/:id", remove_person)

  // These hash a password, so they get a longer time limit.
  router.with(members.slow, group => {
    group.write("POST /login", log_in)
    group.write("POST /people", add_person)
    group.write("PUT /me/password", change_password)
  })
}

// Adds the admin that the settings name, if that name is new. Every earlier admin is removed in the
// same change, so a start that adds nobody removes nobody.
pub fn appoint_admin() {
  members.add_admin_from_env_with(
    "ADMIN_NAME",
    "ADMIN_PASSWORD",
    database,
    Role.admin.rank,
    (draft, added) => {
      for member in draft.tx.members.list().items {
        if member.role == Role.admin.rank and member.id != added.id {
          members.remove_account(edit draft.tx, member.id, members.allowed_by_app(), database)
        }
      }
    },
  )
}

data Person is Json { id: Text, name: Text, role: Role }

fn Person.of(member: Member) -> Person {
  Person { id: member.id, name: member.name, role: access.role_of(member.role) }
}

data Credentials is Json { name: Text, password: Password }

// server/members limits the rate of guesses itself.
fn log_in(_: Anyone<NoLimit>, request: Request, given: Credentials) -> Response {
  login = members.Login(given.name, given.password)
  members.log_in(request, login, database, (_, member) => http.json_of(200, Person.of(member)))
}

fn log_out(caller: SignedIn<Text>, request: Request) -> Response {
  members.log_out(request, caller, database)
}

data PasswordChange is Json { old_password: Password, new_password: Password }

fn change_password(caller: SignedIn<Text>, request: Request, change: PasswordChange) -> Response {
  members.new_password(
    request,
    caller,
    change.old_password,
    change.new_password,
    database,
    (_, member) => http.json_of(200, Person.of(member)),
  )
}

data People is Json { people: List<Person> }

fn list_people(_: Staff<Text>) -> People {
  People { people: database.members().list().items.map(Person.of) }
}

// An admin can't remove another admin, so admins come only from the server's settings.
table GrantedRole | as_role: Role {
  estimator       | :estimator
  director        | :director
}

data NewPerson is Json { name: Text, password: Text, role: GrantedRole }

fn add_person(admin: Staff<Text>, request: Request, new: NewPerson) -> Response {
  role = new.role.as_role
  hash = members.hash_password(new.password, database)
  database.write(request, admin, (_, tx) => {
    member = members.add_account(edit tx, new.name, hash, database)
    members.set_role(edit tx, member.id, role.rank, members.as_staff(admin), database)
    Created(Person { id: member.id, name: member.name, role }).respond()
  })
}

fn remove_person(admin: Staff<Text>, request: Request, id: Str) -> Response {
  database.write(request, admin, (_, tx) => {
    members.remove_account(edit tx, id, members.as_staff(admin), database)
    http.empty(204)
  })
}
