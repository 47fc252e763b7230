// The routes by which the master lets people into the workshop, records the patterns that each of
// them knows, and sets a password that they've lost.
import error
import json { Json }
import server/http { Request, Response, SignedIn }
import server/members { Member }
import server/verbs { Verbs }
import ./access { Master }
import ./accounts
import ./design { body_bytes_per_pattern }
import ./paging { PageQuery }
import ./state { database, KnownPatterns, max_known_patterns, Skills, State }

pub fn add_routes(edit router: http.Router<Text>) {
  router.read("GET /me", show_self)
  router.read("GET /people", list)
  router.write("DELETE /people/:id", dismiss)
  router.with(members.slow, group => { group.write("PUT /people/:id/password", set_password) })

  router.with(http.Options { max_body: max_known_patterns * body_bytes_per_pattern }, group => {
    group.write("PUT /people/:id", admit)
  })
}

data Person is Json { id: Text, name: Text, role: Text, patterns: List<Text> }

data People { people: List<Person>, next: Text? }
People is Json { writes_null = true }

fn describe(state: State, member: Member) -> Person {
  Person {
    id: member.id,
    name: member.name,
    role: access.role_name(member.role),
    patterns: state.skills_of(member.id).patterns,
  }
}

fn show_self(caller: SignedIn<Text>) -> Person {
  describe(database.state(), error.found(database.members().get(caller.id)))
}

fn list(_: Master, request: Request, query: PageQuery) -> People {
  page = database.members().list(query.from, query.limit)
  database.read(request, state => {
    People { people: page.items.map(member => describe(state, member)), next: page.next }
  })
}

data Admission is Json { patterns: KnownPatterns }

// Also replaces the patterns of someone who is already in, including the master.
fn admit(master: Master, request: Request, id: Str, admission: Admission) -> Response {
  database.write(request, master, (state, tx) => {
    access.check_is_master(tx)
    if error.found(tx.members.get(id)).role == access.newcomer_role {
      members.set_role(edit tx, id, access.worker_role, members.as_staff(master), database)
    }

    state.skills.put(id, Skills { patterns: admission.patterns })
    http.json_of(200, describe(state, error.found(tx.members.get(id))))
  })
}

fn dismiss(master: Master, request: Request, id: Str) -> Response {
  database.write(request, master, (state, tx) => {
    access.check_is_master(tx)
    members.set_role(edit tx, id, access.newcomer_role, members.as_staff(master), database)
    state.skills.remove(id)
    http.empty(204)
  })
}

data NewPassword is Json { password: Text }

fn set_password(master: Master, request: Request, id: Str, new: NewPassword) -> Response {
  claim members.set_role never called

  hash = members.hash_password(new.password, database)
  database.write(request, master, (_, tx) => {
    members.set_password(edit tx, id, hash, members.as_staff(master), database)
    accounts.check_is_not_name(new.password, error.found(tx.members.get(id)).name)
    http.empty(204)
  })
}
