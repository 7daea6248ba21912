// The administrator's routes. Nobody signs up by themselves.
import error
import json { Json }
import server/http { Created, Reply, Request, Response, Staff }
import server/members
import server/verbs { Verbs }
import ./paging { Page, Wanted }
import /src/roles { Person, Role, Skill }
import /src/state { database }

pub fn add_routes(edit router: http.Router<Text>) {
  router.with(members.slow, group => group.write("POST /people", add))
  router.read("GET /people", list)
  router.write("PUT /people/:id", assign)
  router.write("DELETE /people/:id", remove)
}

data PersonView is Json { id: Text, name: Text, role: Role, skills: List<Skill> }

fn view(id: Str, person: Person) -> PersonView {
  PersonView { id, name: person.name, role: person.role, skills: person.skills }
}

fn without_repeats(skills: [Skill]) -> List<Skill> { Skill.all.filter(skill => skills.has(skill)) }

data NewPerson is Json { name: Text, password: Text, role: Role, skills: List<Skill> = [] }

fn add(caller: Staff<Text>, request: Request, new: NewPerson) -> Response {
  password = members.hash_password(new.password, database)
  database.write(request, caller, (state, tx) => {
    member = members.add_account(edit tx, new.name, password, database)
    person = Person { name: member.name, role: new.role, skills: without_repeats(new.skills) }
    state.people.insert(member.id, person)
    Created(view(member.id, person)).respond()
  })
}

fn list(_: Staff<Text>, request: Request, wanted: Wanted) -> Page<PersonView> {
  database.read(request, state => {
    Page.of(state.people.all().page(wanted.from, wanted.limit, (id, person) => view(id, person)))
  })
}

data Assignment is Json { role: Role, skills: List<Skill> }

fn assign(caller: Staff<Text>, request: Request, id: Str, assignment: Assignment) -> Response {
  database.write(request, caller, (state, tx) => {
    var person = error.found(state.people.get(id))
    person.role = assignment.role
    person.skills = without_repeats(assignment.skills)
    state.people.put(id, person)
    tx.withhold_stored_responses(id)
    http.json_of(200, view(id, person))
  })
}

fn remove(caller: Staff<Text>, request: Request, id: Str) -> Response {
  database.write(request, caller, (state, tx) => {
    if not state.people.has(id) { fail error.not_found() }
    members.remove_account(edit tx, id, members.as_staff(caller), database)
    state.people.remove(id)
    http.empty(204)
  })
}
