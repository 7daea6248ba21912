// The administrator's routes. Nobody signs up by themselves.
import json { Json }
import server/http { Created, Reply, Request, Response, Staff }
import server/members
import server/verbs { Verbs }
import /src/roles { Person, Role, Skill }
import /src/state { database }

pub fn add_routes(edit router: http.Router<Text>) {
  router.with(members.slow, group => group.write("POST /people", add))
}

data PersonView is Json { id: Text, name: Text, role: Role, skills: List<Skill> }

fn view(id: Str, person: Person) -> PersonView {
  PersonView { id, name: person.name, role: person.role, skills: person.skills }
}

fn without_repeats(skills: [Skill]) -> List<Skill> { Skill.all.filter(skill => skills.has(skill)) }

data NewPerson is Json { name: Text, password: Text, role: Role, skills: List<Skill> = [] }

fn add(caller: Staff<Text>, request: Request, new: NewPerson) -> Response {
  password = members.hash_password(new.password, database)
  database.write(request, caller, (state, tx) => {
    member = members.add_account(edit tx, new.name, password, database)
    person = Person { name: member.name, role: new.role, skills: without_repeats(new.skills) }
    state.people.insert(member.id, person)
    Created(view(member.id, person)).respond()
  })
}
