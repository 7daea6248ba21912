// The people and machines of the plant, and what each is there for.

pub type Role = engineer | bench | worker | supervisor

// What a worker can be qualified to do.
pub type Skill = inspect | repin | rewire | insulate | crimp

pub data Person { name: Text, role: Role, skills: List<Skill> }

// The role that server/members gives the first administrator. Later ones get higher roles. An
// administrator manages the accounts, and isn't a Person.
pub const administrator = 1
