// The names of advisories, projects, packages and the like, as the servers send them.

pub type Name = Text where not it.is_blank(), "can't be blank"

// Ids and projects' names are compared by this key.
pub fn name_key(name: Str) -> Text { name.trim().lower_ascii() }
