// The people in a cell of names, and what may have been misread about them.
import ./groups { Role }
import ./names { Name }

pub type Spouse = husband | wife

// `name` is none for someone whom the list doesn't name. `has_age` says that it gives their age,
// and `called` which spouse it says they are.
pub data Guest { name: Name?, role: Role, has_age: Bool = false, called: Spouse? = none }

// Something that the couple should confirm.
pub type Doubt =
  | guessed_name(Size)  // the guest at this position
  | group_size(Role)    // nothing says how many there are
  | stray_words         // some of the cell is neither a name nor in brackets
