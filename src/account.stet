// Signing in, and a user's own account.
import calls { Edit }
import server/backend { Password, Session, User }
import ./person_names { is_legible, mixes_alphabets, person_key, sets_direction }
import ./roles { Role }
import ./state { database, State }

pub type UserName = state.UserName

pub fn name_of(db: State, user_id: Str) -> UserName {
  db.names.get(user_id) else panic("every account has a name")
}

pub data Me { name: UserName, role: Role }

export query me(user: User, db: State) -> Me {
  Me { name: name_of(db, user.id), role: roles.with_rank(user.role) }
}

// Whether anyone else has a name that a reader couldn't tell from this one.
fn is_taken(db: State, user_id: Str, name: Str) -> Bool {
  wanted = person_key(name)
  db.names.all().to_list().any(((id, other)) => id != user_id and person_key(other) == wanted)
}

// Rulings and notes are shown by name alone, so a name has to say who wrote them.
fn problem_with_name(db: State, user_id: Str, name: Str) -> Str? {
  if sets_direction(name) {
    return "That name has hidden characters in it. Type it afresh."
  }

  if not is_legible(name) { return "A name needs a letter or a digit." }

  if mixes_alphabets(name) {
    return "A name can have letters from only one of the Latin, Greek and Cyrillic alphabets."
  }

  if is_taken(db, user_id, name) { return "Someone on the team already has that name." }

  none
}

pub fn set_name(edit db: State, user_id: Str, name: UserName) {
  if problem_with_name(db, user_id, name) is some(problem) { fail calls.invalid(problem) }

  db.names.put(user_id, name)
}

// Calls an administrator who has come from the settings "Admin", or "Admin 2" if that's taken.
pub fn name_admin(edit db: State, user_id: Str) {
  var name: UserName = "Admin", number = 1
  while problem_with_name(db, user_id, name) is not none {
    number += 1
    name = UserName.of("Admin {number}") else panic("it's short")
  }

  db.names.put(user_id, name)
}

// This changes the name on all of their cases, past ones too.
export mutation rename(user: User, edit db: State, name: Edit<UserName>) -> UserName {
  renamed = name.over(name_of(db, user.id))
  set_name(edit db, user.id, renamed)
  renamed
}

// Every account can read every case, so people only join by invitation. The page never calls this.
// It's here so that a stranger who does is told why.
export mutation join(
  edit _: Session,
  name: UserName,
  email: Text,
  password: Password,
  code: Text?,
) by anyone {
  safe to repeat

  claim fails

  _ = (name, email, password, code)  // A call that has these has to reach the refusal.
  fail calls.forbidden("You need an invitation to join.")
}

export mutation sign_in(edit session: Session, email: Text, password: Password) by anyone {
  safe to repeat

  backend.sign_in(edit session, email, password, database)
}

export mutation change_password(
  edit session: Session,
  user: User,
  old_password: Password,
  new_password: Password,
) {
  backend.change_password(edit session, user, old_password, new_password, database, (_, _) => {})
}
