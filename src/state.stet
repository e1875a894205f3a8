// What the server saves, and the rules that it follows. Rows are held in memory, and each change is
// synced to a log on disk before the reply is sent.
import server/members
import server/saved_state
import server/store
import ../share/guide { Guide }
import ./roles { Role }

pub type UserName = Text
  where not it.is_blank() and it.char_count() <= 100, "Enter a name of up to 100 characters."

pub data Edition { guide: Guide, author_id: Text, published_at: Moment }

pub type State {
  // By user id. Show these to others, and not email addresses.
  pub names: store.Table<Text, UserName> = store.Table(),

  // By number, from 1. The last one is in force.
  pub editions: store.Table<Int, Edition> = store.Table(),
}

pub State is store.Tables

// The guide that's in force. It's empty until the first edition is published.
pub fn State.guide(self) -> Guide { @editions.get(@editions.size())?.guide else Guide {} }

pub const database = saved_state.Database<State>.new()

// Users sign in with an email address that they've shown is theirs. Their session is in a cookie.
pub const store_options: saved_state.Options = saved_state.Options {
  members: members.Options {
    token_transport: :cookie,
    names: :confirmed_emails,
    top_role: Role.administrator.rank(),  // so that one who leaves can be disabled by another
  },
}

pub State is saved_state.Stored {
  keeps_members = true
  keeps_jobs = true
  staff_role = Role.administrator.rank()

  // This runs after every change, whatever made it. If a rule is broken, nothing is saved.
  fn rules(before: State, after: State, edit tx: saved_state.Tx) {
    State { names, editions } = after
    is_administrator = tx.role >= Role.administrator.rank()

    only_own_name = names.all_changes(before.names, (member_id, _, _) => member_id == tx.user_id)
    tx.guard_rule(
      "only an administrator can set someone else's name",
      only_own_name or is_administrator,
    )

    editions_are_fixed = editions.all_old_rows(before.editions, _ => false)
    tx.guard_rule("an edition is never changed or removed", editions_are_fixed)

    may_publish = editions.all_changes(before.editions, (_, _, _) => is_administrator)
    tx.guard_rule("only an administrator changes the guide", may_publish)

    is_usable = editions.all_new_values(before.editions, it => it.guide, it => it.problem() is none)
    tx.guard_rule("a published guide can be ruled by", is_usable)
  }
}
