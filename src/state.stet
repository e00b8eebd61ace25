// What the server saves, and the rules that it follows. Rows are held in memory, and each change is
// synced to a log on disk before the reply is sent.
import server/members
import server/private_rows { Private }
import server/saved_state
import server/store
import ../share/feed { Mob }
import ../share/listing { Listing, Name }
import ./roles { Role }

// A form shows the message that follows each `where`.
pub type UserName = Text
  where not it.is_blank() and it.char_count() <= 100, "Enter a name of up to 100 characters."

pub data Paddock { holder_id: Text, listing: Listing, is_on_board: Bool = true }

pub data PaddockIndexes { holder: store.Index<Text> }

pub PaddockIndexes is store.Indexes<Text, Paddock> {
  fn add_keys(edit self, _id: Text, paddock: Paddock) { @holder.add(paddock.holder_id) }
}

pub data Herd { name: Name, mob: Mob }

pub type State {
  // By user id. Show these to others, and not email addresses.
  pub names: store.Table<Text, UserName> = store.Table(),
  pub paddocks: store.Table<Text, Paddock, store.InMemory, PaddockIndexes> = store.Table(),
  pub herds: store.Table<(Text, Text), Private<Herd>> = store.Table(),  // by owner and id
}

pub State is store.Tables

pub const database = saved_state.Database<State>.new()

// Users sign in with an email address that they've shown is theirs. Their session is in a cookie.
pub const store_options: saved_state.Options = saved_state.Options {
  members: members.Options {
    token_transport: :cookie,
    names: :confirmed_emails,
    // So that an admin who leaves can be removed by another. Any admin can then demote or disable
    // the rest, so say that in your README.
    top_role: Role.admin.rank(),
  },
}

pub State is saved_state.Stored {
  keeps_members = true
  keeps_jobs = true
  staff_role = Role.staff.rank()  // The lowest rank for an export that takes `Staff`.

  // This runs after every change, whichever mutation, job or sign-up made it. If a rule is broken,
  // nothing is saved.
  fn rules(before: State, after: State, edit tx: saved_state.Tx) {
    // A new table won't compile until it's listed here. Give it a rule, or write `name: _`.
    State { names, paddocks, herds } = after

    only_own_name = names.all_changes(before.names, (member_id, _, _) => member_id == tx.user_id)
    tx.guard_rule(
      "only staff can set someone else's name",
      only_own_name or tx.role >= Role.staff.rank(),
    )

    // Staff can take a paddock off the board, as they do when they disable its landholder.
    is_staff = tx.role >= Role.staff.rank()
    only_own_paddocks = paddocks.all_changes(before.paddocks, (_, was, now) => {
      paddock = now else return false
      previous = was else return paddock.holder_id == tx.user_id
      paddock.holder_id == previous.holder_id
        and (paddock.holder_id == tx.user_id
          or (is_staff and paddock == Paddock { ..previous, is_on_board: false }))
    })

    kept_paddocks =
      tx.keeps_rule("only its landholder offers or edits a paddock", only_own_paddocks)
    proved require kept_paddocks

    only_own_herds = herds.all_changes(before.herds, (key, _, now) => {
      key.0 == tx.user_id and (now is none or now?.owner == tx.user_id)
    })

    kept_herds = tx.keeps_rule("only its owner enters or edits a herd", only_own_herds)
    proved require kept_herds
  }
}
