// What the server saves, and the rules that it follows. Rows are held in memory, and each change is
// synced to a log on disk before the reply is sent.
import server/members
import server/private_rows { Private }
import server/saved_state
import server/store
import ../share/lumber { Dimensions, LogDetails, Price, Top }
import ./roles { Role }

// A form shows the message that follows each `where`.
pub type UserName = Text
  where not it.is_blank() and it.char_count() <= 100, "Enter a name of up to 100 characters."

pub data Posting { top: Top, posted_at: Moment }

pub data SavedLog { sawyer_id: Text, details: LogDetails }

pub data LogIndexes { sawyer: store.Index<Text> }

pub LogIndexes is store.Indexes<Text, SavedLog> {
  fn add_keys(edit self, _id: Text, log: SavedLog) { @sawyer.add(log.sawyer_id) }
}

// A plank's log's id, and its number.
pub type PlankKey = (Text, Int)

pub data SavedPlank { size: Dimensions }

pub type State {
  // By user id. Show these to others, and not email addresses.
  pub names: store.Table<Text, UserName> = store.Table(),
  pub tops: store.Table<Text, Posting> = store.Table(),                               // by id
  pub logs: store.Table<Text, SavedLog, store.InMemory, LogIndexes> = store.Table(),  // by id
  pub planks: store.Table<PlankKey, SavedPlank> = store.Table(),

  // Each price belongs to its sawyer, and only access.price can look inside one.
  pub prices: store.Table<PlankKey, Private<Price>> = store.Table(),
}

pub State is store.Tables

pub const database = saved_state.Database<State>.new()

// Users sign in with an email address that they've shown is theirs. Their session is in a cookie.
pub const store_options: saved_state.Options = saved_state.Options {
  members: members.Options {
    token_transport: :cookie,
    names: :confirmed_emails,
    // So that an admin who leaves can be removed by another. Any admin can then demote or disable
    // the rest, so say that in your README.
    top_role: Role.admin.rank(),
  },
}

pub State is saved_state.Stored {
  keeps_members = true
  keeps_jobs = true
  staff_role = Role.buyer.rank()  // The lowest rank for an export that takes `Staff`.

  // This runs after every change, whichever mutation, job or sign-up made it. If a rule is broken,
  // nothing is saved.
  fn rules(before: State, after: State, edit tx: saved_state.Tx) {
    State { names, tops, logs, planks, prices } = after
    is_buyer = roles.is_buyer(tx.role)

    only_own_name = names.all_changes(before.names, (member_id, _, _) => member_id == tx.user_id)
    tx.guard_rule("only a buyer can set someone else's name", only_own_name or is_buyer)

    only_buyers_post = tops.all_changes(before.tops, (_, _, _) => is_buyer)
    tx.guard_rule("only a buyer can post, change or remove a top", only_buyers_post)

    only_own_logs = logs.all_old_rows(before.logs, log => log.sawyer_id == tx.user_id)
      and logs.all_new_values(
        before.logs,
        log => log.sawyer_id,
        id => id == tx.user_id and not is_buyer,
      )
    tx.guard_rule("only a sawyer has logs, and only they can change them", only_own_logs)

    only_own_planks = planks.all_changes(before.planks, (key, old_plank, new_plank) => {
      old_plank?.size == new_plank?.size or before.logs.get(key.0)?.sawyer_id == tx.user_id
    })
      and prices.all_changes(before.prices, (key, _, price) => {
        before.logs.get(key.0)?.sawyer_id == tx.user_id
          and (price is none or price?.owner == tx.user_id)
      })

    tx.guard_rule("only its sawyer can offer, change, price or withdraw a plank", only_own_planks)
  }
}
