// What the server saves, and the rules that it follows. Rows are held in memory, and each change is
// synced to a log on disk before the reply is sent.
part extents
part order_rules
part plank_rules

import server/members
import server/private_rows { Private }
import server/saved_state
import server/store
import ../share/lumber { Dimensions, LogDetails, PlankNumber, Price, Top }
import ./roles { Role }

// A form shows the message that follows each `where`.
pub type UserName = Text
  where not it.is_blank() and it.char_count() <= 100, "Enter a name of up to 100 characters."

pub type Phone = Text where it.char_count() <= 80, "Keep this to 80 characters."

pub data Posting { top: Top, posted_at: Moment }

pub data SavedLog { sawyer_id: Text, details: LogDetails }

pub data LogIndexes { sawyer: store.Index<Text> }

pub LogIndexes is store.Indexes<Text, SavedLog> {
  fn add_keys(edit self, _id: Text, log: SavedLog) { @sawyer.add(log.sawyer_id) }
}

// A plank's log's id, and its number.
pub type PlankKey = (Text, Int)

// `sold_for` is a top's id. It and `is_gone` hold the plank's `Status`, from share/stock.stet.
pub data SavedPlank { size: Dimensions, sold_for: Text? = none, is_gone: Bool = false }
  where sold_for is none or not is_gone

pub type Planks = store.Table<PlankKey, SavedPlank>

// An accepted set, whose planks are listed widest first. `log` is how its log was described then.
pub data Order {
  log_id: Text,
  log: LogDetails,
  numbers: List<Int>,
  buyer_id: Text,
  accepted_at: Moment,
  received_at: Moment? = none,
}

pub type State {
  // By user id. Show these to a sawyer, and not email addresses.
  pub names: store.Table<Text, UserName> = store.Table(),

  // This isn't `pub`, so that other files have to use `phone_of`, whose callers main.stet lists.
  phones: store.Table<Text, Phone> = store.Table(),

  // Who last invited someone or set their role, by the id of the one who was invited. A row only
  // counts until they've used their link. An invitation from before these were kept has none.
  pub invited_by: store.Table<Text, Text> = store.Table(),

  // The people whose planks are off the board, since they've been disabled or have joined the shop.
  pub not_selling: store.Table<Text, ()> = store.Table(),

  pub tops: store.Table<Text, Posting> = store.Table(),                               // by id
  pub logs: store.Table<Text, SavedLog, store.InMemory, LogIndexes> = store.Table(),  // by id
  pub planks: Planks = store.Table(),

  // By the top's id, so that a top can't have two.
  pub orders: store.Table<Text, Order> = store.Table(),

  // Each price belongs to its sawyer, and only access.price can look inside one.
  pub prices: store.Table<PlankKey, Private<Price>> = store.Table(),
}

pub State is store.Tables

pub fn State.phone_of(self, user_id: Str) -> Phone { @phones.get(user_id) else "" }

pub fn State.set_phone(edit self, user_id: Str, phone: Phone) { @phones.put(user_id, phone) }

// Claims use these two in place of the table.
pub spec fn State.saved_phone(self, user_id: Str) -> Text? { @phones.row(user_id) }

pub spec fn State.differs_only_in_prices_and_phones(self, other: State) -> Bool {
  identical(other, State { ..self, prices: other.prices, phones: other.phones })
}

// What's true of the saved rows at all times. `State.invariants` proves that each start and each
// change keeps it so, and other claims rest on it.
pub spec fn State.is_valid(self) -> Bool {
  @orders_are_whole() and @orders_hold_their_planks() and @planks_are_complete()
}

pub proof fn new_state_is_valid() { claim State {}.is_valid() }

// A start tests the saved rows as if one change had added them all to empty tables.
spec fn is_start(before: State, after: State) -> Bool {
  before.planks.is_new()
    and after.planks.has_same_origin(before.planks)
    and before.prices.is_new()
    and after.prices.has_same_origin(before.prices)
    and before.orders.is_new()
    and after.orders.has_same_origin(before.orders)
}

pub fn State.has_sold_planks(self, log_id: Str) -> Bool {
  claim result == any key: PlankKey { key.0 == log_id and @planks.row(key)?.sold_for is not none }

  @planks.all().under(log_id).values().any(plank => plank.sold_for is not none)
}

// Anyone may join, so one account mustn't be able to fill the server. A log that the shop has
// bought from can't be removed, and so doesn't count.
pub const max_unsold_logs = 500

pub fn State.has_too_many_logs(self, sawyer_id: Text) -> Bool {
  log_ids = @logs.all_with_key(it => it.sawyer, sawyer_id).keys()
  log_ids.size > max_unsold_logs and log_ids.count(id => not @has_sold_planks(id)) > max_unsold_logs
}

pub const database = saved_state.Database<State>.new()

// Users sign in with an email address that they've shown is theirs. Their session is in a cookie.
pub const store_options: saved_state.Options = saved_state.Options {
  members: members.Options {
    token_transport: :cookie,
    names: :confirmed_emails,
    // So that an admin who leaves can be removed by another.
    top_role: Role.admin.rank(),
  },
}

pub State is saved_state.Stored {
  keeps_members = true
  keeps_jobs = true
  staff_role = Role.buyer.rank()  // The lowest rank for an export that takes `Staff`.

  // This runs after every change, whichever mutation, job or sign-up made it. If a rule is broken,
  // nothing is saved.
  fn rules(before: State, after: State, edit tx: saved_state.Tx) {
    State { names, phones, invited_by, not_selling, tops, logs, planks, orders, prices } = after
    is_buyer = roles.is_buyer(tx.role)

    only_own_name = names.all_changes(before.names, (member_id, _, _) => member_id == tx.user_id)
    kept_names =
      tx.keeps_rule("only a buyer can set someone else's name", only_own_name or is_buyer)
    proved require kept_names

    only_own_phone = phones.all_changes(before.phones, (member_id, _, _) => member_id == tx.user_id)
    kept_only_own_phone = tx.keeps_rule("nobody can set someone else's phone", only_own_phone)
    proved require kept_only_own_phone

    signs_own = invited_by.all_changes(before.invited_by, (_, _, sender_id) => {
      is_buyer and (sender_id is none or sender_id == tx.user_id)
    })

    kept_senders = tx.keeps_rule("only a buyer invites, and only in their own name", signs_own)
    proved require kept_senders

    only_buyers_bar = not_selling.all_changes(before.not_selling, (_, _, _) => is_buyer)
    kept_only_buyers_bar = tx.keeps_rule("only a buyer decides who may sell", only_buyers_bar)
    proved require kept_only_buyers_bar

    only_buyers_post = tops.all_changes(before.tops, (_, _, _) => is_buyer)
    kept_only_buyers_post =
      tx.keeps_rule("only a buyer can post, change or remove a top", only_buyers_post)
    proved require kept_only_buyers_post

    only_own_logs = logs.all_old_rows(before.logs, log => log.sawyer_id == tx.user_id)
      and logs.all_new_values(
        before.logs,
        log => log.sawyer_id,
        id => id == tx.user_id and not is_buyer,
      )
    kept_only_own_logs =
      tx.keeps_rule("only a sawyer has logs, and only they can change them", only_own_logs)
    proved require kept_only_own_logs

    have_room =
      logs.all_new_values(before.logs, log => log.sawyer_id, id => not after.has_too_many_logs(id))
    kept_room = tx.keeps_rule("a sawyer doesn't add logs past the limit", have_room)
    proved require kept_room

    only_own_planks = planks.all_changes(before.planks, (key, old_plank, new_plank) => {
      old_plank?.size == new_plank?.size or before.logs.get(key.0)?.sawyer_id == tx.user_id
    })
      and prices.all_changes(before.prices, (key, _, price) => {
        before.logs.get(key.0)?.sawyer_id == tx.user_id
          and (price is none or price?.owner == tx.user_id)
      })

    kept_only_own_planks =
      tx.keeps_rule("only its sawyer can offer, change, price or withdraw a plank", only_own_planks)
    proved require kept_only_own_planks

    only_own_return = planks.all_changes(before.planks, (key, old_plank, new_plank) => {
      old_plank?.is_gone != true
        or new_plank?.is_gone == true
        or (before.logs.get(key.0)?.sawyer_id == tx.user_id and not is_buyer)
    })

    kept_gone =
      tx.keeps_rule("only its sawyer can put back or withdraw a gone plank", only_own_return)
    proved require kept_gone

    only_sold_go = planks.all_changes(before.planks, (_, old_plank, new_plank) => {
      new_plank?.is_gone != true or old_plank?.is_gone == true or old_plank?.sold_for is not none
    })

    kept_reports =
      tx.keeps_rule("a plank is only reported gone by canceling its order", only_sold_go)
    proved require kept_reports

    only_buyers_order = orders.all_changes(before.orders, (_, _, _) => is_buyer)
    kept_only_buyers_order =
      tx.keeps_rule("only a buyer can place or change an order", only_buyers_order)
    proved require kept_only_buyers_order

    sales_stand = sold_planks_stay_put(before, after)
    kept_sales = tx.keeps_rule("a sold plank isn't sold again, changed or withdrawn", sales_stand)
    proved require kept_sales

    terms_stand = terms_stay_fixed(before, after)
    kept_terms = tx.keeps_rule("an order's top, planks and prices are fixed", terms_stand)
    proved require kept_terms

    stays_received = orders.all_old_rows(before.orders, order => order.received_at is none)
    kept_received = tx.keeps_rule("a received order isn't canceled or changed", stays_received)
    proved require kept_received

    marks_stand = sold_logs_stay_put(before, after)
    kept_marks = tx.keeps_rule("a log with sold planks keeps its mark and wood", marks_stand)
    proved require kept_marks
  }

  // These are also tested on all the rows that a new release starts with.
  fn invariants(before: State, after: State, edit checks: saved_state.Checks) {
    takes_all = orders_have_their_planks(before, after)
    kept_takes_all = checks.keeps_rule("an order takes all of its planks", takes_all)
    proved require kept_takes_all

    no_strays = sold_planks_are_ordered(before, after)
    kept_no_strays = checks.keeps_rule("a plank is only sold as part of an order", no_strays)
    proved require kept_no_strays

    are_whole = new_orders_are_whole(before, after)
    kept_whole = checks.keeps_rule("an order has a top, and at least one plank", are_whole)
    proved require kept_whole

    checks.guard_rule("an order's planks make its top", orders_make_their_tops(before, after))

    no_repeats = new_orders_list_planks_once(before, after)
    kept_no_repeats = checks.keeps_rule("an order doesn't list a plank twice", no_repeats)
    proved require kept_no_repeats

    are_complete = planks_have_logs_and_prices(before, after)
    kept_complete = checks.keeps_rule("each plank has a log and its sawyer's price", are_complete)
    proved require kept_complete

    prove if checks.have_passed() { takes_all and are_whole and are_complete }
    proved require if before.is_valid() and checks.have_passed() { after.is_valid() }
  }
}
