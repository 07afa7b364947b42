// Proves that no reply or refusal depends on a price or a phone that its caller may not see.
// Nothing calls this code. Each proof makes one call on two States that differ only in such
// secrets.
import calls { Edit, Seen }
import server/backend { Tx, User }
import ../share/listed_order { ListedOrder }
import ../share/lumber { Plank, PlankNumber, Rate }
import ../share/stock { ListedLog }
import ./access
import ./account { Contact }
import ./logs
import ./orders { Deal }
import ./planks { Terms }
import ./repricing { Repricing }
import ./roles
import ./state { Order, PlankKey, SavedLog, State }
import ./tops

// This doesn't use access.stet, or a mistake there would change the rule along with the code.
spec fn differ_in_secrets(db: State, other: State, user: User) -> Bool {
  db.is_valid()
    and other.is_valid()
    and db.differs_only_in_prices_and_phones(other)
    and (every key: PlankKey {
      if roles.is_in_shop(user.role) or db.prices.row(key)?.owner == user.id {
        identical(db.prices.row(key), other.prices.row(key))
      } else {
        db.prices.row(key)?.owner == other.prices.row(key)?.owner
      }
    })
    and db.saved_phone(user.id) == other.saved_phone(user.id)
    and every top_id: Text {
      if db.orders.row(top_id) is some(order)
          and db.logs.row(order.log_id) is some(log)
          and (roles.is_in_shop(user.role) or log.sawyer_id == user.id) {
        db.saved_phone(log.sawyer_id) == other.saved_phone(log.sawyer_id)
          and db.saved_phone(order.buyer_id) == other.saved_phone(order.buyer_id)
      }
    }
}

type Outcome<T, E> = replied(T) | refused(E)

fn outcome<T, E>(call: fn() -> T fails E) -> Outcome<T, E> {
  :replied(call() catch refusal { return :refused(refusal) })
}

fn agree<T, E>(db: State, other: State, query: fn(State) -> T fails E) -> ProofOnly<Bool> {
  (first, second) = (outcome(() => query(db)), outcome(() => query(other)))
  proof_only(identical(first, second))
}

// Every query that reads a price or a phone. Add a case for each new one.
pub type Query =
  | log(id: Text)
  | logs
  | order(id: Text)
  | orders
  | parties(id: Text)
  | my_contact
  | tops
  | comparison(id: Text)
  | choices(id: Text, log_id: Text)
  | prospects(id: Text)
  | preview(log_id: Text, rate: Rate)

pub fn queries_keep_secrets(db: State, other: State, user: User, query: Query) -> ProofOnly<Bool>
    fails nothing {
  claim result

  proof each_log_and_order_agrees(db, other, user)
  proof all_logs_and_orders_agree(db, other, user)
  if query is :preview(log_id, _) {
    proof one_logs_planks_agree(db, other, user, log_id)
  }

  are_same = match query {
    :log(id) => agree(db, other, it => logs.one(user, it, id))
    :logs => agree(db, other, it => logs.list(user, it))
    :order(id) => agree(db, other, it => orders.one(user, it, id))
    :orders => agree(db, other, it => orders.list(user, it))
    :parties(id) => agree(db, other, it => orders.parties(user, it, id))
    :my_contact => agree(db, other, it => account.my_contact(user, it))
    :tops => agree(db, other, it => tops.list(user, it))
    :comparison(id) => agree(db, other, it => tops.compare(user, it, id))
    :choices(id, log_id) => agree(db, other, it => tops.choices(user, it, id, log_id))
    :prospects(id) => agree(db, other, it => tops.for_log(user, it, id))
    :preview(log_id, rate) => agree(db, other, it => repricing.preview(user, it, log_id, rate))
  }

  proof_only(if differ_in_secrets(db, other, user) { are_same })
}

// Every mutation that's sent a price or a phone, which could be a guess at someone else's.
// Repricing has a proof of its own below, since one for them all is too large for the prover.
pub type Guess =
  | offer(log_id: Text, plank: Plank)
  | update(log_id: Text, number: PlankNumber, change: Edit<Terms>)
  | withdraw(log_id: Text, seen: Seen<Plank>)
  | put_back(log_id: Text, seen: Seen<Plank>)
  | remove_log(Seen<ListedLog>)
  | accept(Seen<Deal>)
  | receive(Seen<ListedOrder>)
  | cancel(seen: Seen<ListedOrder>, gone: List<Int>)
  | update_contact(Edit<Contact>)

fn send(user: User, edit db: State, edit tx: Tx, guess: Guess) -> Terms? {
  match guess {
    :offer(log_id, plank) => planks.offer(user, edit db, log_id, plank)
    :update(log_id, number, change) => return planks.update(user, edit db, log_id, number, change)
    :withdraw(log_id, seen) => planks.withdraw(user, edit db, log_id, seen)
    :put_back(log_id, seen) => planks.put_back(user, edit db, log_id, seen)
    :remove_log(seen) => logs.remove(user, edit db, seen)
    :accept(seen) => orders.accept(user, edit db, edit tx, seen)
    :receive(seen) => _ = orders.receive(user, edit db, edit tx, seen)
    :cancel(seen, gone) => orders.cancel(user, edit db, edit tx, seen, gone)
    :update_contact(change) => _ = account.update_contact(user, edit db, change)
  }

  none
}

pub fn guesses_tell_sawyers_nothing(
  edit db: State,
  edit other: State,
  edit tx: Tx,
  user: User,
  guess: Guess,
) -> ProofOnly<Bool> fails nothing {
  claim result

  if roles.is_buyer(user.role) { return proof_only(true) }
  proof each_log_and_order_agrees(db, other, user)
  first = outcome(() => send(user, edit db, edit tx, guess))
  second = outcome(() => send(user, edit other, edit tx, guess))
  proof_only(if differ_in_secrets(old db, old other, user) { identical(first, second) })
}

pub fn repricing_tells_nothing(
  edit db: State,
  edit other: State,
  user: User,
  seen: Seen<Repricing>,
) -> ProofOnly<Bool> fails nothing {
  claim result

  proof one_logs_planks_agree(db, other, user, seen.value.log_id)
  first = outcome(() => repricing.confirm(user, edit db, seen))
  second = outcome(() => repricing.confirm(user, edit other, seen))
  proof_only(if differ_in_secrets(old db, old other, user) { identical(first, second) })
}

// Any one log, and any one order, is listed alike from both States.
proof fn each_log_and_order_agrees(db: State, other: State, user: User) {
  claim if differ_in_secrets(db, other, user) {
    every id: Text {
      every saved: SavedLog {
        if logs.listed(db, user, id, saved) returns a
            and logs.listed(other, user, id, saved) returns b {
          identical(a, b)
        }
      }
    }
  }

  claim if differ_in_secrets(db, other, user) {
    every id: Text {
      every order: Order {
        if orders.listed(db, user, id, order) returns a
            and orders.listed(other, user, id, order) returns b {
          identical(a, b)
        }
      }
    }
  }
}

// So are one log's planks, which are all that repricing reads.
proof fn one_logs_planks_agree(db: State, other: State, user: User, log_id: Text) {
  claim if differ_in_secrets(db, other, user)
      and access.planks_of(db, user, log_id) returns a
      and access.planks_of(other, user, log_id) returns b {
    identical(a, b)
  }
}

// So are the whole lists of the logs and of the orders that the user may see.
proof fn all_logs_and_orders_agree(db: State, other: State, user: User) {
  claim if differ_in_secrets(db, other, user)
      and logs.visible_to(db, user) returns a
      and logs.visible_to(other, user) returns b {
    identical(a, b)
  }

  claim if differ_in_secrets(db, other, user)
      and access.orders(db, user) returns a
      and access.orders(other, user) returns b {
    identical(a, b)
  }

  each_log_and_order_agrees(db, other, user)
}
