// Tells a sawyer when the shop accepts or cancels one of their sets, since few will watch the
// board.
import error
import json { Json }
import smtp
import server/backend { Tx }
import server/jobs
import server/mail
import ../share/listed_order { ListedOrder }
import ../share/lumber { Plank }
import ../share/tally
import ./mail_settings { Mailer }
import ./state { database }

// A letter is written when it's queued, because a canceled order is gone by the time it's sent.
data Letter { sawyer_id: Text, subject: Text, text: Text }
Letter is Json { is_saved = true }

data Letters {}

Letters is jobs.Queue {
  name = "order_letters"
  Value = Letter
}

pub fn tell_accepted(edit tx: Tx, sawyer_id: Text, order: ListedOrder) {
  text: Text =
    "Please set these planks aside for the shop.\n\n{plank_list(order, order.set.planks)}"
  queue(edit tx, Letter { sawyer_id, subject: "The shop has accepted your planks", text })
}

pub fn tell_canceled(edit tx: Tx, sawyer_id: Text, order: ListedOrder, gone: [Int]) {
  back = order.set.planks.filter(plank => not gone.has(plank.number))
  lost = order.set.planks.filter(plank => gone.has(plank.number))
  var text: Text = if back.is_empty() {
    "The order is canceled, and none of its planks is back on offer."
  } else {
    "The order is canceled, and these planks are back on offer.\n\n{plank_list(order, back)}"
  }

  if not lost.is_empty() { text.add("\n\n{reported_gone}\n\n{plank_list(order, lost)}") }
  queue(edit tx, Letter { sawyer_id, subject: "The shop has canceled an order", text })
}

const reported_gone =
  "The shop reported these planks gone. If you still have one, put it back on offer under My logs."

// Jobs run in any order, so a cancellation could overtake the order that it cancels. A sawyer
// therefore has one letter waiting at most, and later news is added to its end.
fn queue(edit tx: Tx, take letter: Letter) {
  // After a rollback, a newer release's letter can't be read. That mustn't stop an order.
  waiting = Letters {}.first_for(tx, letter.sawyer_id) catch _ { none }
  if waiting is some(job) {
    Letters {}.cancel(edit tx, job)
    letter.subject = "Your orders have changed"
    letter.text = "{job.value.text}\n\nAnd after that:\n\n{letter.text}"
  }

  Letters {}.add(edit tx, letter.sawyer_id, letter)
}

fn plank_list(order: ListedOrder, planks: [Plank]) -> Text {
  var text: Text = "From log {order.set.log.mark}, for {order.top.title}:\n"
  for plank in planks {
    text.add("No. {plank.number}: {plank.size.label()}, ${plank.price}\n")
  }

  text + "Total: ${tally.price(planks)}"
}

// Sends letters until the server stops. account_mail logs what's wrong with the settings.
pub fn send_letters() {
  mailer = mail_settings.mailer() catch _ { return }
  site_url = mail_settings.site_url() catch _ { return }
  options = jobs.Options {
    max_concurrent_per_owner: 1,  // so that a letter can't pass one that's on its way
    give_up: :not_ever,  // since a refusal may only mean a full mailbox, or a sending limit
  }

  Letters {}.run_calls(database, :one_peer, job => send(mailer, site_url, job), options: options)
}

fn send(mailer: Mailer, site_url: Href, job: jobs.Job<Letter>) {
  sawyer = database.members().get(job.value.sawyer_id) else return
  if sawyer.disabled { return }

  address =
    smtp.Address.parse_international(sawyer.name) else fail jobs.give_up(error.other("bad address"))
  link: Href = "{site_url}/orders"
  message = smtp.Mail {
    sender: smtp.Mailbox { name: "", address: mailer.sender },
    to: [smtp.Mailbox { name: "", address }],
    subject: job.value.subject,
    text: "{job.value.text}\n\nYour orders as they stand now: {link}\n",
  }

  jobs.require_sent(mail.try_send_smtp(mailer.relay, job.idempotency_key, message))
}
