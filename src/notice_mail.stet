// The mail that goes with a notice (src/notices.stet). Its readers may have builders coming, and no
// reason to open the app.
import error
import json { Json }
import logging
import smtp
import server/backend { Tx }
import server/jobs
import server/mail
import server/rules
import ../share/days { Day }
import ./access
import ./mail_settings
import ./state { database, State }

// One reader's mail. It's saved while it waits, and a move's is saved as having no canceled day.
data Letter { user_id: Text, home_id: Text, canceled_day: Day? }

Letter is Json {
  is_saved = true
  canceled_day as "day"
}

data Letters {}

Letters is jobs.Queue {
  name = "cancellations"  // Waiting mail is saved under this name, whatever it tells of.
  Value = Letter
}

pub fn queue_for_cancellation(db: State, edit tx: Tx, home_id: Str, day: Day) {
  queue(db, edit tx, home_id, day)
}

pub fn queue_for_move(db: State, edit tx: Tx, home_id: Str) { queue(db, edit tx, home_id, none) }

fn queue(db: State, edit tx: Tx, home_id: Str, canceled_day: Day?) {
  for user_id in db.residents_of(home_id) {
    Letters {}.add(edit tx, user_id, Letter { user_id, home_id, canceled_day })
  }
}

// Sends what's queued until the server stops. A mail is tried for as long as it's due, since even a
// refusal may only mean a full mailbox. Each reader is paced apart, so none holds up another.
pub fn send_queued() {
  retry_given_up()
  Letters {}.run_calls(database, :peer_per_owner, send, options: jobs.Options {
    give_up: :not_ever,
  })
}

// Earlier releases gave mail up after three days or a refusal, and it may still be due.
fn retry_given_up() {
  if database.jobs().count_given_up(Letters {}) == 0 { return }
  database.change(rules.no_caller(), (_, tx) => Letters {}.retry_all_now(edit tx)) catch e {
    logging.warn("mail that was given up has to wait for the next start: {e}")
  }
}

fn send(job: jobs.Job<Letter>) {
  Letter { user_id, home_id, canceled_day } = job.value
  db = database.state()
  member = database.members().get(user_id) else return

  // They may have left, or booked the canceled day again, while this was waiting.
  if member.disabled or db.residents.get(user_id) != home_id { return }
  if canceled_day is some(day) and not is_still_canceled(db, home_id, day) { return }

  home = db.home_name(home_id)
  (subject, news) = match canceled_day.map(days.label) {
    some(date) => (
      "Your noisy work on {date} has been canceled",
      "A manager has canceled the work in {home} on {date}.\n\nYour calendar says why:",
    )
    none => (
      "Your noisy work has been moved",
      "A manager has moved work in {home} to other days.\n\nYour calendar has the new days:",
    )
  }

  mailer = mail_settings.mailer()
  address =
    smtp.Address.parse_international(member.name) else fail jobs.give_up(error.other("bad address"))
  link: Href = "{mail_settings.site_url()}/homes/{home_id}"
  message = smtp.Mail {
    sender: smtp.Mailbox { name: "", address: mailer.sender },
    to: [smtp.Mailbox { name: "", address }],
    subject,
    text: "{news}\n{link}\n",
  }

  jobs.require_sent(mail.try_send_smtp(mailer.relay, "", message))
}

// A notice of a move means that the day was booked again in between.
fn is_still_canceled(db: State, home_id: Str, day: Day) -> Bool {
  db.notices.has((home_id, day)) and access.moved_to(db, home_id, day) is none
}
