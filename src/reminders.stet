// A mail on each free morning that something is waiting, for those who ask for it.
import smtp
import server/backend { Now, User }
import server/jobs
import server/mail
import server/saved_state { Tx }
import ./access
import ./board
import ./mail_settings
import ./reminder_text
import ./state { database, State }

export query are_on(user: User, db: State) -> Bool { db.reminders.has(user.id) }

export mutation switch(user: User, edit db: State, now: Now, is_on: Bool) {
  viewer = access.viewer_for(db, user, now)
  if is_on {
    db.reminders.put(user.id, viewer.family.next_morning(now))
  } else {
    db.reminders.remove(user.id)
  }
}

// Each job holds a user's id. The mail is written as it's sent, so it's never out of date.
data Mails {}
Mails is jobs.Queue { name = "reminders" }

pub fn add_jobs(edit router: backend.Router) {
  router.background(
    () => jobs.when_due(database, db => db.reminders.times(it => it.due), queue_mail)
  )
  router.background(() => Mails {}.run_calls(database, :one_peer, job => send(job.value)))
}

fn queue_mail(edit db: State, edit tx: Tx, user_id: Str) {
  // An earlier release left someone's reminder behind when they left their family.
  home = access.family_of(db, user_id) else return db.reminders.remove(user_id)
  morning = home.next_morning(tx.now)
  _ = db.reminders.update(user_id, next => { next = morning })

  // After an outage of the relay, they get one mail and not one for each morning.
  if Mails {}.count_for(tx, user_id) == 0 { Mails {}.add(edit tx, user_id, user_id) }
}

pub fn send(user_id: Str) {
  db = database.state()
  account = database.members().get(user_id) else return
  viewer = access.viewer_with_id(db, user_id, Clock.now()) else return
  is_away = access.calendar_of(db, viewer, user_id).marks.has(viewer.today)
  if is_away or account.disabled or not db.reminders.has(user_id) { return }

  sheet = access.latest_game(db, viewer) else return
  lines = reminder_text.lines(board.board_of(db, viewer, sheet))
  if not lines.is_empty() { send_lines(account.name, lines) }
}

fn send_lines(to: Str, lines: [Text]) {
  (mailer, site_url) = (mail_settings.mailer(), mail_settings.site_url())
  address = smtp.Address.parse_international(to) else return
  message = smtp.Mail {
    sender: smtp.Mailbox { name: "Match That While Away", address: mailer.sender },
    to: [smtp.Mailbox { name: "", address }],
    subject: "Your family's game is waiting for you",
    text: "{lines.join("\n")}\n\n{site_url}\n\nYou can turn these mails off on your Days page.\n",
  }

  with mail.Transport = mailer.relay { jobs.require_sent(mail.try_send("", message)) }
}
