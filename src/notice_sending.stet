// Gives each queued notice to the mail relay, unless it's no longer wanted.
import logging
import smtp
import server/jobs { Queue }
import server/mail
import ./mail_settings { Mailer }
import ./notice_wording { wording }
import ./notices { Notice, Notices, queue_next, request_of }
import ./state { State, database }

// Sends notices until the server stops. account_mail.stet logs what's wrong with the settings.
pub fn send_queued() {
  (mailer, site_url) = (mail_settings.mailer(), mail_settings.site_url()) catch _ { return }
  Notices {}.run(
    database,
    :one_peer,
    job => send(mailer, site_url, job),
    (db, tx, done, _) => queue_next(edit db, edit tx, done),
    // A job that the queue gave up would have no next one, so `send` gives up instead.
    jobs.Options { give_up: :not_ever },
  )
}

const worth_sending_for = 72h

// Fails if the notice should be tried again.
fn send(mailer: Mailer, site_url: Href, job: jobs.Job<Notice>) {
  (db, notice) = (database.state(), job.value)
  if not is_still_wanted(db, notice) { return }
  address = address_of(notice.person_id) else return
  (subject, text) = wording(db, notice, site_url)
  message = smtp.Mail {
    sender: smtp.Mailbox { name: "Borrowing Desk", address: mailer.sender },
    to: [smtp.Mailbox { name: "", address }],
    subject,
    text,
  }

  is_old = Clock.now() - request_of(db, notice).history[notice.entry].at >= worth_sending_for
  verdict = mail.try_send_smtp(mailer.relay, job.idempotency_key, message)
  jobs.require_sent(verdict) catch e {
    if verdict is not :give_up(_, _) and not is_old { fail e }
    logging.error("gave up on an email about request {notice.number}: {e}")
  }
}

// A notice may wait a long time for the relay, and the person or the offer can move on meanwhile.
fn is_still_wanted(db: State, notice: Notice) -> Bool {
  request = db.requests.get(notice.number) else return false
  db.wants_mail(notice.person_id)
    and db.workplaces.get(notice.person_id) == notice.library_id
    and (request.history[notice.entry].what is not :offered
      or request.is_offered_to(notice.library_id))
}

// Until someone has accepted their invitation, their address may be a typing mistake.
fn address_of(person_id: Str) -> smtp.Address? {
  member = try database.members().get(person_id)
  if member.disabled or member.invited { return none }
  smtp.Address.parse_international(member.name)
}
