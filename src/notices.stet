// Emails a library's people when a request needs them, so that nobody has to watch the desk.
import json { Json }
import smtp
import server/backend { User }
import server/jobs
import server/mail
import server/saved_state { Tx }
import ./history
import ./mail_settings
import ./request { Entry, Request }
import ./state { State, database }

export query are_wanted(user: User, db: State) -> Bool { db.wants_mail(user.id) }

export mutation set_wanted(user: User, edit db: State, is_wanted: Bool) {
  db.mail_choices.put(user.id, is_wanted)
}

// One person is to be told of one entry in a request's history.
data Notice { person_id: Text, library_id: Text, number: Int, entry: Int }

Notice is Json { is_saved = true }

data Notices {}

Notices is jobs.Queue {
  name = "notices"
  Value = Notice
}

// This runs in every change, so a notice is saved along with its news, whatever caused that.
pub fn queue_for_change(before: State, after: State, edit tx: Tx) {
  _ = after.requests.all_changes(before.requests, (number, was, now) => {
    changed = now else return true
    for entry in (was?.history.size else 0)..changed.history.size {
      for library_id in audience(changed, entry) {
        for person_id in before.people_at(library_id) {
          Notices {}.add(edit tx, library_id, Notice { person_id, library_id, number, entry })
        }
      }
    }

    true
  })
}

// Returns the ids of the libraries that should hear of the entry at this position in the history.
// The answer stays the same as the history grows.
fn audience(request: Request, position: Int) -> List<Text> {
  (entry, earlier) = (request.history[position], request.history[..position])
  match entry.what {
    :took(:skip) if had_accepted(earlier, entry.library_id) => [
      entry.library_id,
      request.ask.borrower_id,
    ]
    :offered | :took(:skip) => [entry.library_id]
    :took(:accept | :withdraw | :renew) | :ran_out => [request.ask.borrower_id]
    :began_waiting if earlier.any(it => it.what is :offered) => [request.ask.borrower_id]
    :took(:cancel | :send_back | :write_off) => if request.lender_id() is some(id) {
      [id]
    } else {
      []
    }
    else => []
  }
}

fn had_accepted(history: [Entry], library_id: Str) -> Bool {
  history.any(entry => entry.what is :took(:accept) and entry.library_id == library_id)
}

// Sends notices until the server stops. account_mail.stet logs what's wrong with the settings.
pub fn send_queued() {
  (mailer, site_url) = (mail_settings.mailer(), mail_settings.site_url()) catch _ { return }
  Notices {}.run_calls(database, :one_peer, job => {
    db = database.state()
    if not is_still_wanted(db, job.value) { return }
    address = address_of(job.value.person_id) else return
    (subject, text) = wording(db, job.value, site_url)
    message = smtp.Mail {
      sender: smtp.Mailbox { name: "Borrowing Desk", address: mailer.sender },
      to: [smtp.Mailbox { name: "", address }],
      subject,
      text,
    }

    jobs.require_sent(mail.try_send_smtp(mailer.relay, job.idempotency_key, message))
  })
}

// A notice may wait a long time for the relay, and the person or the offer can move on meanwhile.
fn is_still_wanted(db: State, notice: Notice) -> Bool {
  request = db.requests.get(notice.number) else return false
  db.wants_mail(notice.person_id)
    and db.workplaces.get(notice.person_id) == notice.library_id
    and (request.history[notice.entry].what is not :offered
      or request.is_offered_to(notice.library_id))
}

// Until someone has accepted their invitation, their address may be a typing mistake.
fn address_of(person_id: Str) -> smtp.Address? {
  member = try database.members().get(person_id)
  if member.disabled or member.invited { return none }
  smtp.Address.parse_international(member.name)
}

const how_to_put_back = "Your copy is marked missing, and won't be offered. If it turns up or is replaced, press “Back on the shelf” on the journal's screen:"

fn wording(db: State, notice: Notice, site_url: Href) -> (Text, Text) {
  request = db.requests.get(notice.number) else panic("a request is never removed")
  (ask, entry) = (request.ask, request.history[notice.entry])
  news = if entry.what is :offered {
    "Can you lend this to {db.library(ask.borrower_id).name}?"
  } else {
    "{history.describe(entry.what, db.library(entry.library_id).name)}."
  }

  subject = "{db.journal(ask.journal_id).title}, vol. {ask.volume}: {news}".words().list().join(" ")
  var paragraphs: List<Text> = [subject]
  if entry.due is some(day) { paragraphs.push("It's due back on {day}.") }
  if not entry.remark.is_blank() { paragraphs.push("“{entry.remark}”") }
  if entry.what is :took(:write_off) and db.missing.has(ask.copy_at(entry.library_id)) {
    journal_link: Href = "{site_url}/journals/{ask.journal_id}"
    paragraphs.push("{how_to_put_back}\n{journal_link}")
  }

  link: Href = "{site_url}/requests/{notice.number}"
  (
    subject,
    "{paragraphs.join("\n\n")}\n\n{link}\n\nYou can turn these emails off in your account.\n",
  )
}
