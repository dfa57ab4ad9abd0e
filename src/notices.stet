// Emails a library's people when a request needs them, so that nobody has to watch the desk.
//
// Jobs run in any order, so the queue has at most one notice for each person and request. As that's
// done with, the next is found in the request's history.
import json { Json }
import logging
import smtp
import server/backend { User }
import server/jobs
import server/mail
import server/saved_state { Tx }
import server/store
import ./history
import ./mail_settings { Mailer }
import ./request { Entry, Request, Requests }
import ./state { State, database }

export query are_wanted(user: User, db: State) -> Bool { db.wants_mail(user.id) }

export mutation set_wanted(user: User, edit db: State, is_wanted: Bool) {
  db.mail_choices.put(user.id, is_wanted)
}

// One person is to be told of one entry in a request's history.
data Notice { person_id: Text, library_id: Text, number: Int, entry: Int }

Notice is Json { is_saved = true }

// The entry whose notice is in the queue, by the person's id and the request's number.
pub type Mailing = store.Table<(Text, Int), Int>

// Each job's owner is its person, so people take turns, and one's backlog holds up nobody else.
data Notices {}

Notices is jobs.Queue {
  name = "notices_in_order"
  Value = Notice
}

// This runs in every change, so a notice is saved along with its news, whatever caused that.
pub fn queue_for_change(before: State, requests: Requests, edit mailing: Mailing, edit tx: Tx) {
  _ = requests.all_changes(before.requests, (number, was, now) => {
    changed = now else return true
    for entry in (was?.history.size else 0)..changed.history.size {
      for library_id in audience(changed, entry) {
        for person_id in before.people_at(library_id) {
          queue(edit mailing, edit tx, Notice { person_id, library_id, number, entry })
        }
      }
    }

    true
  })
}

fn queue(edit mailing: Mailing, edit tx: Tx, notice: Notice) {
  if mailing.has((notice.person_id, notice.number)) {
    // This one will follow the one that's there, which may be minutes from its next try.
    Notices {}.retry_now_for(edit tx, notice.person_id)
  } else {
    mailing.put((notice.person_id, notice.number), notice.entry)
    Notices {}.add(edit tx, notice.person_id, notice)
  }
}

fn queue_next(edit db: State, edit tx: Tx, done: Notice) {
  db.mailing.remove((done.person_id, done.number))
  if notice_after(db, done) is some(next) { queue(edit db.mailing, edit tx, next) }
}

// The next thing that the same person should hear about the same request, where they now work.
fn notice_after(db: State, notice: Notice) -> Notice? {
  (request, library_id) = (request_of(db, notice), try db.workplaces.get(notice.person_id))
  for entry in (notice.entry + 1)..request.history.size {
    if audience(request, entry).has(library_id) { return Notice { ..notice, library_id, entry } }
  }

  none
}

fn request_of(db: State, notice: Notice) -> Request {
  db.requests.get(notice.number) else panic("a request is never removed")
}

// Returns the ids of the libraries that should hear of the entry at this position in the history.
// The answer stays the same as the history grows.
fn audience(request: Request, position: Int) -> List<Text> {
  (entry, earlier) = (request.history[position], request.history[..position])
  match entry.what {
    :took(:skip) if had_accepted(earlier, entry.library_id) => [
      entry.library_id,
      request.ask.borrower_id,
    ]
    :offered | :took(:skip) => [entry.library_id]
    :took(:accept | :withdraw | :renew) | :ran_out => [request.ask.borrower_id]
    :began_waiting if earlier.any(it => it.what is :offered) => [request.ask.borrower_id]
    :took(:cancel | :send_back | :write_off) => if request.lender_id() is some(id) {
      [id]
    } else {
      []
    }
    else => []
  }
}

fn had_accepted(history: [Entry], library_id: Str) -> Bool {
  history.any(entry => entry.what is :took(:accept) and entry.library_id == library_id)
}

// Sends notices until the server stops. account_mail.stet logs what's wrong with the settings.
pub fn send_queued() {
  (mailer, site_url) = (mail_settings.mailer(), mail_settings.site_url()) catch _ { return }
  Notices {}.run(
    database,
    :one_peer,
    job => send(mailer, site_url, job),
    (db, tx, done, _) => queue_next(edit db, edit tx, done),
    // A job that the queue gave up would have no next one, so `send` gives up instead.
    jobs.Options { give_up: :not_ever },
  )
}

const worth_sending_for = 72h

// Fails if the notice should be tried again.
fn send(mailer: Mailer, site_url: Href, job: jobs.Job<Notice>) {
  (db, notice) = (database.state(), job.value)
  if not is_still_wanted(db, notice) { return }
  address = address_of(notice.person_id) else return
  (subject, text) = wording(db, notice, site_url)
  message = smtp.Mail {
    sender: smtp.Mailbox { name: "Borrowing Desk", address: mailer.sender },
    to: [smtp.Mailbox { name: "", address }],
    subject,
    text,
  }

  is_old = Clock.now() - request_of(db, notice).history[notice.entry].at >= worth_sending_for
  verdict = mail.try_send_smtp(mailer.relay, job.idempotency_key, message)
  jobs.require_sent(verdict) catch e {
    if verdict is not :give_up(_, _) and not is_old { fail e }
    logging.error("gave up on an email about request {notice.number}: {e}")
  }
}

// An earlier release queued each notice by itself, and kept no record of those that it had sent.
data EarlierNotices {}

EarlierNotices is jobs.Queue {
  name = "notices"
  Value = Notice
}

// Moves each to today's queue, unless there's later news, which may have gone already.
pub fn requeue_earlier() {
  EarlierNotices {}.run(
    database,
    :exact,
    _ => (),
    (db, tx, notice, _) => {
      if notice_after(db, notice) is none { queue(edit db.mailing, edit tx, notice) }
    },
  )
}

// A notice may wait a long time for the relay, and the person or the offer can move on meanwhile.
fn is_still_wanted(db: State, notice: Notice) -> Bool {
  request = db.requests.get(notice.number) else return false
  db.wants_mail(notice.person_id)
    and db.workplaces.get(notice.person_id) == notice.library_id
    and (request.history[notice.entry].what is not :offered
      or request.is_offered_to(notice.library_id))
}

// Until someone has accepted their invitation, their address may be a typing mistake.
fn address_of(person_id: Str) -> smtp.Address? {
  member = try database.members().get(person_id)
  if member.disabled or member.invited { return none }
  smtp.Address.parse_international(member.name)
}

const how_to_put_back = "Your copy is marked missing, and won't be offered. If it turns up or is replaced, press “Back on the shelf” on the journal's screen:"

fn wording(db: State, notice: Notice, site_url: Href) -> (Text, Text) {
  request = request_of(db, notice)
  (ask, entry) = (request.ask, request.history[notice.entry])
  news = if entry.what is :offered {
    "Can you lend this to {db.library(ask.borrower_id).name}?"
  } else {
    "{history.describe(entry.what, db.library(entry.library_id).name)}."
  }

  subject = "{db.journal(ask.journal_id).title}, vol. {ask.volume}: {news}".words().list().join(" ")
  var paragraphs: List<Text> = [subject]
  if entry.due is some(day) { paragraphs.push("It's due back on {day}.") }
  if not entry.remark.is_blank() { paragraphs.push("“{entry.remark}”") }
  if entry.what is :took(:write_off) and db.missing.has(ask.copy_at(entry.library_id)) {
    journal_link: Href = "{site_url}/journals/{ask.journal_id}"
    paragraphs.push("{how_to_put_back}\n{journal_link}")
  }

  link: Href = "{site_url}/requests/{notice.number}"
  (
    subject,
    "{paragraphs.join("\n\n")}\n\n{link}\n\nYou can turn these emails off in your account.\n",
  )
}
