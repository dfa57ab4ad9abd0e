// Emails a library's people when a request needs them, so that nobody has to watch the desk. This
// file keeps the queue in order, and each other part of the job has its own:
// - notice_audience.stet says who hears of an entry in a request's history.
// - notice_wording.stet has the words of each email.
// - notice_sending.stet gives them to the relay.
// - earlier_notices.stet takes over an earlier release's queue.
//
// Jobs run in any order, so the queue has at most one notice for each person and request. As that's
// done with, the next is found in the request's history.
import json { Json }
import server/backend { User }
import server/jobs
import server/saved_state { Tx }
import server/store
import ./notice_audience { audience }
import ./request { Request, Requests }
import ./state { State }

export query are_wanted(user: User, db: State) -> Bool { db.wants_mail(user.id) }

export mutation set_wanted(user: User, edit db: State, is_wanted: Bool) {
  db.mail_choices.put(user.id, is_wanted)
}

// One person is to be told of one entry in a request's history.
pub data Notice { person_id: Text, library_id: Text, number: Int, entry: Int }

pub Notice is Json { is_saved = true }

// The entry whose notice is in the queue, by the person's id and the request's number.
pub type Mailing = store.Table<(Text, Int), Int>

// Each job's owner is its person, so people take turns, and one's backlog holds up nobody else.
pub data Notices {}

pub Notices is jobs.Queue {
  name = "notices_in_order"
  Value = Notice
}

// This runs in every change, so a notice is saved along with its news, whatever caused that.
pub fn queue_for_change(before: State, requests: Requests, edit mailing: Mailing, edit tx: Tx) {
  _ = requests.all_changes(before.requests, (number, was, now) => {
    changed = now else return true
    for entry in (was?.history.size else 0)..changed.history.size {
      for library_id in audience(changed, entry) {
        for person_id in before.people_at(library_id) {
          queue(edit mailing, edit tx, Notice { person_id, library_id, number, entry })
        }
      }
    }

    true
  })
}

pub fn queue(edit mailing: Mailing, edit tx: Tx, notice: Notice) {
  if mailing.has((notice.person_id, notice.number)) {
    // This one will follow the one that's there, which may be minutes from its next try.
    Notices {}.retry_now_for(edit tx, notice.person_id)
  } else {
    mailing.put((notice.person_id, notice.number), notice.entry)
    Notices {}.add(edit tx, notice.person_id, notice)
  }
}

pub fn queue_next(edit db: State, edit tx: Tx, done: Notice) {
  db.mailing.remove((done.person_id, done.number))
  if notice_after(db, done) is some(next) { queue(edit db.mailing, edit tx, next) }
}

// The next thing that the same person should hear about the same request, where they now work.
pub fn notice_after(db: State, notice: Notice) -> Notice? {
  (request, library_id) = (request_of(db, notice), try db.workplaces.get(notice.person_id))
  for entry in (notice.entry + 1)..request.history.size {
    if audience(request, entry).has(library_id) { return Notice { ..notice, library_id, entry } }
  }

  none
}

pub fn request_of(db: State, notice: Notice) -> Request {
  db.requests.get(notice.number) else panic("a request is never removed")
}
