// Takes over the queue of an earlier release, which queued each notice by itself, and kept no
// record of those that it had sent.
import server/jobs
import ./notices { Notice, notice_after, queue }
import ./state { database }

data EarlierNotices {}

EarlierNotices is jobs.Queue {
  name = "notices"
  Value = Notice
}

// Moves each to today's queue, unless there's later news, which may have gone already.
pub fn requeue() {
  EarlierNotices {}.run(
    database,
    :exact,
    _ => (),
    (db, tx, notice, _) => {
      if notice_after(db, notice) is none { queue(edit db.mailing, edit tx, notice) }
    },
  )
}
