// The words of each email about a request. Apart from an offer's, its first line is the sentence
// that the request's screen has for that entry, which is in history.stet.
import ./history
import ./notices { Notice, request_of }
import ./state { State }

const how_to_put_back = "Your copy is marked missing, and won't be offered. If it turns up or is replaced, press “Back on the shelf” on the journal's screen:"

// Returns the subject and the text.
pub fn wording(db: State, notice: Notice, site_url: Href) -> (Text, Text) {
  request = request_of(db, notice)
  (ask, entry) = (request.ask, request.history[notice.entry])
  news = if entry.what is :offered {
    "Can you lend this to {db.library(ask.borrower_id).name}?"
  } else {
    "{history.describe(entry.what, db.library(entry.library_id).name)}."
  }

  subject = "{db.journal(ask.journal_id).title}, vol. {ask.volume}: {news}".words().list().join(" ")
  var paragraphs: List<Text> = [subject]
  if entry.due is some(day) { paragraphs.push("It's due back on {day}.") }
  if not entry.remark.is_blank() { paragraphs.push("“{entry.remark}”") }
  if entry.what is :took(:write_off) and db.missing.has(ask.copy_at(entry.library_id)) {
    journal_link: Href = "{site_url}/journals/{ask.journal_id}"
    paragraphs.push("{how_to_put_back}\n{journal_link}")
  }

  link: Href = "{site_url}/requests/{notice.number}"
  (
    subject,
    "{paragraphs.join("\n\n")}\n\n{link}\n\nYou can turn these emails off in your account.\n",
  )
}
