// The pieces that describe a request wherever it's shown.
import locale
import time
import ../../share/steps { Stage }
import ../../src/requests { Summary }

pub fn citation(request: Summary) -> Text { "{request.journal}, vol. {request.volume}" }

pub fn earliest_due_note(day: time.Date) -> Text {
  "The earliest that a copy is due back is {locale.date(day)}."
}

// As in "2 requests are", to begin a sentence.
pub fn requests_are(count: Int) -> Text {
  if count == 0 { "No requests are" } else { count.with_noun("request is", "requests are") }
}

pub fn unanswered_offers(count: Int) -> Text {
  count.with_noun("unanswered offer", "unanswered offers")
}

pub view StageBadge(request: Summary) {
  if request.is_overdue {
    <span class="badge danger">"Overdue"</span>
  } else {
    <span class="badge {tone(request.stage)}">{request.stage.label}</span>
  }
}

table tone(stage: Stage) -> Literal {
  :waiting or :offered                 => "warning"
  :accepted or :received or :sent_back => "primary"
  :completed                           => "success"
  :unfilled or :lost                   => "danger"
  :canceled                            => "muted"
}
