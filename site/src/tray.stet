// Titled lists of requests or libraries, each with the buttons for what usually comes next.
import locale
import time
import widgets/relative_time { RelativeTime }
import ../../share/steps { Step, on_another_loan }
import ../../src/desk { Backlog }
import ../../src/requests { Summary }
import ./request_parts { citation, unanswered_offers }
import ./step_dialog { StepButtons }

// With no `empty` text, a tray that has no requests isn't drawn. Unless it `names_both`, a row
// names only the other library.
pub view Tray(
  title: Str,
  requests: [Summary],
  steps: [Step] = [],
  empty: Str = "",
  names_both: Bool = false,
) {
  if requests.is_empty() and empty.is_empty() { return }

  <section aria-label={title}>
    <h2>{title}</h2>
    if requests.is_empty() {
      <p class="empty">{empty}</p>
    } else {
      <ul>
        for request in requests {
          <li>
            <span class="spine" class.mine={request.is_lending} aria-hidden="true">
              "{request.volume}"
            </span>
            <Particulars
              request={request}
              parties={if names_both { both_parties(request) } else { other_party(request) }}
            />
            <span class="row tight">
              <StepButtons request={request} steps={request.steps.filter(step => steps.has(step))}/>
            </span>
          </li>
        }
      </ul>
    }
  </section>
}

pub view BacklogTray(title: Str, backlogs: [Backlog], on.skip_all: Backlog) {
  if backlogs.is_empty() { return }

  <section aria-label={title}>
    <h2>{title}</h2>
    <ul>
      for backlog in backlogs {
        <li>
          <div class="particulars">
            <strong>{backlog.library}</strong>
            <small class="muted">{unanswered_offers(backlog.offers.size)}</small>
          </div>
          <button aria-label="Skip all: {backlog.library}" on.click={on.skip_all(backlog)}>
            "Skip all"
          </button>
        </li>
      }
    </ul>
  </section>
}

view Particulars(request: Summary, parties: Str) {
  <div class="particulars">
    <p>
      <a class="work" href="/requests/{request.number}">{citation(request)}</a>
      if request.is_overdue { <span class="badge danger">"Overdue"</span> }
      if request.is_slow { <span class="badge warning">"No answer yet"</span> }
    </p>
    <small class="muted">
      "{parties} · "
      if request.due is some(day) and request.stage is not :sent_back {
        "due {locale.date(day, :month_and_day)}"
      } else {
        <RelativeTime at={request.wait?.since else request.changed_at} is_past={true}/>
      }
      if request.wait?.earliest_due is some(day) {
        " · a copy is due {locale.date(day, :month_and_day)}"
      }
      if request.needed_by is some(day) and request.stage is :waiting | :offered {
        " · needed by {locale.date(day, :month_and_day)}"
      }
    </small>
    if request.is_held_up { <small>{on_another_loan}</small> }
    if request.reader is some(name) { <small>"Reader: {name}"</small> }
    if request.is_lending and request.stage is :offered and not request.note.is_blank() {
      <q>{request.note}</q>
    }
  </div>
}

fn other_party(request: Summary) -> Text {
  if request.stage is :waiting { return "Began to wait" }
  lender = request.lender else return "No library could lend it"
  if request.is_borrowing {
    match request.stage {
      :offered => "Offered to {lender}"
      :sent_back => "Going back to {lender}"
      else => "From {lender}"
    }
  } else {
    match request.stage {
      :offered => "For {request.borrower}"
      :accepted => "On its way to {request.borrower}"
      :sent_back => "Coming back from {request.borrower}"
      else => "With {request.borrower}"
    }
  }
}

fn both_parties(request: Summary) -> Text {
  lender = request.lender else "nobody"
  if request.stage is :waiting {
    "For {request.borrower}"
  } else if request.stage is :offered {
    "Offered to {lender}, for {request.borrower}"
  } else if request.not_received_since is some(at) {
    "Accepted by {lender} on {day_of(at)}, for {request.borrower}"
  } else if request.not_checked_in_since is some(at) {
    "Sent back to {lender} on {day_of(at)}, by {request.borrower}"
  } else {
    "Lent to {request.borrower} by {lender}"
  }
}

fn day_of(at: Moment) -> Text {
  locale.date(locale.local_date(at) else time.date(at), :month_and_day)
}
