// One request: where it stands, its line of libraries, and its history.
import icons { Icon }
import locale
import widgets/dialog
import ../../share/steps { Stage, on_another_loan }
import ../../src/readers
import ../../src/requests { Event, FullRequest, Turn, TurnResult }
import ./balance { signed }
import ./layout { Shell }
import ./request_parts { StageBadge, citation, earliest_due_note }
import ./slip { Slip }
import ./step_dialog { StepButtons }

view RequestScreen(number: Int) at "/requests/{number}" in Shell {
  live full = await Server.requests.one(number)
  live request = @full.summary
  var is_printing = false

  <title>"Request {number}"</title>
  <header>
    <hgroup>
      <h1>{citation(@request)}</h1>
      <p class="row tight">"Request {number}" <StageBadge request={@request}/></p>
    </hgroup>
    <div class="row tight">
      <StepButtons request={@request} steps={@request.steps}/>
      if @request.is_borrowing and @request.stage is :unfilled | :canceled {
        <a class="button" href="/borrow?journal={@full.journal_id}&volume={@request.volume}">
          "Ask again"
        </a>
      }
      if @request.stage is :accepted | :received {
        <button on.click={@is_printing = true}><Icon name={icons.printer}/>"Slip"</button>
      }
    </div>
  </header>
  if journey.find(@request.stage) is some(reached) { <Journey reached={reached}/> }
  if @request.wait is some(wait) {
    <p class="alert">
      "Each library that's left in the line has its copy on offer or on loan. The request moves on by itself when one comes free."
      if wait.earliest_due is some(day) { " {earliest_due_note(day)}" }
    </p>
  }
  if @request.is_held_up { <p class="alert warning">{on_another_loan}</p> }
  <Facts full={@full}/>
  <div class="columns">
    <section>
      <h2>"The line"</h2>
      <Line turns={@full.line}/>
      <small class="muted">"In order of balance, as it stood when the request was made."</small>
    </section>
    <section><h2>"History"</h2><History events={@full.history}/></section>
  </div>
  if @is_printing { <Slip full={@full} on.close={@is_printing = false}/> }
}

const journey: List<Stage> = [:offered, :accepted, :received, :sent_back, :completed]

view Journey(reached: Int) {
  <ol class="journey" aria-label="Progress">
    for i, stage in journey key i {
      <li class.reached={i <= reached} aria-current={if i == reached { "step" }}>
        {stage.label}
      </li>
    }
  </ol>
}

view Facts(full: FullRequest) {
  live request = full.summary

  <dl class="card facts">
    <div><dt>"Borrower"</dt><dd>{@request.borrower}</dd></div>
    if @request.lender is some(lender) {
      <div>
        <dt>
          if @request.stage is :offered { "On offer to" } else { "Lender" }
        </dt>
        <dd>{lender}</dd>
      </div>
    }
    if @request.needed_by is some(day) {
      <div><dt>"Needed by"</dt><dd>{locale.date(day)}</dd></div>
    }
    if @request.due is some(day) {
      <div><dt>"Due"</dt><dd class.danger={@request.is_overdue}>{locale.date(day)}</dd></div>
    }
    <div>
      <dt>"Journal"</dt><dd><a href="/journals/{full.journal_id}">{@request.journal}</a></dd>
    </div>
    if @request.reader is some(name) { <Reader number={@request.number} name={name}/> }
    if not @request.note.is_blank() {
      <div class="note"><dt>"Note"</dt><dd>{@request.note}</dd></div>
    }
  </dl>
}

view Reader(number: Int, name: Str) {
  <div>
    <dt>"Reader (seen only by your library or a coordinator who joins it)"</dt>
    <dd>
      "{name} "
      <button
        class="link"
        on.click={
          if await dialog.confirm(
            "Erase {name} from this request?",
            accept: "Erase the name",
            is_destructive: true,
          ) {
            await Server.readers.erase(number)
          }
        }
      >
        "Erase"
      </button>
    </dd>
  </div>
}

view Line(turns: [Turn]) {
  <ol class="line">
    for i, turn in turns key i {
      (label, tone) = wording(turn.result)
      <li class.current={turn.result is :deciding | :accepted}>
        <div>
          <strong>{turn.library}</strong>
          <small class="muted">"Balance {signed(turn.balance)}"</small>
        </div>
        <span class="badge {tone}">{label}</span>
      </li>
    }
  </ol>
}

table wording(result: TurnResult) -> (Str, Literal) {
  :waiting       => ("Waiting", "muted")
  :keeping_place => ("Keeping its place", "primary")
  :not_needed    => ("Not needed", "muted")
  :deciding      => ("Deciding", "warning")
  :accepted      => ("Accepted", "success")
  :declined      => ("Declined", "muted")
  :skipped       => ("Skipped", "muted")
  :withdrew      => ("Withdrew", "muted")
  :passed_over   => ("Passed over", "muted")
}

view History(events: [Event]) {
  <ol class="history">
    for i, event in events key i {
      <li>
        <p>
          {event.text}
          if event.due is some(day) { " (due {locale.date(day)})" }
        </p>
        if not event.remark.is_blank() { <q>{event.remark}</q> }
        <small class="muted">
          {locale.date_time(event.at)}
          if event.person is some(name) { " · {name}" }
        </small>
      </li>
    }
  </ol>
}
