// The buttons for a request's steps, and the dialog that confirms one.
import calls { Seen }
import locale
import time
import widgets/toasts
import ../../share/steps { Stage, Step }
import ../../src/progress
import ../../src/requests { Summary }
import ./layout { Field, FormButtons, FormDialog }
import ./request_parts { citation, requests_are }

const usual_loan_days = 28

// This keeps the request as it was when the button was pressed. If the request moves on while the
// dialog is open, the server refuses the step and says why.
data Choice { step: Step, request: Summary }

var chosen: Choice? = none

pub view StepButtons(request: Summary, steps: [Step]) {
  for step in steps key step {
    <button
      class.primary={step is :accept | :receive | :send_back | :check_in}
      aria-label="{step.label}: request {request.number}"
      on.click={@chosen = Choice { step, request }}
    >
      {step.label}
    </button>
  }
}

// The layout draws this, so that it outlasts the row whose button opened it.
pub view StepDialog() {
  if @chosen is some(choice) {
    <StepForm
      key={choice.request.number}
      step={choice.step}
      request={choice.request}
      on.close={@chosen = none}
    />
  }
}

view StepForm(step: Step, request: Summary, on.close) {
  var suggested_due = request.due else usual_due_date()

  <FormDialog title={question(step, request)} on.close={on.close()}>
    <form
      key="{request.number} {step.name}"
      on.submit={
        // allow(unchecked-edit): `request` is the copy in `chosen`, which no refresh changes.
        await Server.progress.take_step(Seen.of(request.version), step, form)
        toasts.show("Request {request.number} is updated.", kind: :success)
        on.close()
      }
    >
      <div>
        <p class="work">{citation(request)}</p>
        <p class="muted">{consequence(step, request.stage)}</p>
      </div>
      if step is :skip and request.stage is :accepted {
        <p class="alert warning">
          "This library has accepted, so check first that the volume hasn't been sent."
        </p>
      }
      if step is :renew {
        <p class="alert" class.warning={request.waiting_count > 0}>
          "{requests_are(request.waiting_count)} waiting for this copy."
        </p>
      }
      if step.sets_due_date() {
        <Field label="Due back by" name="due" type="date" value="{@suggested_due}" required/>
      } else {
        <input type="hidden" name="due"/>
      }
      <Field label="Note (optional)" name="remark" autocomplete="off"/>
      <FormButtons
        submit={step.label}
        dismiss="Not now"
        is_destructive={step is :cancel | :write_off}
        on.cancel={on.close()}
      />
    </form>
  </FormDialog>
}

fn usual_due_date() -> time.Date {
  then = Clock.now() + 24h * usual_loan_days
  locale.local_date(then) else time.date(then)
}

fn question(step: Step, request: Summary) -> Text {
  lender = request.lender else "the lender"
  match step {
    :accept => "Lend this to {request.borrower}?"
    :decline => "Decline {request.borrower}'s request?"
    :receive => "Has it arrived from {lender}?"
    :send_back => "Have you sent it back to {lender}?"
    :check_in => "Is it back from {request.borrower}?"
    :renew => "When should {request.borrower} return it?"
    :withdraw => "Can't send it after all?"
    :cancel => "No longer needed?"
    :skip => "Skip {lender}?"
    :write_off => "Is this volume lost?"
  }
}

table consequence(step: Step, stage: Stage) -> Str {
  :accept               | _         => "They'll see that it's on its way."
  :decline or :withdraw | _         => "It goes to the next library in line, if there is one. You won't be asked again."
  :skip                 | :accepted => "The loan stops counting, and the request goes to the next library in line, if there is one."
  :skip                 | _         => "It goes to the next library in line, if there is one. This one can't accept it afterward."
  :receive              | _         => "The lender will see that you have it."
  :send_back            | _         => "The lender will check it in when it arrives."
  :check_in             | _         => "This completes the loan."
  :renew                | _         => "The borrower will see the new date."
  :cancel               | _         => "No more libraries will be asked."
  :write_off            | _         => "This closes the loan for good, and marks the lender's copy missing. It still counts in both libraries' balances."
}
