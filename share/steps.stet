// The life of a request: the stages that it goes through, and the steps that people take.

pub table Stage | label: Str {
  waiting       | "Waiting for a copy"
  offered       | "Finding a lender"
  accepted      | "On its way"
  received      | "On loan"
  sent_back     | "Going back"
  completed     | "Completed"
  unfilled      | "Unfilled"
  canceled      | "Canceled"
  lost          | "Lost"
}

pub fn Stage.is_open(self) -> Bool {
  self is :waiting | :offered | :accepted | :received | :sent_back
}

pub fn Stage.has_lender(self) -> Bool { self is not :waiting | :unfilled | :canceled }

// Whether the request counts in the two libraries' balances.
pub fn Stage.is_loan(self) -> Bool { self is not :waiting | :offered | :unfilled | :canceled }

pub type Party = borrower | lender | coordinator

pub table Step | party: Party | label: Str {
  accept       | :lender      | "Accept"
  decline      | :lender      | "Decline"
  receive      | :borrower    | "Mark received"
  send_back    | :borrower    | "Mark sent back"
  check_in     | :lender      | "Check in"
  renew        | :lender      | "Change due date"
  withdraw     | :lender      | "Withdraw"
  cancel       | :borrower    | "Cancel request"
  skip         | :coordinator | "Skip"
  write_off    | :coordinator | "Close as lost"
}

pub fn Step.sets_due_date(self) -> Bool { self is :accept | :renew }

pub const on_another_loan =
  "Your copy is on another loan, so you can't accept this until it's checked in."

pub type Outcome = becomes(Stage) | passes_on | not_now

pub table outcome(step: Step, stage: Stage) -> Outcome {
  :accept    | :offered                             => :becomes(:accepted)
  :decline   | :offered                             => :passes_on
  :skip      | :offered or :accepted                => :passes_on
  :cancel    | :waiting or :offered                 => :becomes(:canceled)
  :withdraw  | :accepted                            => :passes_on
  :receive   | :accepted                            => :becomes(:received)
  :renew     | :accepted or :received               => :becomes(stage)
  :send_back | :received                            => :becomes(:sent_back)
  :check_in  | :sent_back                           => :becomes(:completed)
  :write_off | :accepted or :received or :sent_back => :becomes(:lost)
  _          | _                                    => :not_now
}
