// The life of a request: the stages that it goes through, and the steps that people take.

pub table Stage | label: Str {
  offered       | "Finding a lender"
  accepted      | "On its way"
  received      | "On loan"
  sent_back     | "Going back"
  completed     | "Completed"
  unfilled      | "Unfilled"
  canceled      | "Canceled"
  lost          | "Lost"
}

pub fn Stage.is_open(self) -> Bool { self is :offered | :accepted | :received | :sent_back }

// Whether the request counts in the two libraries' balances.
pub fn Stage.is_loan(self) -> Bool { self is not :offered | :unfilled | :canceled }
