// Tells a request's story: what has happened to it, and how each library's turn went.
import time
import ../share/steps { Step }
import ./account
import ./request { Happening, Request }
import ./state { State }

pub data Event { at: Moment, text: Text, person: Text?, remark: Text, due: time.Date? }

pub fn events(db: State, request: Request) -> List<Event> {
  request.history.map(entry => Event {
    at: entry.at,
    text: describe(entry.what, db.library(entry.library_id).name),
    person: entry.person_id.map(id => account.name_of(db, id)),
    remark: entry.remark,
    due: entry.due,
  })
}

pub fn describe(what: Happening, library: Str) -> Text {
  match what {
    :requested => "{library} made the request"
    :offered => "Offered to {library}"
    :no_longer_held => "{library} was passed over, as it no longer holds the volume"
    :not_lending => "{library} was passed over, as it isn't lending"
    :began_waiting => "The request began to wait for a copy"
    :ran_out => "No library is left to ask"
    :took(step) => describe_step(step, library)
  }
}

fn describe_step(step: Step, library: Str) -> Text {
  match step {
    :accept => "{library} accepted"
    :decline => "{library} declined"
    :receive => "{library} received the volume"
    :send_back => "{library} sent it back"
    :check_in => "{library} checked it in"
    :renew => "{library} changed the due date"
    :withdraw => "{library} withdrew"
    :cancel => "{library} canceled the request"
    :skip => "A coordinator skipped {library}"
    :write_off => "A coordinator closed the loan as lost"
  }
}

pub type TurnResult =
  | waiting
  | keeping_place
  | not_needed
  | deciding
  | accepted
  | declined
  | skipped
  | withdrew
  | passed_over

// The balance is as it was when the request was made.
pub data Turn { library: Text, balance: Int, result: TurnResult }

pub fn turns(db: State, request: Request) -> List<Turn> {
  request.line.map(place => Turn {
    library: db.library(place.library_id).name,
    balance: place.balance(),
    result: result_for(request, place.library_id),
  })
}

fn result_for(request: Request, library_id: Str) -> TurnResult {
  is_looking = request.stage is :waiting | :offered
  match request.history.last_where(entry => entry.library_id == library_id)?.what {
    none if is_looking and was_gone_past(request, library_id) => :keeping_place
    none => if is_looking { :waiting } else { :not_needed }
    some(:offered) => if is_looking { :deciding } else { :not_needed }
    some(:no_longer_held | :not_lending) => :passed_over
    some(:took(:decline)) => :declined
    some(:took(:skip)) => :skipped
    some(:took(:withdraw)) => :withdrew
    else => :accepted
  }
}

// Whether the last search for a lender went on down the line from this library.
fn was_gone_past(request: Request, library_id: Str) -> Bool {
  turn = request.turn else return true
  request.line[..turn].any(place => place.library_id == library_id)
}
