// Who is emailed about each entry in a request's history.
import ./request { Entry, Request }

// Returns the ids of the libraries that should hear of the entry at this position in the history.
// The answer stays the same as the history grows.
pub fn audience(request: Request, position: Int) -> List<Text> {
  (entry, earlier) = (request.history[position], request.history[..position])
  match entry.what {
    :took(:skip) if had_accepted(earlier, entry.library_id) => [
      entry.library_id,
      request.ask.borrower_id,
    ]
    :offered | :took(:skip) => [entry.library_id]
    :took(:accept | :withdraw | :renew) | :ran_out => [request.ask.borrower_id]
    :began_waiting if earlier.any(it => it.what is :offered) => [request.ask.borrower_id]
    :took(:cancel | :send_back | :write_off) => if request.lender_id() is some(id) {
      [id]
    } else {
      []
    }
    else => []
  }
}

fn had_accepted(history: [Entry], library_id: Str) -> Bool {
  history.any(entry => entry.what is :took(:accept) and entry.library_id == library_id)
}
