// A slip to print and tuck into the volume, with the addresses for both of its trips.
import locale
import widgets/dialog
import ../../src/requests { FullRequest }
import ./request_parts { citation }

// The look prints an open dialog in place of the page.
pub view Slip(full: FullRequest, on.close) {
  live request = full.summary

  <dialog.Dialog class="form-dialog" aria-label="Loan slip" on.close={on.close()}>
    <div class="stack slip">
      <small>"Interlibrary loan · Request {@request.number}"</small>
      <h2>{citation(@request)}</h2>
      <div class="addresses">
        <Addressee label="Deliver to" name={@request.borrower} address={full.borrower_address}/>
        <Addressee label="Return to" name={@request.lender else ""} address={full.lender_address}/>
      </div>
      if @request.due is some(day) { <p class="stamp">"Due {locale.date(day)}"</p> }
      <div class="row buttons">
        <button class="end" on.click={on.close()}>"Close"</button>
        <button class="primary" on.click={Window.print()}>"Print"</button>
      </div>
    </div>
  </dialog.Dialog>
}

view Addressee(label: Str, name: Str, address: Str) {
  <div><small>{label}</small><strong>{name}</strong><address>{address}</address></div>
}
