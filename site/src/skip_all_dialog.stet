// The dialog that skips a library on all of its unanswered offers.
import calls { Seen }
import widgets/toasts
import ../../src/desk { Backlog }
import ../../src/progress
import ./layout { Field, FormButtons, FormDialog }
import ./request_parts { unanswered_offers }

// `backlog` has the offers as they were when the button was pressed. If they change while the
// dialog is open, the server refuses the skips and says why.
pub view SkipAllDialog(backlog: Backlog, on.close) {
  <FormDialog title="Skip {backlog.library} on all its offers?" on.close={on.close()}>
    <form
      key={backlog.library_id}
      on.submit={
        // allow(unchecked-edit): `backlog` is a copy, which no refresh changes.
        count = await Server.progress.skip_all(backlog.library_id, Seen.of(backlog.offers), form)
        offers = count.with_noun("offer", "offers")
        toasts.show("Skipped {backlog.library} on {offers}.", kind: :success)
        on.close()
      }
    >
      <div>
        <p>"{backlog.library} has {unanswered_offers(backlog.offers.size)}."</p>
        <p class="muted">
          "Each goes to the next library in line, if there is one. Loans that it has accepted carry on, and it can still be offered other requests."
        </p>
      </div>
      <Field label="Note (optional)" name="remark" autocomplete="off"/>
      <FormButtons submit="Skip all" dismiss="Not now" on.cancel={on.close()}/>
    </form>
  </FormDialog>
}
