// What the screens share.
import avatar { Avatar }
import icons { Icon }
import router
import widgets/dialog
import widgets/toasts
import ../../src/account
import ./sign_in { SignInAgain }
import ./step_dialog { StepDialog }

// Goes around every screen.
pub view Layout(children: view()) {
  <title>"Borrowing Desk"</title>
  if Server.session_ended { <SignInAgain/> }

  // An invisible screen keeps its typing and its scroll position.
  <div class.signed-out={Server.session_ended}>children()</div>

  // The last title wins, and the screen's may be private.
  if Server.session_ended { <title>"Sign in again"</title> }
}

pub view VisitorLayout(children: view()) in Layout { <main class="flow narrow">children()</main> }

// Goes around the screens that need an account.
pub view Shell(children: view()) in Layout {
  live name = await Server.account.my_name()
  live library = await Server.account.my_library()
  live offer_count = await Server.account.offer_count()
  live is_staff = await Server.account.is_staff()

  task live { await Server.follow_changes() }

  <div class="shell side">
    <header>
      <a class="brand" href="/"><Icon name={icons.library_big}/>"Borrowing Desk"</a>
      <nav>
        <NavLink to="/">
          <Icon name={icons.inbox}/>"Desk"
          if @offer_count > 0 {
            <span class="badge warning" title="Offers to answer">"{@offer_count}"</span>
          }
        </NavLink>
        <NavLink to="/requests"><Icon name={icons.arrow_left_right}/>"Requests"</NavLink>
        <NavLink to="/journals"><Icon name={icons.book_open}/>"Journals"</NavLink>
        <NavLink to="/libraries"><Icon name={icons.landmark}/>"Libraries"</NavLink>
        if @is_staff {
          <NavLink to="/follow-up"><Icon name={icons.alarm_clock}/>"Follow up"</NavLink>
          <NavLink to="/people"><Icon name={icons.users}/>"People"</NavLink>
        }
      </nav>
      <div class="row whoami">
        <a href="/account" aria-label="Your account">
          <Avatar name={@name}/>
          <span class="wide-only">{@name}<small>{@library?.name else "No library"}</small></span>
        </a>
        <button
          class="ghost icon"
          aria-label="Sign out"
          title="Sign out"
          on.click={Server.sign_out("/")}
        >
          <Icon name={icons.log_out}/>
        </button>
      </div>
    </header>
    <main class="flow">children()</main>
  </div>
  <StepDialog/>
  <dialog.ConfirmDialog/>
  <toasts.ToastList/>
}

view NavLink(to: Href, children: view()) {
  live section: Text = "/{router.segments().first() else ""}"

  <a href={to} aria-current={if @section == to.text() { "page" }}>
    children()
  </a>
}

// An input and its label. If what's typed is refused, Stet puts the reason after the label, inside
// the div.
pub view Field(label: Str, ...input) {<div><label>{label} <input .../></label></div>}

pub view FormDialog(title: Str, on.close, children: view()) {
  <dialog.Dialog class="form-dialog" aria-label={title} on.close={on.close()}>
    <h2>{title}</h2>
    children()
  </dialog.Dialog>
}

pub view FormButtons(
  submit: Str,
  dismiss: Str = "Cancel",
  is_destructive: Bool = false,
  on.cancel,
) {
  <footer>
    <button type="button" on.click={on.cancel()}>{dismiss}</button>
    <button class={if is_destructive { "danger" } else { "primary" }}>
      {submit}
    </button>
  </footer>
}
