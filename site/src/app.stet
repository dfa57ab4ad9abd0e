// The page. Each screen is a view with an address. To add one, write it in a file of its own and
// import that file here.
import calls { CallError }
import icons { Icon }
import site
import ./layout { Layout }
import ./account_screen
import ./borrow_screen
import ./desk_screen
import ./follow_up_screen
import ./journal_screen
import ./journals_screen
import ./libraries_screen
import ./paste_screen
import ./people_screen
import ./request_screen
import ./requests_screen
import ./reset_screens
import ./sign_in { SignInForm }

// The page's settings, which an ordinary app leaves as they are.
const config = site.Config {}

// This takes a screen's place if there's no such address, or if a query that the screen awaits is
// refused.
view ErrorPage(error: CallError) at else in Layout {
  // If a session has just ended, the layout is already offering a sign-in.
  if error.kind is :signed_out and not Server.session_ended {
    <main class="flow narrow">
      <div class="welcome">
        <Icon name={icons.library_big}/>
        <h1>"Borrowing Desk"</h1>
        <p class="muted">
          "Borrow journal volumes from the libraries in your group. To get an account, ask your coordinator."
        </p>
      </div>
      <SignInForm/>
    </main>
  } else {
    // This is drawn inside the Shell if the screen had one, and otherwise on a bare page.
    <div class="stack refusal">
      <h1>{error.message}</h1>
      <div class="row">
        <a class="button" href="/">"Go to the desk"</a>
        <button class="ghost" on.click={Server.sign_out("/")}>"Use another account"</button>
      </div>
    </div>
  }
}
