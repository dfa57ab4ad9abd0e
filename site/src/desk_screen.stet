// A librarian's first screen. What they have to do is on the left, and what they're waiting for is
// on the right.
import icons { Icon }
import ../../src/desk { Desk }
import ../../src/sample
import ./balance { signed }
import ./layout { Shell }
import ./tray { Tray }

view DeskScreen() at "/" in Shell {
  live mine = await Server.desk.mine()

  if @mine is some(own) { <LibraryDesk own={own}/> } else { <GettingStarted/> }
}

view LibraryDesk(own: Desk) {
  live borrowing = own.requests.filter(it => it.is_borrowing)
  live lending = own.requests.filter(it => it.is_lending)
  live offers = @lending.filter(it => it.stage is :offered)
  live waiting = @borrowing.filter(it => it.stage is :waiting)
  live arriving =
    @borrowing.filter(it => it.stage is :accepted) + @lending.filter(it => it.stage is :sent_back)

  <header>
    <h1>{own.library}</h1>
    <a class="button primary" href="/borrow"><Icon name={icons.plus}/>"Request a volume"</a>
  </header>
  if not own.is_lending {
    <p class="alert warning">
      <span>
        "Your library isn't taking new requests. You can start again under "
        <a href="/libraries">"Libraries"</a> "."
      </span>
    </p>
  }
  <dl class="stats">
    <div><dt>"To answer"</dt><dd>"{@offers.size}"</dd></div>
    <div><dt>"Borrowed in all"</dt><dd>"{own.borrowed}"</dd></div>
    <div><dt>"Lent in all"</dt><dd>"{own.lent}"</dd></div>
    <div><dt>"Balance"</dt><dd>{signed(own.borrowed - own.lent)}</dd></div>
  </dl>
  <div class="trays">
    <div class="stack">
      <Tray
        title="Your turn to answer"
        requests={@offers}
        steps={[:accept, :decline]}
        empty="Nobody is waiting on you."
      />
      <Tray title="On the way to you" requests={@arriving} steps={[:receive, :check_in]}/>
      <Tray
        title="To send back"
        requests={@borrowing.filter(it => it.stage is :received)}
        steps={[:send_back]}
      />
    </div>
    <div class="stack">
      <Tray title="Unfilled" requests={@borrowing.filter(it => it.stage is :unfilled)}/>
      <Tray
        title="Waiting on others"
        requests={@borrowing.filter(it => it.stage is :offered | :sent_back)}
        empty={if @waiting.is_empty() { "You aren't waiting on anyone." } else { "" }}
      />
      <Tray title="Waiting for a copy" requests={@waiting}/>
      <Tray title="Lent out" requests={@lending.filter(it => it.stage is :accepted | :received)}/>
    </div>
  </div>
}

// Only a coordinator gets this far without a library.
view GettingStarted() {
  live may_load = Server.sample.may_load()

  <hgroup>
    <h1>"You coordinate this group"</h1>
    <p>"You don't work at one of its libraries, so you have no desk of your own."</p>
  </hgroup>
  <ol class="line">
    <li>
      <div>
        <a href="/libraries">"Add the libraries"</a>"Each has a name and a delivery address."
      </div>
    </li>
    <li>
      <div>
        <a href="/people">"Invite their librarians"</a>
        "They describe their holdings, and can then borrow and lend."
      </div>
    </li>
    <li>
      <div>
        <a href="/follow-up">"Keep requests moving"</a>
        "Skip a library that doesn't answer, and chase overdue loans."
      </div>
    </li>
  </ol>
  if @may_load == true {
    <section>
      <h2>"Just looking?"</h2>
      <p>
        "Try six imaginary libraries, with three months of loans between them. They can't be removed, so don't load them into a desk that you mean to use."
      </p>
      <div>
        <button class="primary" on.click={await Server.sample.load()}>"Load sample data"</button>
      </div>
    </section>
  }
}
