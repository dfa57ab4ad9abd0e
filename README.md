# Borrowing Desk

A web app for a regional group of libraries that lend each other journal volumes. Librarians describe their holdings in short notes, such as "volumes 1-12 and 15". A request is offered to one library at a time, among those that hold the volume, starting with the one that has borrowed the most compared with what it has lent. The two libraries then record its receipt and return, and a coordinator skips any library that doesn't answer, or that accepts and never sends.

It also takes holdings pasted from a spreadsheet, emails a library when its turn comes, prints loan slips and flags loans that are overdue or haven't arrived. [NOTES.md](NOTES.md) has the rules.

## Copies and waiting
**The desk takes it that a library has one copy of each volume that it holds.** There's no way to list a second, so a library that has two still lends one at a time.

A copy is busy while it's on offer or on loan. A library whose copy is busy keeps its place in a request's line, and if no library can lend the volume now, the request waits. A copy that comes free goes to the oldest request that's waiting for it. A copy that's lost on a loan is marked missing, until its library presses "Back on the shelf" on the journal's screen.

**A borrower can sometimes be guessed.** What the group is shown about a copy never says who has it. But every library's counts of loans are public, so someone who watches a count go up as a copy gets its due date can work that out.

Requests that an earlier release let share a copy carry on. That release won't start on the data once a request has waited or gone unfilled, or a copy has been marked missing, so take a backup before you upgrade.

## Skipping a quiet library
Follow up begins with each library that has two or more unanswered offers. "Skip all" skips it on every one of them, lowest number first, with one note. Each is an ordinary skip, and they're all saved together or not at all. If the library has gained or lost an offer since the dialog opened, nothing is saved, and the coordinator is asked to look again.

It leaves alone the loans that the library has accepted, and doesn't pause its lending. So the library can be offered more, even at once, if a request was waiting for a copy that a skip has freed. To stop that, first pause its lending under Libraries.

## Years in a holdings note
Years go in brackets, as in "v.3 (1982)-v.9 (1988)" or "v.5- (1995-)", where "(1995/96-)" and "(1995-present)" will do too. Outside brackets, a number from 1800 to 2099 is refused if the note also has a volume below 1000, unless "v.", "vol." or the like comes straight before that number. So "v.1- lacks 1995" is refused, and "v.1-v.1850" holds volumes 1 to 1850. Pastes follow the same rule.

The rule can't catch every year, since some journals are numbered by the year. In a note with no volume below 1000, such as "1990-2001" or "1200- lacks 1995", each number is read as a volume. So is a year before 1800, and one that's written "v.1995". A note that's already saved keeps its reading until its library saves it again.

## Starting it

    ADMIN_EMAIL=you@example.com ADMIN_PASSWORD=a-long-password stet run --watch

Open http://127.0.0.1:8081 and sign in. Then load the sample data, or add your libraries and invite their librarians. With no mail settings, each email is printed instead. To see a request from the other side, change your own library under People.

The server also starts with no settings, but accounts are by invitation, so nobody can sign in until there's an admin. Admins give roles, and can demote or disable each other.

To check a change, run `stet prove --thorough` and `stet test --thorough --scripts`. The tests need Node 22.15 or later, Python 3 and Chromium.

## What's proved
The proofs take it that Stet's store and sign-in work as they say, and don't cover a call that panics.

### Of every change
These are proved for every change that the server can save, and checked again as it's saved. Loading the sample into an empty desk is excused from those marked †. Only the first two are also checked against what an earlier release saved.
- A request is never on offer to a library whose saved volumes leave out the wanted one, or whose copy is marked missing, even after those change.
- A request only waits while some library is left in its line, and each that's left holds the volume and has a busy copy. So it's never left waiting for a copy that has come free, been lost or been given up.
- A copy is only offered while no other request has it on offer or on loan. No offer is accepted while its copy is on another loan, even one that an earlier release saved.†
- No request is offered a copy while an older one that was waiting for that copy goes on waiting for it.†
- Closing a loan as lost marks its copy missing, and nothing else marks one. Only that library's own people can clear the mark.
- A library's volumes are saved just as the note beside them reads.
- A new request's line has each other lending library that holds the volume, once, whether or not its copy is busy.† The highest balance goes first, counting each accepted loan and nothing else. Ties go to the library that has lent less, and then to the lower id. That ids follow the order in which libraries were added is only tested.
- An offer goes to the highest library left in the line that holds the volume, is lending and has its copy free. A library is only passed over if it doesn't hold the volume, or has paused lending and its copy is free. A request only closes as unfilled once no library is left.†
- A request's line never changes, and each library gets at most one turn. Only someone at the library whose turn it is can accept.† A saved request has room for just one lender.
- A turn is only ended by its library, or by a coordinator, and only until the volume is marked received. Receipt, return and check-in are each recorded by the right library, in that order. Only its borrower can cancel a request.†
- A change to a request moves it to another stage or turn, passes over a library while it waits, or else gives it a different due date, which each lender can do at most 20 times.
- A request is never deleted, each change adds to its history and rewrites none of it, and once it's closed it never changes.
- Each step that's added to a history, including the making of the request, is saved under the account of the person who made the change. What the desk does by itself is saved under nobody's.†
- A request is opened to its borrower, and to each other library only when it's offered it.†
- Only a library's own people can change its holdings or borrow in its name.† Only a coordinator can add a library, or say where someone works.

### Of particular code
- **Reading a note.** A note that's accepted holds each volume that its words name before any "except" and not after, and no others. Splitting the text into those words, dropping the likes of "vol." and years, and which notes are refused, are only tested.
- **Old screens.** A step is only saved if the request is exactly as its screen was sent it, so a coordinator skips only the library that they saw. That the page sends back the version that it showed is only tested. A new route that edited a request by itself wouldn't be covered.
- **Moved librarians.** Holdings, a paste or a request are only saved for the library that the call names, and only while its sender works there. That the page names the library that its form was opened for is only tested.
- **Valid steps.** From a screen that's up to date, the library whose turn it is can always decline. It can accept with a date that hasn't passed, unless its copy is on another loan. A coordinator can always skip it until the volume is marked received.† Accepting makes it the lender. Declining, withdrawing or being skipped ends its turn, and leaves no loan or due date. Every step that's saved has its own entry in the history. That the later steps, new requests and putting a copy back are accepted is only tested.
- **Skip all.** It succeeds exactly when a coordinator sends all of the library's unanswered offers, as they now are, and it returns how many there were. Each of those then has the skip next in its history, with the coordinator's account and the note, and is on offer to another library, waiting or unfilled. The only other requests that change are those that were waiting for that library, and nothing else in the desk's tables changes. A librarian's refusal gives away nothing about any request. Each skip runs the code of a single skip, but that the outcome and the emails are those of skipping one by one, lowest number first, is only tested. So is which libraries Follow up lists, and in what order. Saving all or none is left to the store, and tested with crashes and disk faults.
- **Who sees a request.** Today's screens all show a request through `Summary.new`, and no route can call that except for a coordinator, the borrower, or a library that has been offered it. Each of those can always open it.† Anyone else who opens it, takes a step or erases its reader is refused just as if it didn't exist. That a list's total, an email or any other reply gives nothing away is only tested. So a new route that read the table, or filled in a summary by itself, wouldn't be covered.
- **Readers' names.** A saved name is only given to someone who works at the library that entered it, and no other function can open it. For anyone else, it makes no difference to a request's screen, the list, a search, a desk or the lists in Follow up, even whether there is one. A coordinator can place anyone at any library, including themselves, so coordinators have to be trusted.

## What's only checked as it runs
A change is refused if it would turn off someone else's email, or if anyone but a coordinator would set someone else's name. So is one that would give two libraries one name, or two journals one title or ISSN.

## What's only tested
Everything else. That includes matching pasted rows to journals, dates and who may change a due date, how a history's entries and names are shown, which loans are flagged, the due dates and counts that are shown for a copy and that they name no borrower, email, erasing readers' names, and all that the page shows. Notes are drawn in many spellings, and compared with what they were written to mean, and every arrangement of a few words has to be plain or be refused. Long random runs of requests, steps, "Skip all", pauses and changes to holdings are compared with a plain model of copies and waiting. Generated tests have outsiders try every route and kind of step, apart from loading the sample into an empty desk, which has a scene of its own. The tests also cover people acting at once, lost replies, crashes, requests that already share a copy, and a group of 30 libraries with 3,600 requests. Of those, 600 wait for 29 copies each, and one has every change of date that the limits allow. One library is then skipped on 3,000 more at once, with a request waiting for each copy.

## Finding your way
- share/ has what both sides use: sets of volumes, the reader of holdings notes, how names are compared, and a request's stages and steps.
- src/ is the server. Start with state.stet (the data and its rules), routing.stet (the line) and access.stet (who may do what). privacy.stet has the proofs that replies keep secrets, and routing_proofs.stet and skip_all_proofs.stet those that the routing keeps the rules.
- site/src/ is the page, with a file for each screen.

The page uses Stet's look, icons, data table, dialogs, toasts, menus and combobox. It leaves out tabs, since each list has an address of its own, and shortcuts, since a step takes two clicks. It leaves out tooltips, since its few hints only repeat a label or a figure, and the browser's own `title` does for that. The trays on the desk and in Follow up, and a journal's copies that are off the shelf, are short lists with no columns, so they aren't data tables. Stet has no chart, so the shelves and the balance bars are drawn in CSS.

## Putting it online
Stet's pages are experimental, and `stet doc KNOWN.pages` lists their known bugs.

For a hosting service, run `stet release --verify --target x86_64-linux-gnu` and then `stet deploy docker`, which adds a Dockerfile and out/backup. Ship everything in out/, and give it these settings. `stet doc DEPLOY BACKUPS` has the rest.
- HOST=0.0.0.0 serves other machines, and PORT is 8080 by default. HOSTS lists the names that people call it by, separated by commas, such as notes.example.com or a router's nas.lan or nas.fritz.box. The server refuses any other, apart from an address or a local name such as localhost.
- STET_BEHIND_PROXY=https says that a proxy in front of it handles TLS. With no proxy, as on a local network, set it to `none`. Passwords and cookies then travel unencrypted.
- DATA is the folder that it saves in, which has to be on a disk that lasts. After the first start, set DATA_THERE=1, so that it won't start empty if that disk is missing. Back it up with `out/backup --from FOLDER --to NEW_FOLDER`, and never with cp.
- ADMIN_EMAIL and ADMIN_PASSWORD add an admin. Use an address that's yours, since its mail can reset the password. If no admin can sign in, a new address adds another.
- TZ is the group's time zone, such as America/Chicago, which decides when a loan becomes overdue.
- SMTP is the mail relay's HOST:PORT, and SMTP_LOGIN is user:password@HOST if it needs a login. MAIL_FROM is the sender's address, and SITE_URL is where a mail's links lead.
