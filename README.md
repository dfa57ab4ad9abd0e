# Borrowing Desk

Borrowing Desk is a web app for a regional group of libraries that lend each other journal volumes. It finds a lender for each request, shares the lending out fairly, and follows the loan until the volume is back.

Librarians describe their holdings in short notes, such as "volumes 1-12 and 15". When one asks for a volume, the libraries that hold it form the request's *line*. The first is the one with the highest *balance*, which is what it has borrowed minus what it has lent. Each accepts or declines in turn, and the two libraries then record the volume's receipt and return. A *coordinator* skips any library that doesn't answer, or that accepts and never sends.

The desk also takes holdings pasted from a spreadsheet, emails a library when its turn comes, prints loan slips and flags loans that are overdue, haven't arrived or haven't come back. [NOTES.md](NOTES.md) has the rules.

## Trying it
Start the server from this folder:

    ADMIN_EMAIL=you@example.com ADMIN_PASSWORD=a-long-password stet run --watch

Open http://127.0.0.1:8081, and sign in with that address and password. These steps then take one request from asking to check-in, with you playing both libraries.

1. Press **Load sample data**. That adds six imaginary libraries, and you now work at Alder College.
2. Press **Request a volume**. Type `Nature` as the journal and `160` as the volume, and press **Send request**. This is request 17, and it's offered to Carrow University, which alone holds that volume.
3. Move to the lender. Under **People**, open the menu in your row, press **Change library**, choose Carrow University and press **Save**.
4. Open the **Desk**, where "Nature, vol. 160" is under "Your turn to answer". Press **Accept** beside it, and again in the dialog, which suggests a due date.
5. Move back to Alder College in the same way. On its **Desk**, press **Mark received** beside the volume and then **Mark sent back**, and confirm each.
6. Move to Carrow University once more. On its **Desk**, press **Check in** and confirm. **Requests** now lists request 17 as "Completed".

The sample can't be removed, so stop the server and delete the folder data/ before you start a real group. Add its libraries under Libraries, and invite their librarians under People. With no mail settings, each email is printed instead of being sent.

The server also starts with no settings, but accounts are by invitation, so nobody can sign in until there's an admin. Admins give roles, and can demote or disable each other.

## What's proved
Stet's compiler proves what's listed here for every input, and not just for those that a test tries. Three limits apply to all of it:
- **Coordinators have to be trusted.** One can place anyone at any library, including themselves, and that person then counts as one of its own people. That only an admin can make someone a coordinator is only tested.
- **Loading the sample data isn't covered,** except where that's said.
- The proofs take it that Stet's store and sign-in work as they say. They don't cover a call that panics, or that's too large or slow for the store to save, such as "Skip all" on many thousands of offers.

### Of every change
These are proved for every change that the server can save, and checked again as it's saved. The first two also hold for the sample data, and are the only ones that are checked against what an earlier release saved.

#### Offers and waiting
- A request is never on offer to a library whose saved volumes leave out the wanted one, or whose copy is marked missing, even after those change.
- A request only waits while some library is left in its line, and each that's left holds the volume and has a busy copy. So it's never left waiting for a copy that has come free, been lost or been given up.
- A copy is only offered while no other request has it on offer or on loan. No offer is accepted while its copy is on another loan, even one that an earlier release saved.
- No request is offered a copy ahead of an older one that's waiting for it.

#### The line
- A new request's line has each other lending library that holds the volume, once, whether or not its copy is busy. The line never changes.
- The highest balance goes first. A loan counts once it's accepted, unless its lender withdraws or is skipped, and nothing else counts. Ties go to the library that has lent less. That any further tie goes to the one that was added first is only tested.
- An offer goes to the highest library left in the line that holds the volume, is lending and has its copy free.
- A library is only passed over if it doesn't hold the volume, or has paused lending and its copy is free. A request only closes as unfilled once no library is left.
- A request has one lender at a time, and each library gets at most one turn at it.

#### Who can do what
- Only someone at the library whose turn it is can accept. Only they or a coordinator can send the request on to another library, and only until the volume is marked received.
- Receipt, return and check-in are each recorded by the right library, in that order. Only the borrower can cancel, and only a coordinator can close a loan as lost.
- Closing a loan as lost marks its copy missing, and nothing else marks one. Only that library's own people can clear the mark.
- Only a library's own people can change its holdings or borrow in its name. Only a coordinator can add a library, or say where someone works.
- A request is opened to its borrower, and to each other library only when it's offered it.

#### The record
- A library's volumes are saved just as the desk reads the note beside them.
- A request is never deleted, each change adds to its history and rewrites none of it, and once it's closed it never changes.
- Each step in a history, including the making of the request, is saved under the account of the person who took it. What the desk does by itself is saved under nobody's.
- A request can't be changed without end. Each change moves it along or gives it a new due date, and each lender can change that date at most 20 times.

### Of particular code
These are proved of the routes that there are today. A new route that read or changed requests in a way of its own wouldn't be covered.
- **Reading a note.** A note that's accepted holds each volume that it names before any "except" and not after, and no others. Picking out its numbers and words, dropping the likes of "vol." and years, and which notes are refused, are only tested.
- **Old screens.** A step is only saved if the request hasn't changed since its screen was sent it, so a coordinator skips only the library that they saw. That the page sends back the version that it showed is only tested.
- **Moved librarians.** Holdings, a paste or a request are only saved for the library that the page names, and only while the sender works there. That the page names the library that its form was opened for is only tested.
- **Answering an offer.** From a screen that's up to date, the library that has an offer can always decline it. It can accept with a date that hasn't passed, unless its copy is on another loan. A coordinator can always skip it until the volume is marked received. That the desk allows the other steps, new requests and putting a copy back when it should is only tested.
- **What a step does.** Accepting makes that library the lender. Declining, withdrawing or being skipped ends its turn, and leaves no loan or due date. Each step has its own entry in the history, with its note. That the entry names the right library is only tested.
- **Skip all.** It works for a coordinator whose screen has all of the library's unanswered offers as they now are, and for nobody else.
  - Each offer gets a skip in its history, with the coordinator's account and the note. It's then on offer to another library, waiting or unfilled. The count that's returned is right.
  - No other record changes, apart from requests that were waiting for that library's copies.
  - A librarian who tries it learns nothing about any request.
  - That the outcome and the emails are those of skipping one by one, lowest number first, is only tested. So are the list in Follow up, and that all of the skips are saved or none is, even after a crash or a disk fault.
- **Who sees a request.** Only a coordinator, the borrower or a library that has been offered a request is shown its screen, or its row in a list. Each of those can always open it. Anyone else who opens it, takes a step or erases its reader is refused just as if it didn't exist. That a list's total, an email or any other reply gives nothing away is only tested.
- **Readers' names.** A saved name is only given to someone who works at the library that entered it. Nobody else can even tell whether there is one, from a request's screen, the list, a search, a desk or Follow up.

## What's only checked as it runs
A change is refused if it would turn off someone else's email, or if anyone but a coordinator would set someone else's name. So is one that would give two libraries one name, or two journals one title or ISSN.

## What's only tested
Everything else is only tested. That includes:
- which names count as the same, and how pasted rows are matched to journals;
- dates, who may change a due date, and which loans are flagged;
- the due dates and counts that are shown for a copy, and that they name no borrower;
- email and its order;
- erasing readers' names;
- all that the page shows, such as a history's entries and names.

The tests look for faults in these ways:
- **Holdings notes** are generated in many spellings, and compared with what they were written to mean. Every arrangement of a few words has to be plain or be refused.
- **The routing** is compared with a plain model of copies and waiting, over long random runs of requests, steps, "Skip all", pauses and changes to holdings.
- **The page** has every link in its menu pressed from every screen, and every table read to its end. A request that's left at each stage is looked for in Follow up, and the steps under "Trying it" are followed.
- **Emails** are checked for their order through random outages and restarts, and beside a colleague's 400 that the relay puts off.
- **Outsiders** try every route and kind of step in generated tests. Loading the sample into an empty desk is left out of those, and has a test of its own.
- **Mishaps** are staged, such as people acting at once, lost replies, crashes, and requests that already share a copy.
- **A large group** of 30 libraries makes 3,600 requests. Of those, 600 wait for 29 copies each, and one has every change of date that the limits allow. One library is then skipped on 3,000 more at once, with a request waiting for each copy.

## Details and limits
### Copies and waiting
**The desk takes it that a library has one copy of each volume that it holds.** There's no way to list a second, so a library that has two still lends one at a time.

A copy is busy while it's on offer or on loan. A library whose copy is busy keeps its place in a request's line, and if no library can lend the volume now, the request waits. A copy that comes free goes to the oldest request that's waiting for it. A copy that's lost on a loan is marked missing, until its library presses "Back on the shelf" on the journal's screen.

**A borrower can sometimes be guessed.** What the group is shown about a copy never says who has it. But every library's counts of loans are public, so someone who watches a count go up as a copy gets its due date can work that out.

### Skipping a quiet library
Follow up begins with each library that has two or more unanswered offers. "Skip all" skips it on every one of them, lowest number first, with one note. Each is an ordinary skip, and they're all saved together or not at all. If the library has gained or lost an offer since the dialog opened, nothing is saved, and the coordinator is asked to look again.

It leaves alone the loans that the library has accepted, and doesn't pause its lending. So the library can be offered more, even at once, if a request was waiting for a copy that a skip has freed. To stop that, first pause its lending under Libraries. **But pausing it first leaves unfilled any request that was waiting for that library alone,** and the dialog doesn't count those.

**A skip can't be undone, even if the volume had been sent.** The borrower then can't mark it received, and the desk takes that copy to be free. So before skipping a lender that has accepted, check that it hasn't sent the volume.

### Readers' names
A request can name the reader that it's for, which only the borrowing library sees. **A search for a reader's name stays in the browser's history,** since Requests keeps its search in the address. Clear that history on a shared computer.

### Email
Each person's emails about a request are sent in the order of its history, even after an outage or a restart. One that's delayed holds back their later ones about that request, and nobody else's. An email can arrive twice, if the server never hears that the relay took it. The order is that in which the relay is given them.

### Titles and names
Titles and libraries' names are compared without regard to case, spacing or invisible marks. ' ‘ ’ count as one mark, " “ ” as another, and - ‐ ‑ – — as a third. A name is still shown as it was saved.

**Other punctuation and a leading "The" make a different title.** So "Bio Ethics" can be listed beside "Bio-Ethics", and "The Auk" beside "Auk", and each then has its own holders. Journals can't be merged.

### Years in a holdings note
Years go in brackets, as in "v.3 (1982)-v.9 (1988)" or "v.5- (1995-)", where "(1995/96-)" and "(1995-present)" will do too. Outside brackets, a number from 1800 to 2099 is refused if the note also has a volume below 1000, unless "v.", "vol." or the like comes straight before that number. So "v.1- lacks 1995" is refused, and "v.1-v.1850" holds volumes 1 to 1850. Pastes follow the same rule.

The rule can't catch every year, since some journals are numbered by the year. In a note with no volume below 1000, such as "1990-2001" or "1200- lacks 1995", each number is read as a volume. So is a year before 1800, and one that's written "v.1995".

## Putting it online
Stet's pages are experimental, and `stet doc KNOWN.pages` lists their known bugs.

For a hosting service, run `stet release --verify --target x86_64-linux-gnu` and then `stet deploy docker`, which adds a Dockerfile and out/backup. Ship everything in out/, and give it these settings. `stet doc DEPLOY BACKUPS` has the rest.
- HOST=0.0.0.0 serves other machines, and PORT is 8080 by default. HOSTS lists the names that people call it by, separated by commas, such as notes.example.com or a router's nas.lan or nas.fritz.box. The server refuses any other, apart from an address or a local name such as localhost.
- STET_BEHIND_PROXY=https says that a proxy in front of it handles TLS. With no proxy, as on a local network, set it to `none`. Passwords and cookies then travel unencrypted.
- DATA is the folder that it saves in, which has to be on a disk that lasts. After the first start, set DATA_THERE=1, so that it won't start empty if that disk is missing. Back it up with `out/backup --from FOLDER --to NEW_FOLDER`, and never with cp.
- ADMIN_EMAIL and ADMIN_PASSWORD add an admin. Use an address that's yours, since its mail can reset the password. If no admin can sign in, a new address adds another.
- TZ is the group's time zone, such as America/Chicago, which decides when a loan becomes overdue.
- SMTP is the mail relay's HOST:PORT, and SMTP_LOGIN is user:password@HOST if it needs a login. MAIL_FROM is the sender's address, and SITE_URL is where a mail's links lead.

## Upgrading
**Take a backup before you upgrade, since you may not be able to go back.** A release from before requests could wait won't start on the data once a request has waited or gone unfilled, or a copy has been marked missing. One from before emails were kept in order may not start on data that has queued an email.

What an earlier release saved carries on, even where today's would refuse it:
- **Requests that share a copy** stay as they are. The copy is busy until the last of them lets go, and its due date is the latest of theirs. An offer of it can't be accepted while it's on another loan.
- **Two journals or libraries whose names now count as the same** keep those names, and their other details can still be edited. A paste can't name such a journal until a coordinator renames one of the two.
- **A holdings note** keeps its reading until its library saves it again.
- **A loan that was lost** before copies could be marked missing marks none. Each earlier change to a due date counts toward its lender's 20.
- **An email that's still queued** is sent. But if it's from before emails were kept in order, it's dropped when that person has later news of the same request.

## Working on it
To check a change, run `stet prove --thorough` and `stet test --thorough --scripts`. The tests need Node 22.15 or later, Python 3 and Chromium.

- share/ has what both sides use: sets of volumes, the reader of holdings notes, how names are compared, and a request's stages and steps.
- src/ is the server. Start with state.stet, which has the data, and state_rules.stet, which has the rules that every change must pass. Then read routing.stet for the line, and access.stet for who may do what.
- site/src/ is the page, with a file for each screen.
- [AGENTS.md](AGENTS.md) says where to find the proofs, the emails and the tests' helpers.

The page uses Stet's look, icons, data table, dialogs, toasts, menus and combobox. It leaves out tabs, since each list has an address of its own, and shortcuts, since a step takes two clicks. It leaves out tooltips, since its few hints only repeat a label or a figure, and the browser's own `title` does for that. Libraries is a data table with one long page, since the table's scrolling list draws only the rows in view. The trays on the desk and in Follow up, and a journal's copies that are off the shelf, are short lists with no columns, so they aren't data tables. Stet has no chart, so the shelves and the balance bars are drawn in CSS.
