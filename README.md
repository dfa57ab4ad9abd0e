# Borrowing Desk

A web app for a regional group of libraries that lend each other journal volumes. Librarians describe their holdings in short notes, such as "volumes 1-12 and 15". A request is offered to one library at a time, among those that hold the volume, starting with the one that has borrowed the most compared with what it has lent. The two libraries then record its receipt and return, and a coordinator skips any library that doesn't answer.

It also takes holdings pasted from a spreadsheet, emails a library when its turn comes, prints loan slips and flags overdue loans. [NOTES.md](NOTES.md) has the rules, and the questions that the brief leaves open.

## Starting it

    ADMIN_EMAIL=you@example.com ADMIN_PASSWORD=a-long-password stet run --watch

Open http://127.0.0.1:8081 and sign in. Then load the sample data, or add your libraries and invite their librarians. With no mail settings, each email is printed instead. To see a request from the other side, change your own library under People.

The server also starts with no settings, but accounts are by invitation, so nobody can sign in until there's an admin. Admins give roles, and can demote or disable each other.

To check a change, run `stet prove --thorough` and `stet test --thorough --scripts`. The tests need Node 22.15 or later, Python 3 and Chromium.

## What's proved
These hold for every change that the server can save, given that Stet's store works as it says. Loading the sample into an empty desk is excused from those marked †.
- A request is never on offer to a library whose saved volumes leave out the wanted one, even after they change. Reading a note into those volumes is only tested.
- A new request's line has each other lending library that holds the volume, once, with the highest balance first, and the first in line gets the offer.† Counting the loans behind a balance, and breaking ties, are only tested.
- A request's line never changes, and its turn never goes back. Only someone at the library whose turn it is can accept.† A saved request has room for just one lender.
- A turn is only ended by its library, or by a coordinator while there's no answer. Receipt, return and check-in are each recorded by the right library, in that order.†
- A request is never deleted, its history is only added to, and once it's closed it never changes.
- Only a library's own people can change its holdings or borrow in its name.† Only a coordinator can add a library, or say where someone works.

These are proved of one function each, and its use is tested.
- When a request is passed on, it goes to the very next library in line that still holds the volume and is lending.
- A reader's saved name is only given to someone who works at the library that entered it, and no other function can open it. A coordinator can place anyone at any library, including themselves, so coordinators have to be trusted.

## What's only tested
Everything else. That includes who can see which request, that a step from an out-of-date screen is refused (so a coordinator skips only the library that they saw), dates, email, erasing readers' names, and all that the page shows. The tests also cover people acting at once, lost replies, crashes, and a group of 30 libraries with 3,000 requests.

## Finding your way
- share/ has what both sides use: sets of volumes, the reader of holdings notes, and a request's stages and steps.
- src/ is the server. Start with state.stet (the data and its rules), routing.stet (the line) and access.stet (who may do what).
- site/src/ is the page, with a file for each screen.

The page uses Stet's look, icons, data table, dialogs, toasts, menus and combobox. It leaves out tabs, since each list has an address of its own, and shortcuts, since a step takes two clicks. It leaves out tooltips, since its few hints only repeat a label or a figure, and the browser's own `title` does for that. The desk's trays are short lists with no columns, so they aren't data tables. Stet has no chart, so the shelves and the balance bars are drawn in CSS.

## Putting it online
Stet's pages are experimental, and `stet doc KNOWN.pages` lists their known bugs.

For a hosting service, run `stet release --verify --target x86_64-linux-gnu` and then `stet deploy docker`, which adds a Dockerfile and out/backup. Ship everything in out/, and give it these settings. `stet doc DEPLOY BACKUPS` has the rest.
- HOST=0.0.0.0 serves other machines, and PORT is 8080 by default. HOSTS lists the names that people call it by, separated by commas, such as notes.example.com or a router's nas.lan or nas.fritz.box. The server refuses any other, apart from an address or a local name such as localhost.
- STET_BEHIND_PROXY=https says that a proxy in front of it handles TLS. With no proxy, as on a local network, set it to `none`. Passwords and cookies then travel unencrypted.
- DATA is the folder that it saves in, which has to be on a disk that lasts. After the first start, set DATA_THERE=1, so that it won't start empty if that disk is missing. Back it up with `out/backup --from FOLDER --to NEW_FOLDER`, and never with cp.
- ADMIN_EMAIL and ADMIN_PASSWORD add an admin. Use an address that's yours, since its mail can reset the password. If no admin can sign in, a new address adds another.
- TZ is the group's time zone, such as America/Chicago, which decides when a loan becomes overdue.
- SMTP is the mail relay's HOST:PORT, and SMTP_LOGIN is user:password@HOST if it needs a login. MAIL_FROM is the sender's address, and SITE_URL is where a mail's links lead.
