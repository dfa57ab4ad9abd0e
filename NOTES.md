# Notes

## Open questions
None.

## Rules that always hold
Routing
1. A request is never on offer to a library that doesn't hold the volume, even if that changes after the offer. A library holds what its note read as when it was saved, apart from any copy that's marked missing.
2. A request's line has every other library that holds the volume and is lending, highest balance first, even if its copy is busy. The line is fixed when the request is made.
3. Only one lender has a request at a time, and each library gets at most one turn at it. A library whose turn has passed, or hasn't come, can do nothing to the request.
4. A request never jumps over a library in its line that could lend it now, or closes as unfilled while one keeps its place.
5. Each step is taken by the right party, and in order. The lender accepts, the borrower records that the volume arrived and that it was sent back, and the lender checks it in.
6. Only a coordinator can skip a library, and only the one that they were looking at, until the volume is marked received. "Skip all" ends just as those skips would one by one, lowest number first, or else saves none of them.
7. A request is never deleted, what it asks for never changes, and each change adds to its history and rewrites none of it. A closed request stays closed. Each step in a history names the person who took it. What the desk does by itself names nobody, and nor do the sample's steps.

Copies

8. One copy is never on offer or on loan for two requests at once, unless an earlier release saved them so. Even then, an offer can't be accepted while its copy is on another loan.
9. A request only waits while every library left in its line holds the volume and has a busy copy. No request gets a copy ahead of an older one that's waiting for it.
10. Closing a loan as lost marks its copy missing, and nothing else does. Only that library's own people can clear the mark, and no change to a note clears it.

Who may see and do what

| Who | Sees | Does |
|-|-|-|
| A visitor, or a librarian with no library | Nothing of the group's | Signs in, and changes their password |
| A librarian | Every library, balance, journal and holdings note. Which copies are busy or missing, when they're due, and how many requests wait. The requests that their library has made or been offered, with all of their history, even after its turn | For their own library: keeps its holdings and details, puts a missing copy back on the shelf, pauses its lending, borrows and lends. Adds journals |
| A coordinator | The same, and every request and account | Skips libraries, closes lost loans, adds and edits libraries, corrects journals, invites librarians, says where each person works, and loads sample data into an empty desk. They're also a librarian wherever they work |
| An admin | What a coordinator does | The same, and gives roles |

11. Nobody can do more than the table says. So even a coordinator can't change a library's holdings, or borrow in its name, without working there. Sample data is the one exception.
12. Only people who work at the borrowing library can see which reader a request is for. No email names a reader.
13. A library can't open another's request until it's offered it, so one that's passed over never can. What it's shown about a copy never says who has it or who is waiting.

Screens, names and email

14. Every link in the menu opens its screen, and every row of a list can be reached.
15. No library is given a name that counts as the same as another's, and no journal is given another's title or ISSN.
16. One person's emails about one request never go out of order.

## Other rules
Balances
- A library's balance is what it has borrowed minus what it has lent. A loan that's lost still counts.
- Libraries lists the libraries in the order that they would stand in a line.

Holdings
- A holdings note that can't be read with certainty is refused, and never guessed at. So "12 present", "1,200", "1-10, 15 - lacks 5" and "1-10, 7 missing, 9" are refused, and so are issue numbers and a count such as "lacks 3 vols".
- Volumes run from 1 to 9999. "20-" holds every later volume, published or not. Everything after "except" or "lacks" is left out, and has to be among the volumes before it.
- Years in brackets have to be beside a volume's number. An open run of years, such as "(1995-)" or "(1995- )", can only come straight after an open run of volumes.
- Pasted rows are matched to journals by title, and a title that isn't listed adds a journal. A paste has up to 500 rows, and is saved whole or not at all.
- If a librarian is moved while filling in a holdings note, a paste or a request, the form starts over.

Asking and waiting
- A request is refused if no other lending library holds the volume, or if the borrower has already asked for that volume and not yet sent it back. A library may ask for a volume that it holds itself.
- The request form says if a request would wait, and how many wait for that volume. It and a waiting request show the earliest due date among the copies awaited, even one that has passed.
- Whenever a request needs a lender, it goes down its line from the top. A library that's passed over is out for good. Pausing leaves a library the offers that it already has.
- A waiting request is open, and has no lender. All that anyone can do to it is for its borrower to cancel it. Its history says when it began to wait, and it has its own list on the borrower's desk.
- Until someone accepts, a request's line marks the libraries that are keeping their place. Those are all that are left if it's waiting, and otherwise those left above the one that has the offer, even if their copies have since come free.
- A request stays open after its needed-by date. Requests are numbered in order, so anyone who makes one can tell how many came before.
- An unfilled request can be made again, and gets a new line. Until then, it stays on the borrower's desk for two weeks.

Loans
- The borrower can cancel until someone accepts, and the lender can withdraw until the volume arrives. A coordinator who skips a lender that has accepted is first warned to check that the volume hasn't been sent.
- The lender sets the due date, and can change it until the volume is sent back. A date that has passed is refused, and so is the one that it already has. The dialog says how many requests wait for that copy.
- A loan is overdue from the day after it's due, until it's sent back. "Today" is in the server's time zone.
- A journal's screen lists each library's busy and missing volumes, with any due date, even those that its note no longer has. A copy is busy until its loan is checked in or lost.

Follow up
- Libraries with offers piling up are listed with the most offers first, flagged or not. Ties go by name, whatever its case.
- Every unanswered offer and waiting request is listed, and an offer is flagged after three days. The desk never skips a library or closes a loan by itself.
- A loan is listed if it's overdue, if it hasn't been received 14 days after its acceptance, or if it hasn't been checked in 14 days after it was sent back. Those 14 days don't depend on its due date, so it can be in two lists. Each list of requests has the longest wait first.

Readers
- A reader's name is erased when the request is completed or canceled, and the borrower can erase it at any time. The store's log and older backups may still have it.
- No screen shows that a coordinator has placed themselves at a library, so each label for a reader's name says that they can.

Email
- A library's people are emailed when it's offered a request or skipped. The borrower's hear of an acceptance, a withdrawal, the skip of a lender that had accepted, a new due date, the end of the line, or a wait that follows an offer. The lender's hear of a cancellation, a return or a loss, and how to put the lost copy back. Nobody is emailed about anything else, and each person can turn their emails off.
- An email that's delayed is tried again as soon as there's later news of that request for the same person. It's given up, and the next is tried, if the relay refuses it for good, or if a try fails once its news is three days old.
