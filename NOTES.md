# Notes

## Open questions
None.

## Rules that always hold
Routing
1. A request is never on offer to a library that doesn't hold the volume, even if that changes after the offer. A library holds what its note read as when it was saved, apart from any copy that's marked missing.
2. A request's line has every other library that holds the volume and is lending, highest balance first, even if its copy is busy. The line is fixed when the request is made.
3. Only one lender has a request at a time, and each library gets at most one turn at it. A request never jumps over a library in its line that could lend it now, or closes as unfilled while one keeps its place.
4. A library whose turn has passed, or hasn't come, can't accept or decline.
5. Each step is taken by the right party, and in order. The lender accepts, the borrower records that the volume arrived and that it was sent back, and the lender checks it in.
6. Only a coordinator can skip a library, and only the one that they were looking at, until the volume is marked received. A skip from an old screen saves nothing, and a skipped library can do nothing more to the request.
7. A request is never deleted, what it asks for never changes, and each change adds to its history and rewrites none of it. A closed request stays closed. Each step in a history names the person who took it. What the desk does by itself names nobody, and nor do the sample's steps.

Copies

8. One copy is never on offer or on loan for two requests at once. Requests that an earlier release let share a copy carry on, but an offer can't be accepted while its copy is on another loan.
9. A request only waits while every library left in its line holds the volume and has a busy copy. No request gets a copy ahead of an older one that's waiting for it.
10. Closing a loan as lost marks its copy missing, and nothing else does. Only that library's own people can clear the mark.

Who may see and do what

| Who | Sees | Does |
|-|-|-|
| A visitor, or a librarian with no library | Nothing of the group's | Signs in, and changes their password |
| A librarian | Every library, balance, journal and holdings note. Which copies are busy or missing, when they're due, and how many requests wait. The requests that their library has made or been offered | For their own library: keeps its holdings and details, puts a missing copy back on the shelf, pauses its lending, borrows and lends. Adds journals |
| A coordinator | The same, and every request and account | Skips libraries, closes lost loans, adds and edits libraries, corrects journals, invites librarians, says where each person works, and loads sample data into an empty desk. They're also a librarian wherever they work |
| An admin | What a coordinator does | The same, and gives roles |

11. Only a library's own people can change its holdings, or borrow in its name. Sample data is the one exception.
12. Only a coordinator can add a library, or say where someone works.
13. Only people who work at the borrowing library can see which reader a request is for.
14. A library can't open another's request until it's offered it. What it's shown about a copy never says who has it or who is waiting.

Skipping all of a library's offers

15. Each request that "Skip all" skips ends up just as if it had been skipped by itself, lowest number first, with its own entry in its history and the usual emails.
16. Either all of those skips are saved, or none is.

Screens, names and email

17. Every link in the menu opens its screen, and every row of a list can be reached.
18. No new journal or library has a name that differs from another's only in case, spacing, invisible marks, or the shape of an apostrophe, a quote or a dash. README.md lists those marks.
19. One person's emails about one request never go out of order: nobody is sent one after one about a later entry in its history.

## Other rules
- A library's balance is what it has borrowed minus what it has lent. Of two with the same balance, the one that has lent less goes first, and then the one that was added to the group first.
- Libraries shows every library in one list, with no pages, in the order that they would stand in a line.
- A loan counts from the moment it's accepted, and for good, even if the volume is lost. It stops counting only if the lender withdraws or is skipped before the volume arrives.
- The coordinator decides when to skip, and nobody is skipped automatically. An offer is flagged after three days. A loan is flagged in Follow up if it hasn't been received 14 days after its acceptance, even if its due date has changed since. If it's overdue too, it's in both lists.
- A loan is listed in Follow up under "Not checked in after 14 days" from 14 days after it was marked sent back, whatever its due date, until it's checked in or closed as lost. The longest wait goes first. Such a loan isn't overdue, nothing closes it by itself, and nobody is emailed.
- Follow up begins with each library that has two or more unanswered offers, flagged or not, and a "Skip all" button for it. The most offers go first, and ties go by name, whatever its case. "Skip all" leaves alone the loans that the library has accepted, and doesn't pause its lending.
- "Skip all" is for the offers that its dialog counted. If the library has gained or lost an offer since the dialog opened, that's an old screen, and nothing is saved. A copy that the skips free goes to any request that's waiting for it, as usual, and that new offer isn't skipped.
- Coordinators are trusted. One can place themselves at any library, and then sees and does what its librarians do, including its readers' names. No screen shows that they did, so each label for a reader's name says that they can.
- "20-" is taken at its word, and holds every later volume. The library can decline one that hasn't been published.
- A saved note keeps its reading until its library saves it again, even if it would now be refused.
- A holdings note that can't be read with certainty is refused, and never guessed at. Volumes run from 1 to 9999. Everything after "except" or "lacks" is missing, and has to be among the volumes before it. Years in brackets are ignored, and have to be beside a volume's number. An open run of years, "(1995-)", "(1995- )", "(1995/96-)" or "(1995-present)", can only come straight after an open run of volumes, as in "v.5- (1995-)". Issue numbers are refused, and so is a count such as "lacks 3 vols". "12 present", "1,200", "1-10, 15 - lacks 5" and "1-10, 7 missing, 9" are refused, since each can be read in two ways.
- Pasted holdings are matched to journals by title, and a title that isn't listed adds a journal. A paste has up to 500 rows, and is saved whole or not at all.
- A holdings note, a paste or a request is only saved for the library that its form was opened for. If its librarian is moved meanwhile, the form starts over.
- Two libraries can't share a name, and two journals can't share a title or an ISSN. A paste and the request form match titles as rule 18 compares them. If an earlier release saved two journals that look alike, a paste can't name them until a coordinator renames one. Such a journal or library keeps its name, and its other details can still be edited.
- A request is refused if no other lending library holds the volume, or if the borrower has already asked for that volume and not yet sent it back. A library may ask for a volume that it holds itself.
- A copy is busy from the moment it's offered until that turn ends, the request is canceled, or the loan is checked in or lost. One that several saved requests share is busy until the last lets go, and its due date is the latest of theirs.
- Whenever a request needs a lender, it goes down its line from the top, leaving out libraries that have had their turn or been passed over. One that no longer holds the volume is passed over for good. Otherwise one whose copy is busy keeps its place, one that has paused lending is passed over for good, and any other gets the offer. Pausing leaves a library the offers that it already has.
- If nobody gets the offer, the request is "Waiting for a copy" if any library kept its place, and otherwise unfilled. When a copy comes free, is lost or leaves its library's holdings, the requests that wait for it look again, lowest number first.
- A waiting request is open, has no lender and counts in no balance. Nobody can accept, decline or skip it. Its history says when it began to wait. It has its own list on the borrower's desk and in Follow up.
- A missing copy counts as not held until someone at its library presses "Back on the shelf" on the journal's screen. Saving, pasting or emptying a note doesn't clear the mark. Losses that an earlier release saved mark nothing.
- A journal's screen lists each library's busy and missing volumes, with any due date, even those that its note no longer has.
- Until someone accepts, a request's line marks the libraries that are keeping their place. Those are all that are left if it's waiting, and otherwise those left above the one that has the offer, even if their copies have since come free.
- The request form says if a request would wait, and how many wait for that volume. It and a waiting request show the earliest due date among the copies awaited, even one that has passed. The dialog for changing a due date says how many requests wait for that copy.
- A library that gains the volume later doesn't join a line. An unfilled request can be made again, and gets a new line. Until then, it stays on the borrower's desk for two weeks.
- The borrower can cancel until someone accepts. The lender can withdraw until the volume arrives, and the request then loses its due date and goes to the next in line. Skipping a lender that has accepted does the same, after a warning to check that the volume hasn't been sent.
- The lender sets the due date, and can change it 20 times, until the volume is sent back. A change to the date that it already has is refused, and doesn't count. Changes that an earlier release saved all count, and the next lender of the same request starts afresh. A loan is overdue from the day after. A date that has passed is refused, and "today" is in the server's time zone.
- A request stays open after its needed-by date.
- A library that has had its turn can still read the request and all of its history. One that was passed over can't. Requests are numbered in order, so anyone who makes one can tell how many came before.
- A reader's name is erased when the request is completed or canceled. The borrower can erase it at any time. The store's log and older backups may still have it.
- A library's people are emailed when it's offered a request or skipped. The borrower's hear of an acceptance, a withdrawal, the skip of a lender that had accepted, a new due date, the end of the line, or a wait that follows an offer. The lender's hear of a cancellation, a return or a loss, and how to put the lost copy back. Nobody is told when a waiting request is canceled. Each person can turn that off. No email names a reader.
- An email that's delayed is tried again as soon as there's later news of that request for the same person. It's given up, and the next is tried, if the relay refuses it for good, or if a try fails once its news is three days old. One that an earlier release left in the queue is dropped if there's such later news.
