# Reviews

## 2027-01-08, after "Skip all" (4b163b3)
**No bug was found.**

### What was tried
- **Routing.** Six random runs of 2,500 actions each against the built server, compared with a new model written from NOTES.md. They had five libraries, wrong parties, repeated steps, pauses, losses, pastes, "Skip all" and `kill -9`. Lines, stages, balances and who could see what all agreed. Emails other than offers were counted too: no library got too few, and there were three extra in 32 kills, which the mail queue allows.
- **At once.** Sixty races of two "Skip all"s, an acceptance and a cancellation. Exactly one was saved each time. Of two identical requests, one was saved.
- **Upgrading.** Data saved by the release before copies, with offers and loans that share a copy, followed by "Skip all", a loss and a check-in.
- **Text and mail.** About 90 odd notes and pastes, titles with line breaks and control characters, dates in the year 9999, and a relay that refuses one person's mail.
- **The page.** Double clicks, lost replies, going offline, old dialogs, two people editing, a librarian who's moved or disabled, and bad addresses. In Chromium, Follow up with 3,000 offers loaded in 2 s, and "Skip all" took 1.4 s.
- **Strangers,** librarians on coordinators' routes, and coordinators who try to give roles.

### For the owner to decide
Each of these was seen. None breaks a rule, but each could hurt someone. The worst comes first.

1. **A volume that's lost on its way back is never flagged.** Cedar lends volume 20, due March 10, and Ash marks it sent back. Cedar never checks it in, and Birch asks for it. After 90 days, Follow up says "Nothing is overdue" and "Nothing is late to arrive", and lists only Birch's request, with "a copy is due Mar 10". If nobody is waiting, nothing is listed. Should it be flagged after 14 days, as it is on the way out?
2. **Skipping a lender that has already sent the volume loses track of it.** Elm, the only holder, accepts Ash's request, Birch waits for the same copy, and a coordinator skips Elm. Ash's request is unfilled, so it can't mark the parcel received, and the copy is offered to Birch at once. The dialog warns of this, but nothing undoes it.
3. **Pausing a library before "Skip all", as README.md suggests, can close requests that were only waiting.** Cedar alone holds a volume, Ash has the offer, and Birch waits. After the pause and "Skip all", Birch's request is unfilled too. The dialog counts only the offers.
4. **A note can still be read in a way that its writer didn't mean.** "1-20 lacks 7; 15-20" holds 1–6 and 8–14, and "1- except 5, 15" leaves out 15. "1200- lacks 1995" takes the year for a volume. "1-10, 15 -, lacks 5" and "1-10, 15— lacks 5" hold 15 onward, though "1-10, 15 - lacks 5" is refused as doubtful. The preview shows each reading before it's saved.
5. **A reader's name can get further than its library.** A coordinator who placed themselves at Ash could read it at once, and no screen records that. An erased name was still in the data folder. NOTES.md names both. It doesn't say that searching Requests for a reader puts the name in the address, as in `/requests?search=Zed`, where a shared computer's history can keep it. It isn't in the server's log.
6. **The desk leaves the year out of a due date.** On March 1, 2027, a loan due on February 20, 2028 shows as "due Feb 20". So a mistyped year is easy to miss, and any year up to 9999 is accepted. The request's screen and the slip have the year.
7. **"Skip all" has a limit of size, though far beyond any likely pile.** With 11 people at each library and a 500-character note, 3,000 offers were skipped. 9,999 were refused, with the store's own words: "a change can write at most 67108864 bytes". Nothing was saved.
