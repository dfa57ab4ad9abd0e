# Reviews

## 2027-01-08, a second look (995b876)
**Three bugs were found,** and each was seen in both the ordinary build and the release. None is in the routing.

### Bugs, worst first
1. **The "Desk" link does nothing, for anyone.**
   - Input: sign in, open any screen, such as Journals, and press "Desk" in the menu. In a scene, that's `tab = signed_in("admin").open_tab("/journals"); tab.click("Desk")`.
   - Right answer: the desk opens. It's where a librarian answers offers, and the link has the count of those that are waiting.
   - What happened: the screen stays as it was, with no message. The page panics with "this link has data that doesn't fit in its address, such as an empty part of its path". The "Borrowing Desk" name at the top does still lead there.
2. **Libraries shows only 25 libraries, and doesn't say that there are more.**
   - Input: add "Library 01" to "Library 30", and open Libraries as a librarian at Library 30.
   - Right answer: all 30 can be reached. NOTES.md says that a librarian sees every library and balance, and can edit their own and pause its lending. README.md's large group has 30.
   - What happened: the list ends at Library 25, with no pages, search or count. That librarian has no Edit button, so they can't pause or change their address, unless they think to sort the list another way. A 26th library seems not to have been saved, and adding it again says that it's "already in the group". Those that lend the most drop off first, as Library 01 did after one loan. With 60 libraries, eight weren't shown under any sort, even to an admin.
3. **After a short mail outage, the borrower's latest email can give the wrong due date, or promise a withdrawn loan.**
   - Input: the relay answers 421 for 20 seconds, during which Birch accepts Ash's request, due 2027-03-01. Just after the relay is back, Birch changes the date to 2027-01-20.
   - Right answer: Ash is left with January 20. No written rule gives the order of emails, but this one tells Ash something that's no longer true, and nothing in it shows that it's old.
   - What happened: Ash got "Birch changed the due date. It's due back on 2027-01-20." Eleven seconds later, with a later Date header, it got "Birch accepted. It's due back on 2027-03-01." When Birch withdrew instead, "Birch accepted" came after "Birch withdrew".

### What was tried
- **The page, in Chromium.** Each kind of link and button on every screen, as a librarian, a coordinator and an admin. Also a phone's width, another time zone, lists of more than a page, odd volume numbers in two locales, reloading a half-filled form, and Back after signing out.
- **Accounts.** Odd addresses, inviting twice, links that were withdrawn or out of date, two admins demoting each other at once, and restarts with other ADMIN_EMAILs.
- **Running it.** Good and bad mail and TZ settings, and a second server on the same data. It refuses to start on a log that's cut short, changed or empty. Ties among 60 libraries kept their order through six kills.
- **Size.** With 40,000 journals and 60,000 requests, each list's query took under 0.3 s.
- **Pastes** with quotes, ditto marks, line breaks in a cell and near-identical titles.
- **Not tried:** `stet deploy docker` and out/backup, which need tools that weren't installed.

### For the owner to decide
1. **A curly apostrophe splits a journal in two, and nothing can merge them.** Birch pastes "Women’s Studies" with 1-10, and Cedar pastes "Women's Studies" with 11-20. Cedar's preview marks it as new, and both are then listed. Ash picks the second, and is told "No other library can lend volume 5". A coordinator can rename a journal, but can't merge or remove one. Should the two apostrophes count as the same?

## 2027-01-08, after "Skip all" (4b163b3)
**No bug was found.**

### What was tried
- **Routing.** Six random runs of 2,500 actions each against the built server, compared with a new model written from NOTES.md. They had five libraries, wrong parties, repeated steps, pauses, losses, pastes, "Skip all" and `kill -9`. Lines, stages, balances and who could see what all agreed. Emails other than offers were counted too: no library got too few, and there were three extra in 32 kills, which the mail queue allows.
- **At once.** Sixty races of two "Skip all"s, an acceptance and a cancellation. Exactly one was saved each time. Of two identical requests, one was saved.
- **Upgrading.** Data saved by the release before copies, with offers and loans that share a copy, followed by "Skip all", a loss and a check-in.
- **Text and mail.** About 90 odd notes and pastes, titles with line breaks and control characters, dates in the year 9999, and a relay that refuses one person's mail.
- **The page.** Double clicks, lost replies, going offline, old dialogs, two people editing, a librarian who's moved or disabled, and bad addresses. In Chromium, Follow up with 3,000 offers loaded in 2 s, and "Skip all" took 1.4 s.
- **Strangers,** librarians on coordinators' routes, and coordinators who try to give roles.

### For the owner to decide
Each of these was seen. None breaks a rule, but each could hurt someone. The worst comes first.

1. **A volume that's lost on its way back is never flagged.** Cedar lends volume 20, due March 10, and Ash marks it sent back. Cedar never checks it in, and Birch asks for it. After 90 days, Follow up says "Nothing is overdue" and "Nothing is late to arrive", and lists only Birch's request, with "a copy is due Mar 10". If nobody is waiting, nothing is listed. Should it be flagged after 14 days, as it is on the way out?
2. **Skipping a lender that has already sent the volume loses track of it.** Elm, the only holder, accepts Ash's request, Birch waits for the same copy, and a coordinator skips Elm. Ash's request is unfilled, so it can't mark the parcel received, and the copy is offered to Birch at once. The dialog warns of this, but nothing undoes it.
3. **Pausing a library before "Skip all", as README.md suggests, can close requests that were only waiting.** Cedar alone holds a volume, Ash has the offer, and Birch waits. After the pause and "Skip all", Birch's request is unfilled too. The dialog counts only the offers.
4. **A note can still be read in a way that its writer didn't mean.** "1-20 lacks 7; 15-20" holds 1–6 and 8–14, and "1- except 5, 15" leaves out 15. "1200- lacks 1995" takes the year for a volume. "1-10, 15 -, lacks 5" and "1-10, 15— lacks 5" hold 15 onward, though "1-10, 15 - lacks 5" is refused as doubtful. The preview shows each reading before it's saved.
5. **A reader's name can get further than its library.** A coordinator who placed themselves at Ash could read it at once, and no screen records that. An erased name was still in the data folder. NOTES.md names both. It doesn't say that searching Requests for a reader puts the name in the address, as in `/requests?search=Zed`, where a shared computer's history can keep it. It isn't in the server's log.
6. **The desk leaves the year out of a due date.** On March 1, 2027, a loan due on February 20, 2028 shows as "due Feb 20". So a mistyped year is easy to miss, and any year up to 9999 is accepted. The request's screen and the slip have the year.
7. **"Skip all" has a limit of size, though far beyond any likely pile.** With 11 people at each library and a 500-character note, 3,000 offers were skipped. 9,999 were refused, with the store's own words: "a change can write at most 67108864 bytes". Nothing was saved.
