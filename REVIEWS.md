# Reviews

## 2027-01-08, at aafa0e5

Four small bugs were found. None loses data, shows anything to the wrong person, or takes a home past its limit.

Unless it says otherwise, each case is in the ticket's building: 1A to 3C, with a limit of 3, on Monday, March 1, 2027. Ann lives in 2A, and has booked drilling on March 8, sanding on March 9 and sawing on March 10. Bugs 1 to 3 were also seen in Chromium against the built server, on other dates.

### Bugs, worst first

**1. "Earliest days that fit" gives later days if it's pressed just after a tick, on a slow connection.**
- Input: Ann picks March 8, presses Move, and enters March 9 under "Not before". She ticks "Sanding on Tue, Mar 9", and presses "Earliest days that fit" before the server has answered that tick. A delay of one second is enough. In a scene, put `tab.set_network(:late_reply(3s), only: "for_home")` before the tick.
- Right answer: March 9 and 11. NOTES.md says that it takes each day that fits, in order, and that while work is being moved the planner is as if the picked days were gone.
- What it did: it chose March 11 and 15, so the second job slips into the next week. Both jobs were shown as ticked when she pressed. The choice stays once the answer has come, with no warning, and "Move 2 days" is enabled. A second press gives March 9 and 11.

**2. The search on the Bookings screen finds nothing for words that its rows show.**
- Input: 3C also has "Other work" on March 18. A manager searches for "Mon, Mar 8", "Other work" or "Morning", which is when Ann drills.
- Right answer: the row that shows just those words. A manager who checks a day by typing it as the app writes it would conclude that nobody has booked it.
- What it did: no rows for any of them, nor for "Mon" or "Thu". "Mar 8", "2027-03-08", "Drilling" and words from a note do find their rows.

**3. On a phone, a link in a manager's reason pushes the "Cancel all" question off the screen.**
- Input: a manager cancels March 9 with the reason `See https://example.com/documents/house_rules_and_renovation_permits_2027.pdf`. Ann opens her calendar on a phone that's 360 pixels wide, and presses Cancel all.
- Right answer: nothing is off the side of the screen. The ticket asks for that of "Cancel all", and keeps the notice in its case 5. A note with a long word does wrap.
- What it did: in Chromium's phone mode, the page became 528 pixels wide. The question ran from 100 to 428, which cut off its text and a third of "Cancel the work". "Book days" was off the side too. She can't dismiss the notice.
- Other allowed text also doesn't fit at that width. The building's name "Wohnungseigentümergemeinschaft Nordplatz" puts "Sign out" off the side. With homes called "Penthouse" and "Hinterhaus12", the planner's "Full for…" is cut off by the next day's box.

**4. A home is told when a manager who lives in it cancels its work from the Bookings screen.**
- Input: a manager is listed as living in 2A. On the Bookings screen, they cancel 2A's March 8.
- Right answer: no notice or mail. NOTES.md says "A home isn't told when one of its own residents cancels or moves work", and asks for a reason only for another home's work. Move, in the same row, asks them for no reason and tells nobody.
- What it did: it required a reason, mailed both residents, including that manager, and showed "A manager canceled your work on Mon, Mar 8." The form does say that the home will be told, so if that's wanted, it's NOTES.md that's wrong.

### For the owner to decide
README.md or NOTES.md allows each of these. Each was tried, and could hurt someone.
- **"Cancel all" leaves today's work,** though the ticket says every job in the list. If the builders finish early, the neighbors still read "Noisy" for today until a manager stops it. This is the open question in NOTES.md.
- **A manager can cancel all of a home's work without a word.** One listed themselves in 2A, canceled all, and left again. Ann's three days were gone, with no notice or mail, so her builders would still come.
- **A manager can change a home's work without a word.** One changed Ann's morning of drilling to an afternoon of sanding, with no reason, notice or mail.
- **Removing a wall forgets noise that was heard.** 2B heard 2A on March 1 to 3. On March 4 that wall was removed, and 2C could then book March 4 to 6. With the wall put back, 2B had 6 of 3.
- **A limit of 3 allows six noisy days in a row.** 2A booked Friday, March 12 to Wednesday, March 17.
- **A wrong time zone can't be undone that day.** At 11:00 UTC a manager chose Pacific/Kiritimati, and went straight back to UTC. March 1 had then "already passed", and "Cancel all" left Ann's work on March 2.
- **A tenant who is listed early reads the last tenant's reasons,** such as "Rent is late", if they're written after that.
- **The Bookings screen has a ceiling.** With 121,680 bookings it opened if each note was 200 letters, and said "Something went wrong." if each was 200 emoji. No real building is likely to get there.

### What else was tried, with no bug found
- **The built server:** 100 races of four homes for a neighbor's three days, and 100 of "Cancel all" against a partner's booking. A visitor, another home's resident and a manager who lives elsewhere. The same answer sent again after a rebooking and a kill. Yesterday, day 180 and day 181, and notes of 200 and 201 emoji or with control characters.
- **The largest input, in Chromium:** moving 180 days, whose address is 9 KB, and then canceling all. With 1,560 homes and 15,600 bookings, the Building, Bookings and People screens each opened in about a second or less.
- **"Cancel all", in scenes:** a double press, midnight, a restart or a change of home while the question is open, a slow question that meets another, leaving the screen after agreeing, and an outage.
- **Other screens, in scenes:** editing or canceling a day while a partner moves another job onto it, a stale form for the house rules, a reason left over from another form, odd addresses, and a manager who tries to replace or withdraw an admin's invitation.
- **One oddity:** a reload while either question about canceling is open says "Your last change may not have been saved", though nothing was agreed to.

Data from earlier releases and a real mail relay weren't tried.

## 2027-01-08, second review, at ab8b574

This one looked where the first didn't: mail, older data, accounts, the managers' forms, tablets, and what happens while a save is on its way. It found three small bugs. None loses a saved booking, shows anything to the wrong person, or takes a home past its limit. No code has changed since the first review, so its four are still open.

The cases are in the same building, on Monday, March 1, 2027, with Ann in 2A.

### Bugs, worst first

**1. The mail about a manager's cancellation or move is never sent if it's held up for three days, or meets a full mailbox.**
- Input: Ann has March 22 and 23. The mail relay is down. A manager cancels March 22, and moves March 23 to March 25. The relay comes back 74 hours later, as after a long weekend. In a scene, that's `set_peer("smtp", :down)`, `wait(74h)` and `set_peer("smtp", :ok)`.
- Right answer: Ann gets both mails. NOTES.md says that residents are mailed, and that a mail that was held up is still sent, even after its day has passed. It gives no time limit, and here the work is still 18 days off.
- What it did: she got neither, even after a restart and another day. With an outage of 70 hours she got both. The notices are on her calendar, but nothing tells her to look, so her builders would still come. The manager had read "Everyone who lives in 2A will be told", and only the server's log says otherwise.
- The built server also gave up for good after one answer of `552 5.2.2 mailbox full`, though the mailbox had room three seconds later.

**2. Days that are chosen while a booking or a move is being saved are shown as part of it, and then thrown away.**
- Input: on a slow connection, Ann chooses March 15, presses "Book 1 day", and then chooses March 16 before the answer comes. In a scene, put `tab.set_network(:late_request(6s), only: "bookings/book")` before the press. It was also seen in Chromium against the built server, with a delay of three seconds, on other dates.
- Right answer: either the calendar takes no presses until the save is over, as the form doesn't, or March 16 is still chosen afterwards. NOTES.md says that days that are chosen and not yet booked outlast a reload, Back and Forward.
- What it did: the form that was being sent listed both days, and read "Book 2 days". Only March 15 was booked, and Back led to an empty planner. The only sign was a brief "You've booked 1 day." Likewise, a day that she dropped during the wait left the form, and was booked.
- A move gives no sign at all. She pressed "Move 1 day" for March 8 to March 15, and then changed the new day. The form read "Mon, Mar 8 → Tue, Mar 16", and then "The work has been moved." The job was on March 15.

**3. On a tablet, the header doesn't fit for a manager who lives in the building.**
- Input: a manager called Ann Lee is listed in 2A, and the building has its default name. She opens a screen in Chromium at 820 pixels wide, as on an upright iPad.
- Right answer: the header fits, as it does at 768 pixels, and as it does at 820 for a resident or for a manager with no home.
- What it did: the page became 865 pixels wide, and most of "Sign out" was off the side. The building's name broke into four lines, and lost its first above the top of the screen. Her initials overlapped "Rules". It overflowed at each width that was tried from 769 to 860.
- With the names "Alder Court Residents Association" and "Annabel Lee-Richardson", and one newcomer waiting, the page was 1,012 pixels wide. Her initials covered half of "Rules" even in a window of 1,200.

### For the owner to decide
Nothing in README.md or NOTES.md rules these out. Each was tried, and could hurt someone.
- **A wall that's typed and not picked isn't saved, with no warning.** A manager typed "2C" under "Shares a wall or a floor with" for 2A, and pressed Save without picking it from the list. The form closed as usual, and the two homes didn't adjoin, so neither is protected from the other.
- **A home can undo a manager's cancellation at once.** A manager stopped today's work with "No permit". Ann booked today again a minute later, and no manager was told. Booking a later day again also took its notice away.
- **A reason can go before anyone has read it.** A manager stopped Ann's work at 18:00, and her mail said "Your calendar says why". At 07:00 the next morning it had no notice. The notice of a move from March 2 to March 15 was gone on March 3.
- **One home can take all of a neighbor's room for half a year.** 2A booked every Friday, Saturday and Sunday, which is 77 days, in one call. 2C was then refused each Monday or Tuesday that was tried, and would have to share 2A's days.
- **A new quiet day doesn't show the managers what's booked on it.** After Monday was made quiet, the Bookings screen listed Ann's Monday with no mark or warning, though a lower limit gets one.
- **A manager can book for a home without a word.** One booked today for 2A, with no notice or mail. That day stays counted against 2A's neighbors, even if it was the wrong home.
- **A new tenant reads the last tenant's notes,** such as "Key is under the mat".
- **A newcomer isn't told that their request was turned down.** One asked for "Apt 3B", which is no home's name, so the manager's form opened on "None". Save ended the request with no mail, and the newcomer just had the empty form again.

### What else was tried, with no bug found
- **Older data:** built servers from 64148d5, 46c6e9a, 1cc1368 and 919aa60 each saved people, bookings, notices and a repeated quiet day, and were killed with pages open. This release opened each one's data, and moved and canceled the old work. Each earlier release then refused that data, and left it usable. Mail that 64148d5 and 1cc1368 had queued was sent.
- **Mail, from the built server to a small SMTP relay on the same machine:** a deferral, a sending limit and a refusal to relay were each tried again after five minutes. One resident's bad or deferred address didn't hold up their partner's mail. A home called "Süd 2A", and a SITE_URL that ends in a slash, came out right.
- **Accounts:** joining with an invited address, a short password or an expired code. Inviting a member, or an invited address in capitals. Two admins who demote each other at once, which leaves one. A new ADMIN_EMAIL, and one that's a manager's.
- **The managers' forms:** a home that's removed while it's chosen in an invitation or a review, limits of 0 and 2.5, a reason of one wide space, and canceling a day while offline. With 1,560 homes, a home's form opened and saved in under a second each.
- **Residents' screens:** a calendar and a planner left open over midnight, leaving the screen before a booking or a move is refused, changing weeks or picks during an outage, and a browser in German or Arabic.

The People screen's search finds nothing for "invited", which its rows show. That's the first review's bug 2 on another screen.

A relay with TLS or a login wasn't tried. Nor were README.md's Docker and backup steps, or the verifying of a release, which need tools that weren't installed.
