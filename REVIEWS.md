# Reviews

## 2027-01-08, at aafa0e5

Four small bugs were found. None loses data, shows anything to the wrong person, or takes a home past its limit.

Unless it says otherwise, each case is in the ticket's building: 1A to 3C, with a limit of 3, on Monday, March 1, 2027. Ann lives in 2A, and has booked drilling on March 8, sanding on March 9 and sawing on March 10. Bugs 1 to 3 were also seen in Chromium against the built server, on other dates.

### Bugs, worst first

**1. "Earliest days that fit" gives later days if it's pressed just after a tick, on a slow connection.**
- Input: Ann picks March 8, presses Move, and enters March 9 under "Not before". She ticks "Sanding on Tue, Mar 9", and presses "Earliest days that fit" before the server has answered that tick. A delay of one second is enough. In a scene, put `tab.set_network(:late_reply(3s), only: "for_home")` before the tick.
- Right answer: March 9 and 11. NOTES.md says that it takes each day that fits, in order, and that while work is being moved the planner is as if the picked days were gone.
- What it did: it chose March 11 and 15, so the second job slips into the next week. Both jobs were shown as ticked when she pressed. The choice stays once the answer has come, with no warning, and "Move 2 days" is enabled. A second press gives March 9 and 11.

**2. The search on the Bookings screen finds nothing for words that its rows show.**
- Input: 3C also has "Other work" on March 18. A manager searches for "Mon, Mar 8", "Other work" or "Morning", which is when Ann drills.
- Right answer: the row that shows just those words. A manager who checks a day by typing it as the app writes it would conclude that nobody has booked it.
- What it did: no rows for any of them, nor for "Mon" or "Thu". "Mar 8", "2027-03-08", "Drilling" and words from a note do find their rows.

**3. On a phone, a link in a manager's reason pushes the "Cancel all" question off the screen.**
- Input: a manager cancels March 9 with the reason `See https://example.com/documents/house_rules_and_renovation_permits_2027.pdf`. Ann opens her calendar on a phone that's 360 pixels wide, and presses Cancel all.
- Right answer: nothing is off the side of the screen. The ticket asks for that of "Cancel all", and keeps the notice in its case 5. A note with a long word does wrap.
- What it did: in Chromium's phone mode, the page became 528 pixels wide. The question ran from 100 to 428, which cut off its text and a third of "Cancel the work". "Book days" was off the side too. She can't dismiss the notice.
- Other allowed text also doesn't fit at that width. The building's name "Wohnungseigentümergemeinschaft Nordplatz" puts "Sign out" off the side. With homes called "Penthouse" and "Hinterhaus12", the planner's "Full for…" is cut off by the next day's box.

**4. A home is told when a manager who lives in it cancels its work from the Bookings screen.**
- Input: a manager is listed as living in 2A. On the Bookings screen, they cancel 2A's March 8.
- Right answer: no notice or mail. NOTES.md says "A home isn't told when one of its own residents cancels or moves work", and asks for a reason only for another home's work. Move, in the same row, asks them for no reason and tells nobody.
- What it did: it required a reason, mailed both residents, including that manager, and showed "A manager canceled your work on Mon, Mar 8." The form does say that the home will be told, so if that's wanted, it's NOTES.md that's wrong.

### For the owner to decide
README.md or NOTES.md allows each of these. Each was tried, and could hurt someone.
- **"Cancel all" leaves today's work,** though the ticket says every job in the list. If the builders finish early, the neighbors still read "Noisy" for today until a manager stops it. This is the open question in NOTES.md.
- **A manager can cancel all of a home's work without a word.** One listed themselves in 2A, canceled all, and left again. Ann's three days were gone, with no notice or mail, so her builders would still come.
- **A manager can change a home's work without a word.** One changed Ann's morning of drilling to an afternoon of sanding, with no reason, notice or mail.
- **Removing a wall forgets noise that was heard.** 2B heard 2A on March 1 to 3. On March 4 that wall was removed, and 2C could then book March 4 to 6. With the wall put back, 2B had 6 of 3.
- **A limit of 3 allows six noisy days in a row.** 2A booked Friday, March 12 to Wednesday, March 17.
- **A wrong time zone can't be undone that day.** At 11:00 UTC a manager chose Pacific/Kiritimati, and went straight back to UTC. March 1 had then "already passed", and "Cancel all" left Ann's work on March 2.
- **A tenant who is listed early reads the last tenant's reasons,** such as "Rent is late", if they're written after that.
- **The Bookings screen has a ceiling.** With 121,680 bookings it opened if each note was 200 letters, and said "Something went wrong." if each was 200 emoji. No real building is likely to get there.

### What else was tried, with no bug found
- **The built server:** 100 races of four homes for a neighbor's three days, and 100 of "Cancel all" against a partner's booking. A visitor, another home's resident and a manager who lives elsewhere. The same answer sent again after a rebooking and a kill. Yesterday, day 180 and day 181, and notes of 200 and 201 emoji or with control characters.
- **The largest input, in Chromium:** moving 180 days, whose address is 9 KB, and then canceling all. With 1,560 homes and 15,600 bookings, the Building, Bookings and People screens each opened in about a second or less.
- **"Cancel all", in scenes:** a double press, midnight, a restart or a change of home while the question is open, a slow question that meets another, leaving the screen after agreeing, and an outage.
- **Other screens, in scenes:** editing or canceling a day while a partner moves another job onto it, a stale form for the house rules, a reason left over from another form, odd addresses, and a manager who tries to replace or withdraw an admin's invitation.
- **One oddity:** a reload while either question about canceling is open says "Your last change may not have been saved", though nothing was agreed to.

Data from earlier releases and a real mail relay weren't tried.
