# Notes

## Open questions
None.

## Rules that must always hold
Noise
- No booking or move pushes a home past its weekly limit, even when several people book or move at the same moment. A home that is at or over its limit gets no new noisy day that week, unless the same move takes away enough others to leave it within its limit.
- A week is Monday to Sunday.
- A booked day counts against every adjoining home, whoever booked it. A home's own work doesn't count against it.
- Two jobs on the same day are one noisy day for a home that hears both.
- If one home adjoins another, the other adjoins it. No home adjoins itself.
- Nobody books a day that has passed or one of the building's quiet days, or moves work to one.
- Once a day has begun, no cancellation takes it out of any home's count, whoever makes it.
- A resident can't cancel a day once it has begun, and nobody can change or cancel one that has passed or been stopped.
- Nobody moves work off a day that has begun.
- A move never loses, adds or alters a job. Either every picked job is on its new day with its kind, hours, note and booker, or everything is as it was.
- "Cancel all" cancels every day that the resident agreed to, or none. It never cancels a job that they weren't asked about, or another home's.
- "Earliest days that fit" gives the same days on a slow connection as on a fast one.
- No change moves today back, not even a new time zone.
- Every booking, notice and resident belongs to a home that exists.

Saving and telling
- No wall that was typed, or day that was chosen, is dropped from a save without the person being told.
- A mail about a manager's cancellation or move that's still due isn't given up within 30 days, whatever the relay answers. One that's stuck holds up nobody else's.

Who may do what
- A **visitor** can only sign in, join or reset a password.
- A **newcomer** has an account and no home. They can tell the managers where they live, and see nothing of the building but its name.
- A **resident** books, changes, moves and cancels work for their own home only. They see the work of their own home and of those that adjoin it. To plan, they also see each adjoining home's limit and which of its days are noisy, but not whose work that is or what it is. They never see another household's names or email addresses, why its day was canceled, or who moved its work and why.
- Only a **manager** changes the building's settings, its homes, what adjoins what, and who lives where. A manager sees every home's calendar and can book and move work for any home, under the same limits. A manager who cancels or moves another home's work has to say why, and that home is told.
- An **admin** is a manager who also gives out roles.
- A notice is only written by the manager who cancels that day's work, or moves it away. Nobody rewords it, or takes it away while it's due to be shown.
- Nobody but a manager is sent the reason for a cancellation or a move unless they live in that home, and were listed as living there when it was written.
- A request for a home is the newcomer's own. Nobody else writes it, and no other resident or newcomer can end it.

## Other rules
- The building's limit is 1 to 7 days, and starts at 3. A manager can give one home a limit of its own, from 1 to 7, and the lower of the two applies.
- Removing a wall corrects a mistake, so noise is counted by the walls as they are now, for past days too.
- Bookings stand when a limit is lowered or a wall is added. Managers are shown each home that is then over its limit, and choose what to cancel.
- A home that nobody lives in is protected like any other.
- A day that a home already hears can always be shared, even if that home is over its limit.
- Several days that are booked together are all saved, or none is.
- A home has at most one booking on a day. Its hours are for the neighbors to plan by, and a morning counts as a whole noisy day.
- Days can be booked from today to 180 days ahead. "Today" is by the building's time zone, which is UTC until a manager sets it. If a new zone's date is later, today moves on at once. If it's earlier, today stays where it is until that zone catches up.
- A manager can cancel today's work, which stops it. The day stays counted, even if it was booked by mistake, and can be shared, or suggested to other homes, like any noisy day. Canceling a later day frees it.
- The calendars of the home and its neighbors keep a stopped job, marked "Stopped". Today's outlook reads "Stopped" in place of "Noisy" if every job that's heard was stopped. The manager's form says beforehand that today will stay counted.
- Stopped work is in no list of coming work. The drawing of the building still counts it among its home's own days.
- A home can book its stopped day again, unless that has become a quiet day. The new job replaces the stopped one.
- The notice of a manager's cancellation stays on the home's calendar until the day has passed, or is booked again for that home. Its residents are also mailed a link to it. A mail that was held up is still sent after the day has passed, but not once the day is booked again, or its reader has left the home or been disabled.
- Someone who moved in after a cancellation or a move sees its notice with no reason. Someone who moves out and back reads the reason again. A reason that was saved with no record of who lived there is for managers alone.
- Notes on work stay with the home, and new residents read them.
- A home isn't told when one of its own residents moves work, or cancels it from the home's calendar. Managers are trusted to say who lives where.
- Cancel on the Bookings screen always asks for a reason and tells the home, even if that manager lives there.
- A quiet day that's named more than once is saved once. Repeats in older data go when the house rules are next saved.
- Making a weekday quiet leaves the bookings that are already on it.
- Up to four days are suggested from the weeks on the screen. Each can be booked, and at least one adjoining home already hears work on it. Those that disturb the fewest other homes come first, and then the earliest.
- A home is never offered a day that it has a manager's notice for, as a suggestion or as one of the earliest days that fit. It can still choose that day by hand.
- Days that are chosen and not yet booked outlast a reload, Back and Forward. A link to "Book days" starts afresh.
- From the press that books or moves until that succeeds or fails, nothing on the screen changes the chosen days or the ticked jobs, not even the link to "Book days". After a failure they're still there, and can be changed.
- Bookings belong to the home. Everyone who lives there can change them, and they stay when someone moves out. A person lives in at most one home.
- A manager's form starts with the home that a newcomer had asked for when it was opened. If they then ask for another, the form says so, and its choice stays.
- Inviting someone again replaces their name and role. It only replaces their home if one is chosen.
- A newcomer's request ends when a manager sets their home, even to none, or disables them.
- A home's form isn't saved while the box for its walls has text other than spaces, even if that's a home's name. It stays as it is, and says to pick a home from the list or clear the text.
- Homes on the same floor are shown as sharing a wall, and others as above or below.
- On the Bookings and People screens, any words that a row shows find it, apart from its buttons and initials. A booking is also found by its date as 2027-03-08, or with its year.
- No two homes have the same name, whatever its case.
- A home can't be removed while anyone lives in it or it has bookings, even past or stopped ones.

Moving work
- Someone picks one or more of a home's days after today, and as many new days. The earliest job goes to the earliest new day, and so on, and the pairs are shown first. A day that's named twice counts once.
- A move is accepted just when the new days could be booked if the old ones had been canceled. That goes for a picked job that would stay on its day too. A new day ends its notice, and replaces a stopped job.
- It's refused if the numbers of days differ, if nothing would move, or if a picked job's day has begun. It's also refused if that job has been changed, moved or canceled since it was picked, even if the day now looks the same, until it's picked again.
- A refusal says why. If neighbors lack room, it names each of them, with the first day that's too much for it. What was picked and chosen stays on the screen, and outlasts a reload.
- While work is being moved, the planner's verdicts, suggestions and weeks are as if the picked days were gone.
- "Earliest days that fit" goes through the days in order, from the one that's named or else from today if that has passed. It takes each that fits along with those already taken, and skips Saturday and Sunday unless weekends will do. They replace the chosen days. If there aren't enough within the 180 days, it says so and leaves the choice alone.
- That button goes by the jobs that are ticked when it's pressed. After a tick, it's disabled until the server has answered.
- A manager can also start from the Bookings screen. Unless they live in that home, they give one reason, and each old day that's left without work gets a notice of where its job went. That lasts as a cancellation's does, and isn't updated if the job moves again.
- Each resident gets one mail for such a move, with a link to the calendar and no reason. One that was held up is still sent if the old days have been booked again, but not to someone who has left.
- Under "Coming your way", a job whose day changed says where it last was. It keeps that through an edit, and through a move that leaves it on its day.

Canceling all of a home's work
- "Cancel all" cancels each of the home's jobs after today, ticked or not, whoever booked it and however far ahead it is. It leaves today's work, which has begun. It's only shown to those who live in the home, and only if there's such a job. A manager who lives elsewhere is refused.
- It asks once, with the number of days and the first and last of them, and afterwards says how many went. Today's work is in neither number.
- Each press asks about the work as it's saved then, even if the screen was behind.
- It's refused if any of the home's work, today's included, has been booked, edited, moved, canceled or stopped since the question was shown, even if the list now looks the same. Saving an edit that changes nothing doesn't count.
- It's also refused if one of its days has begun since the question was shown.
- It makes no notice or mail, and the home's notices stay.
