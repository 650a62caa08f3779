# Notes

## Open questions
None.

## Rules that must always hold

### The weekly limit
- No booking or move pushes a home past its weekly limit, even when several people act at the same moment. A home that is at or over its limit gets no new noisy day that week, unless the same move takes away enough others to leave it within its limit.
- A booked day counts against every adjoining home, whoever booked it, and never against its own. Two jobs on one day are one noisy day, and a week is Monday to Sunday.
- If one home adjoins another, the other adjoins it. No home adjoins itself.
- Nobody books one of the building's quiet days, or moves work to one.

### A day that has begun
- No change moves today back, not even a new time zone.
- Nobody books a day that has passed, moves work to it, or changes or cancels its work.
- Today can be booked, work can be moved to it, and its work can be edited. But nobody moves work off it, and a resident can't cancel it, singly or with "Cancel all". A move or a "Cancel all" is refused whole if one of its days has begun since it was picked or asked about.
- A manager can cancel today's work, which stops it. The day stays in every home's count, even if it was booked by mistake, so other homes can share it.
- Stopped work can't be changed or canceled again. It's replaced if its home books that day again, or moves work to it.

### Who may do what
- A **visitor** can only sign in, join or reset a password.
- A **newcomer** has an account and no home, and can ask for one. Nobody else writes that request, and only they or a manager can end it.
- A **resident** books, changes, moves and cancels work for their own home only.
- Only a **manager** changes the building's settings, its homes, what adjoins what, and who lives where. A manager can book and move work for any home, under the same limits.
- An **admin** is a manager who also gives out roles.

### Who is told of what
- A newcomer sees nothing of the building but its name, and a manager sees every home's calendar.
- A resident sees the work of their own home and of those that adjoin it. To plan, they also see each adjoining home's limit and which of its days are noisy, but not whose work that is or what it is. They never see another household's names, email addresses or notices, or who moved its work.
- A manager who cancels or moves another home's work has to say why. So does one who cancels their own home's from the Bookings screen. The home gets a notice for each day that's left without work, which for a move says where the job went. Nothing else makes a notice or its mail, so a home isn't told of what its own residents do from its calendar.
- A notice is never reworded, even if its job moves again. It stays on the home's calendar until its day has passed or has that home's work again.
- A notice's reason is only sent to managers, and to those who live in the home and were listed there when it was written, even if they were away in between. The home's other residents see the notice with no reason.
- Each resident gets one mail for each such cancellation or move, with a link to the calendar and no reason. It's due, even after the day has passed, until its reader leaves the home or is disabled. A cancellation's also stops being due once its day is booked again, but a move's doesn't.
- A mail that's still due isn't given up within 30 days, whatever the relay answers. One that's stuck holds up nobody else's.

### What's saved
- Every booking, notice and resident belongs to a home that exists.
- A move never loses, adds or alters a job. Either every picked job is on its new day with its kind, hours, note and booker, or everything is as it was.
- "Cancel all" cancels every day that the resident agreed to, or none. It never cancels a job that they weren't asked about, or another home's.
- No wall that was typed, or day that was chosen, is dropped from a save without the person being told.
- "Earliest days that fit" gives the same days on a slow connection as on a fast one.

## Other rules

### The building
- The building's limit is 1 to 7 days, and starts at 3. A home's own limit is 1 to 7 too. A home that nobody lives in is protected like any other.
- Bookings stand when a limit is lowered, a wall is added or a weekday is made quiet. Managers are shown each home that is then over its limit, and choose what to cancel.
- "Today" is by the building's time zone, which is UTC until a manager sets it. If a new zone's date is later, today moves on at once. If it's earlier, today waits for that zone to catch up.
- A quiet day that's named more than once is saved once. Repeats in older data go when the house rules are next saved.
- No two homes have the same name, whatever its case.
- A home can't be removed while anyone lives in it or it has bookings, even past or stopped ones.
- A home's form isn't saved while the box for its walls has text other than spaces, even if that's a home's name. It stays as it is, and says to pick a home from the list or clear the text.
- Homes on the same floor are shown as sharing a wall, and others as above or below.

### People
- A person lives in at most one home.
- Bookings and their notes belong to the home. Everyone who lives there can read and change them, even a new resident, and they stay when someone moves out or is disabled.
- A manager's form starts with the home that a newcomer had asked for when it was opened. If they then ask for another, the form says so, and its choice stays.
- A newcomer's request ends when a manager sets their home, even to none, or disables them.
- Inviting someone again replaces their name and role. It only replaces their home if one is chosen.

### Booking
- A home has at most one booking on a day. Its hours are for the neighbors to plan by, and a morning counts as a whole noisy day.
- Several days that are booked together are all saved, or none is.
- A day that a home already hears can always be shared, even if that home is over its limit.
- Canceling a day after today frees it.
- Suggestions come from the weeks on the screen. A day that the planner won't offer because it has a notice can still be chosen by hand.
- Chosen days and picked jobs outlast a refusal, a reload, Back and Forward. A link to "Book days" starts afresh.
- From the press that books or moves until that succeeds or fails, nothing on the screen changes the chosen days or the picked jobs, not even that link.

### Moving work
- The jobs are shown paired with their new days before they're moved. A day that's named twice counts once.
- A picked job that would stay on its day is checked like any other, so that day can't have become a quiet one.
- A job that has been changed, moved or canceled since it was picked has to be picked again, even if its day now looks the same.
- A refusal says why. If neighbors lack room, it names each of them, with the first day that's too much for it.
- While work is being moved, the planner's verdicts, suggestions and weeks are as if the picked days were gone.
- "Earliest days that fit" starts from the day that's named, or from today if that has passed, and its days replace the chosen ones. If there aren't enough within the 180 days, it says so and leaves the choice alone. After a job is picked or dropped, it's disabled until the server has answered.
- Under "Coming your way", a job whose day changed says where it last was. It keeps that through an edit, and through a move that leaves it on its day.

### Canceling all of a home's work
- "Cancel all" takes each of the home's jobs after today, picked or not, whoever booked it. It's only shown to those who live in the home, and only if there's such a job.
- Each press asks once about the work as it's saved then, even if the screen was behind. The question has the number of days and the first and last of them, and afterwards it says how many went.
- It's refused if any of the home's work, today's included, has been booked, edited, moved, canceled or stopped since the question was shown. Saving an edit that changes nothing doesn't count.

### What the screens show
- The calendars of a home and its neighbors keep a stopped job, marked "Stopped", and the drawing of the building still counts it among that home's own days. It's in no list of coming work. Today's outlook reads "Stopped" in place of "Noisy" if every job that's heard was stopped.
- The manager's form for stopping work says beforehand that today will stay counted.
- On the Bookings and People screens, any words that a row shows find it, apart from its buttons and initials. A booking is also found by its date as 2027-03-08, or with its year.
