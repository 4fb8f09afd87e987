# Reviews

The four bugs below have since been fixed, and a move onto the same drive now has a warning. The owner has accepted the rest, which README.md gives among its rules and limits.

## 9 January 2027, of 2b80d93

I read the code, and drove the built page in Chromium. 378 random steps on six tables of her own agreed with a separate model, and so did their CSVs, under each deduction, with a fuel card, and across the threshold and 6 April. I also tried odd extra miles, names and typed dates, double clicks, dragging, Undo, two tabs, Back, time zones, a killed browser, full storage and a logbook cut short. With 200 places, 5,076 distances and 2,500 days, no step took over 0.5 s. I found no wrong split or price, and two small bugs.

The cases use TICKET.md's table and the sample policy.

### Bugs

1. **"Undo that" throws a day's answers away, once she has gone on to another day.**
   - Input: tell a job at Acme with 4 extra miles. Press *Log this day*, *Start a new day*, and then *Undo that* in the notice.
   - Right answer: the day is unlogged, and is on the screen or under *Not logged yet*. She took back the logging, and didn't discard the day. README.md says that an unlogged day waits when she leaves it, and undoing a move does bring the day back.
   - What it did: the day is in neither place, nor in the logbook, and nothing says so. Only stepping back with the Undo above the stops finds it, and after a reload it's gone for good. *Replace it with this*, opening another logged day, and *Undo that* loses her changes in the same way.
2. **A blank day keeps an old date, so a later drive is logged under it.**
   - Input: on Sat 9 Jan, tell a job at Acme and remove that stop, without choosing a date or logging it. Open the page on Tue 12 Jan, tell a job at Crane, and press *Log this day*.
   - Right answer: it's logged on 12 Jan. README.md says "Unless you choose a date, a day has the one on which you tell its first stop", and the page had an empty day that asked "Where did you go first?".
   - What it did: it logged £5.40 on Sat 9 Jan. The date field shows the 9th, but there's no warning, and a blank day has no *Start a new day*.

### For the owner to decide

README.md names all but the last of these. I tried each, and each could hurt a driver.

- **The tenth leaves out personal stops,** unlike the ticket's wording. Its case 4 with 10 extra miles is £9.00, and not £9.72. That's the open question in README.md.
- **Days that she has already claimed are repriced.** A job at Acme on 2 March 2026, in the last tax year, is £7.20. Pressing *Company fuel card* above today's day makes it £3.00 owed. Correcting Acme to Home to 25, as she would on moving house, makes it £5.40.
- **Calling a work stop personal can pay.** README.md's example does go from £4.32 to £5.76.
- **A day that's about to be moved counts its own miles twice toward the threshold.** With 9,960 earlier miles, log a job at Acme on 4 Jan (£7.20), and change its date to 5 Jan. The screen and *Copy with the reasons* say £4.80, until *Move it* makes it £7.20 again.
- **If the logbook can't be read, a waiting day takes on other places.** Its job at Acme became one at Zoo, the first place that I added afterward, for £14.40. The notice had gone by then.
- **Two tabs that save at the same instant lose a change.** One of two new places was lost, in 3 of 3 tries.
- **On a day of nothing but errands, the extra miles are put down to the errands.** A school run to Nursery with 5 extra miles says "Your personal stops added 11 miles", above reasons that give 6 and 5. The amount is right.
- **A two-digit year doesn't stop a day from being logged.** Type 5 January with the year 26, and press *Log this day* at once. It says "Enter the year in full", but logs the day on 5 Jan 2027.

## 9 January 2027, a second review, of 31669ef

The code is the same as above, so I looked where that review didn't, on the released page in Chromium. I made about 35,000 random presses and entries by mouse and keyboard, on every screen, including the examples, the map, waiting days, moves and Redo. None gave a panic, and each day's split and price agreed with a separate model, as did the miles in its reasons and its comparison. I also tried figures left half typed, touch on a narrow screen, printing, five locales, blocked storage, a frozen tab, the ends of the policy's and the date's ranges, a day of 100 stops, and 200 waiting days. What two earlier releases saved (e7030ab and b30bd2d) reads back with the same figures. A tab that's still running b30bd2d says that it couldn't save, and doesn't erase her extra miles.

I found no wrong split or price, and two more small bugs. The cases use TICKET.md's table and the sample policy.

### Bugs

1. **A new drive is taken for an earlier logged day, and the main button then deletes that day.**
   - Input: on Sat 9 Jan, tell a job at Acme, press *Log this day*, and press the Undo above the stops once. Open the page on Tue 12 Jan, which has an empty day dated the 12th, and tell a job at Crane. Never touch the date.
   - Right answer: it offers *Log this day*, and the year is £7.20 + £5.40. README.md offers a move for "a new date for a day that you've logged or opened". She never logged or opened this drive, and the page itself dated it as a new day.
   - What it did: it said "This day is logged on Sat 9 Jan 2027", and had no *Log this day*. Its main button, *Move it*, left only Crane in the logbook, for £5.40, and Acme wasn't under *Not logged yet*. To keep both she has to choose *Log it on both dates*, which sounds like claiming Crane twice. Clearing a logged day by removing its stops, and then telling another drive under another date, does the same.
2. **A refused number is dropped without its reason, if her next press leaves the screen or the day.**
   - Input: tell a job at Acme. Under Policy, type `13.5` or `45p` in *Up to the threshold*, and press *The day* at once. Or type `2.5` in *Extra miles*, and press *Start a new day* or *Logbook* at once.
   - Right answer: she's told that the figure wasn't used. TICKET.md says that anything else "is refused with a reason". A good figure that's typed and left in just this way is saved, so she has no cause to look again.
   - What it did: the next screen had no message, and nor did the field when she went back to it. The claim stayed £7.20, at 18p with no extra miles. On a screen of 390 by 800, typing `2.5` and pressing *Log this day* logs the day with none and says "Logged", while the reason is out of sight below.

### For the owner to decide

I tried each of these.

- **Moving a day onto a date that has the same drive takes a day off the claim, with no warning.** Log a job at Acme on both 4 and 5 Jan, open the 4th, and change its date to the 5th. *Move it* takes the year from £14.40 to £7.20. A test allows this, but she's warned only if the two days differ, and many of her days will be alike.
- **The copied text doesn't mark a sample day.** A job at Kestrel Foods is copied as "Mileage for Sat 9 Jan 2027", for £7.56, "ready to paste into an expense form", though its miles are made up. The logbook and the CSV do mark it. The copy also leaves out the warning that a site used to be regular.
- **A printed logbook has only the table's current page,** under the whole year's total. With 251 days, that's 25 rows under £1,804.80, and it can't be more than 100. It does say "1–25 of 251".
- **Two places can look exactly alike.** "Acme Ltd" is accepted a second time with two spaces in it, and with other miles, and their tiles read the same. Neither can be deleted, though one can be renamed. A name that's only a zero-width space is accepted too, and gets a blank tile.
