# Reviews

## 9 January 2027, of 2b80d93

I read the code, and drove the built page in Chromium. 378 random steps on six tables of her own agreed with a separate model, and so did their CSVs, under each deduction, with a fuel card, and across the threshold and 6 April. I also tried odd extra miles, names and typed dates, double clicks, dragging, Undo, two tabs, Back, time zones, a killed browser, full storage and a logbook cut short. With 200 places, 5,076 distances and 2,500 days, no step took over 0.5 s. I found no wrong split or price, and two small bugs.

The cases use TICKET.md's table and the sample policy.

### Bugs

1. **"Undo that" throws a day's answers away, once she has gone on to another day.**
   - Input: tell a job at Acme with 4 extra miles. Press *Log this day*, *Start a new day*, and then *Undo that* in the notice.
   - Right answer: the day is unlogged, and is on the screen or under *Not logged yet*. She took back the logging, and didn't discard the day. README.md says that an unlogged day waits when she leaves it, and undoing a move does bring the day back.
   - What it did: the day is in neither place, nor in the logbook, and nothing says so. Only stepping back with the Undo above the stops finds it, and after a reload it's gone for good. *Replace it with this*, opening another logged day, and *Undo that* loses her changes in the same way.
2. **A blank day keeps an old date, so a later drive is logged under it.**
   - Input: on Sat 9 Jan, tell a job at Acme and remove that stop, without choosing a date or logging it. Open the page on Tue 12 Jan, tell a job at Crane, and press *Log this day*.
   - Right answer: it's logged on 12 Jan. README.md says "Unless you choose a date, a day has the one on which you tell its first stop", and the page had an empty day that asked "Where did you go first?".
   - What it did: it logged £5.40 on Sat 9 Jan. The date field shows the 9th, but there's no warning, and a blank day has no *Start a new day*.

### For the owner to decide

README.md names all but the last of these. I tried each, and each could hurt a driver.

- **The tenth leaves out personal stops,** unlike the ticket's wording. Its case 4 with 10 extra miles is £9.00, and not £9.72. That's the open question in README.md.
- **Days that she has already claimed are repriced.** A job at Acme on 2 March 2026, in the last tax year, is £7.20. Pressing *Company fuel card* above today's day makes it £3.00 owed. Correcting Acme to Home to 25, as she would on moving house, makes it £5.40.
- **Calling a work stop personal can pay.** README.md's example does go from £4.32 to £5.76.
- **A day that's about to be moved counts its own miles twice toward the threshold.** With 9,960 earlier miles, log a job at Acme on 4 Jan (£7.20), and change its date to 5 Jan. The screen and *Copy with the reasons* say £4.80, until *Move it* makes it £7.20 again.
- **If the logbook can't be read, a waiting day takes on other places.** Its job at Acme became one at Zoo, the first place that I added afterward, for £14.40. The notice had gone by then.
- **Two tabs that save at the same instant lose a change.** One of two new places was lost, in 3 of 3 tries.
- **On a day of nothing but errands, the extra miles are put down to the errands.** A school run to Nursery with 5 extra miles says "Your personal stops added 11 miles", above reasons that give 6 and 5. The amount is right.
- **A two-digit year doesn't stop a day from being logged.** Type 5 January with the year 26, and press *Log this day* at once. It says "Enter the year in full", but logs the day on 5 Jan 2027.
