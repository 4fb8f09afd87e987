# Which Miles Can I Claim

This web page tells a company car driver which of a day's miles can be claimed. It asks about your stops in order, and separates business travel from commuting and personal detours. You get an explained claim or, if you have a company fuel card, the amount that you owe for private fuel. It also keeps a logbook of your days, which you can download as a spreadsheet.

To start it, run this in the project's folder, and open http://127.0.0.1:8080. You need Stet, and Node 22.15 or later.

    stet run --watch

The page has no server. Everything is saved in your browser, where it outlasts a crash, and nothing is sent anywhere. The sample county and policy are made up, and this isn't tax advice.

## A first day

On Monday 4 January 2027 you drove to a client called Acme, then to your child's nursery, the office and home again. The page opens on an example, which you can leave as it is.

1. **Set up your table.** Press *Distances*. Type `10` in *Home to Office*, and press *Save*.
2. **Add your places.** Press *Add a place*. Type `Acme` in *Name*, `30` in *From Home* and `24` in *From Office*, and press *Add this place*. Add `Nursery` in the same way, with `3` and `8`.
3. **Begin the day.** Press *The day*, and then *Work out my own day*. Set the date under "Your day" to 4 January 2027.
4. **Tell your first stop.** The page asks "Where did you go first?". Press *Acme*, and then *A meeting or a job*. When it asks "Has Acme become a regular workplace?", press *Now and then*.
5. **Tell the rest.** Press *Nursery* and *School run or family*, then *Office* and *A meeting or a job*, and then *Home, and that was the day*.
6. **Give the missing distance.** The page says "Some miles are missing". Type `28` in *Acme to Nursery*, and press *Save*.
7. **Read the answer.** It says "You can claim **£7.92**", which is 44 miles of business at 18p. Of the 76 miles that you drove, 20 were commuting and 12 were private.

   | Journey | Business | Commuting | Private | Why |
   |-|-|-|-|-|
   | Home → Acme | 20 | 10 | | Your usual commute comes off the 30 miles. |
   | Acme → Office | 24 | | 12 | The nursery made a 24-mile drive into 36. |
   | Office → Home | | 10 | | The office is a regular workplace. |

8. **Try the fuel card.** Press *Company fuel card*, and it says "For private fuel, you owe **£4.80**". Press *I buy the fuel* to go back.
9. **Log it.** Press *Log this day*. A notice says "Logged Mon 4 Jan 2027."
10. **Download the year.** Press *Logbook*, where the total is £7.92, and then *CSV*. You get mileage-2026-27.csv:

```
Date,Stops,Business miles,Commuting miles,Private miles,Miles driven,Business miles this year,Claim (£),Extra miles,Table
2027-01-04,Acme → Nursery → Office,44,20,12,76,44,7.92,0,Own
```

## What's proved, and what's only tested

The brief has three rules, and all three are proved.

1. **Business, commuting and private miles add up exactly to the miles driven,** for each journey, day and tax year, and none is negative. A day's and a year's include the extra miles. (`journeys`, `split_day`, `Split`, `priced_year`)
2. **Adding a personal stop never increases the claim.** Wherever you add it, the claim and the business miles stay the same, and the amount owed doesn't fall. Adding one to a logged day changes no year's claim, lowers no year's amount owed, and moves no day toward the threshold. (`an_errand_never_pays`, `an_answered_errand_never_pays`, `a_logged_errand_never_pays`)
3. **Only the miles beyond the threshold get the new rate.** A day's claim equals its business miles priced one at a time, and so does a tax year's. (`Statement`, `priced_year`)

The proofs hold for either table, any day that it has the distances for, any extra miles, any logbook, any policy that can be entered and any point in the year. They say nothing about a calculation that stops with an error (a panic), as one would if a sum overflowed.

### Also proved

[The rules](#the-rules) below give the details. The claims are on the functions and types that are named, which are in site/src/rules, or in desk.stet and words.stet beside it.

| What | Where |
|-|-|
| Each journey's miles are split as the policy says, under each deduction. The private miles are just those that personal stops added, and the extra miles that aren't allowed. | `business_miles`, `split_day` |
| A workplace is regular just when the policy says so, and no place is both regular and temporary on one day. | `Stop.role`, `a_place_has_one_standing` |
| Extra miles are allowed as the policy says. They never lower the day's claim or change its commuting, and they stay with the day until it has no stops. | `split_day`, `extra_miles_are_fair_to_both_sides`, `Day`, `Interview.hear` |
| The same day without its errands has the same business miles, commuting and claim. Its only private miles are extra miles that aren't allowed. | `only_private_miles_go_with_the_errands` |
| With a fuel card nothing is claimed, and what's owed for a day or a year is at the private rate. The amounts in "The sum" are each one kind of mile at its rate, and add up to their total. | `Statement`, `priced_year`, `sum_lines` |
| A claim never exceeds the miles driven at the higher rate. A day whose only work is at one regular workplace earns nothing. | `only_driven_miles_count`, `a_commute_never_pays` |
| A stop is recorded with the place and the reason that you gave, and the others keep their places, reasons and order. Work at a site isn't recorded until the day says how much you work there. | `Interview.hear` |
| The reminder about a site comes from the right logged day, and a day disagrees with it just when the rule says. | `last_answer`, `no_longer_regular` |
| A tax year has each of its days once, in order, priced for its own answers, and its totals are their sums. The right miles count toward the threshold before a day, whether or not that day is logged. | `tax_year`, `entries`, `miles_before`, `priced_year` |
| A day is refused by the logbook just when it's in the future or lacks a distance. Only logging, removing and *Undo that* change which day a date has, and the first two touch no other date but the one that a day is moved from.\* | `Logbook.log`, `Logbook.remove`, app.stet |
| Straight after a day is logged, moved or copied, *Undo that* puts every date back. Later on, it never overwrites a date that holds something else. | `one_undo_is_enough`, `Logbook.undo` |
| *Undo that* never loses a day's answers.\* The day on the screen and those that were waiting keep their dates and answers, unless it opens a moved or copied day, as in the next row. | `Desk.take_back` |
| Opening a day or starting a new one keeps each unlogged\* day's answers, its date, and the date that it would be moved from. | `Desk.open`, `Desk.start_new_day` |
| Logging a new drive never removes another date's day, whatever answers or date you give it. | `Desk.change_day`, `Desk.choose_date`, `a_new_drive_removes_no_other_day` |
| A day takes, keeps and loses its date as the rules say, and no other answer changes it. | `Desk.change_day`, `Desk.choose_date`, `Desk.open` |
| No table ever has a short cut, however it's added to, corrected, undone or read back. Each distance is in range, and the same both ways. | `Distances`, sample.stet |
| The check for short cuts refuses only a change that really makes one, and finds that route and its miles. Otherwise it takes the distances that it's given, and alters no others. A refused change leaves your table as it was. | `Distances.with_all`, `OwnTable` |
| Every logged day has all its distances, and no figure uses one that isn't in the table. The sample has them all. | `Logbook`, `leg_miles`, sample.stet |
| A day asks for just its missing distances, each once, and can then be priced. One that's marked as not driven wasn't. | `gaps`, `her_answers_are_enough` |
| Adding, renaming or putting away a place, or giving a missing distance, changes no logged day's miles under any deduction, no year's amount, and no day's miles toward the threshold. | `Logbook.change_table`, `a_bigger_table_reprices_nothing` |
| Places' names are within their length, and differ by more than capitals. No change leaves your table with fewer places. | `Names`, `OwnTable` |

\* These ask whether the logbook has a day with exactly these answers, and that look-up (`Logbook.has`) is only tested. So it isn't proved that your changes to a logged day count as unlogged, that a move notices a changed date, or that answers which don't wait after *Undo that* are really in the logbook.

### Only tested

The proofs end where the page begins. None says which values a screen hands to the rules, or what it draws. Page tests compare what's shown with answers that were worked out by hand, and one of them follows the day above.

- **The screens** use the policy, date, table and day that you chose, and each button gives the answer that it says. After every event of the page tests, three `tested claim`s in current.stet check that the journeys and extra miles come to the answer, that a logged day is worth the same on both screens, and that the open question is about a position in the day.
- **What's shown** is only tested. That's the wording, the pounds, the map and the other pictures, the reasons, the CSV, the list of tax years, the mark on sample days, the reminder and warning about a site, and the warning before a move. A refused number's reason is in view on a phone after your next press, which goes ahead by mouse or by touch.
- **Examples** change neither your policy nor your logbook. A test presses each of their buttons, and compares what's saved.
- **Dates** follow the device's clock, even if the page is left open, and a move is offered from the right date. A test shuffles new dates, changes, Undo, reloads and visits to other days, and expects the drive to be in the logbook once.
- **Undo and Redo** bring back the right answers, date and place in the logbook, never make a new drive into a move, and leave a waiting day waiting. *Undo that* hands the right day to its rule, which doesn't leave it waiting as well as on the screen. Whatever a button does to saved work can be undone.
- **The forms** keep what you typed, and send it for the right leg, place or day. A good name or distance is accepted, a correction's *Undo that* puts back the old miles, and typing finds a place.
- **Saves** read back as they were written, and so do earlier releases'. The tests check that they're kept where a crash can't lose them, and killing a real browser was only tried by hand.
- **A large table** of 200 places with names of 40 characters fits a phone. Speed was only measured by hand: with 1,000 distances and 250 logged days, each step took under 0.1 s in Chromium on a desktop.
- **The claims' own definitions** mean what this page says. rules/model.tests compares generated logbooks with a separate, plain version of the policy, and rules/distances.tests compares the search for a short cut with trying every way round. The sample's distances are compared with its roads.

### Checked as it runs

- Saved data is refused, and the page says so, if a rate or a mileage is out of range, a day contradicts itself about a site or has extra miles but no stops, your table breaks one of its rules, or a logged day lacks a distance.
- A change to a stop at a position that the day doesn't have panics, and leaves the day as it was.

## The rules

The brief leaves these open, so they're this page's choices.

### The sample policy

*Policy* has these in words, and lets you change the rates, the threshold, the commuting deduction and who pays for fuel. The fuel switch above your own day changes your policy too.

- A day starts and ends at home. Its work stops cut it into journeys, and each is judged as if it had been driven directly. Whatever the personal stops add is **private**.
- Travel between home and a regular workplace is **commuting**. The office is always regular. A site becomes so when you work there two days a week or more, for more than 24 months.
- Travel between workplaces is **business**. So is travel between home and a temporary one, less the usual commute on each such journey. In the sample county that's 13 miles.
- A break at home is a personal stop. Being called out again after work starts a new trip, which has its own deduction.
- If you buy the fuel, you claim 18p for each of the year's first 10,000 business miles, and 12p after that. With a fuel card, you owe 15p for each commuting or private mile.
- The tax year starts on 6 April. Its mileage before a day is the business miles of its earlier logged days, plus any that you enter as not being in the logbook.
- Miles and pence are whole numbers, so nothing is rounded but the tenth for extra miles.

### Regular sites

- You're asked how much you work at a site once a day, and each logged day keeps its own answer.
- The question shows your last answer and its date. That's the one on the latest logged day before this one, in any tax year, that has work there.
- If it was regular then and this day says temporary, the claim has a warning and the day's row in the logbook is marked. Postings do end, so your answer stands and no figure changes.

### Extra miles

- A day has one figure, from 0 to 999, for what you drove beyond the table's distances, as when a road was closed. It's under the stops once there is one, with either table and on examples. It changes no distance.
- **The fleet allows a tenth.** On a day that has business miles, extra miles are business too, up to a tenth of the day's miles by the table without its personal stops, rounded down. They count toward the year, and are priced like any others. The rest are private, as they all are on a day with no business miles. A correction or a new deduction can change how many are allowed.
- The figure is one of the day's answers, so it's saved, logged, moved, set aside and undone with the day. It stays when the stops change, even if you change the only stop or put an example's stops back, but a day with no stops has 0. So the day without its errands has the same figure, unless every stop was an errand.
- The reasons and the copied text say how many were allowed, and why. The comparison draws them after the drive home, and the map leaves them out. The CSV's "Extra miles" has the figure that you gave, which its other columns already include.

### Places and distances

- **There are two tables,** both under *Distances*: the sample county's and your own. Yours starts with Home, Office and the miles between them, which are your usual commute. You choose a day's table before its first stop, and once yours is set up, a new day starts with it.
- Both kinds of day share one logbook, policy and yearly mileage. Once you have a table, the logbook marks the sample's days. The CSV's "Table" says "Own" or "Sample" for every day.
- Only a sample day has a map, which colours every mile, and can replay the drive or leave the errands out. The policy says how many of a journey's miles are of each kind, and not which ones, so where a picture puts each colour is only an illustration.
- **Add a place** under *Distances*, or when you're asked where you went, with its miles from Home and from Office. A name has 1 to 40 characters, without the spaces at its ends, and differs from all your others by more than capitals. One that matches a sample place's is still a different place. When you're asked, you can type to find any place, and the tiles are for Home, Office and the ten that you were at last.
- **Rename** a place, and it changes everywhere. **Put it away,** and it's only left out of the choices until you bring it back. Nothing deletes one, and Home and Office can't be renamed or put away.
- **Miles are asked for when they're needed,** and never guessed. A distance is a whole number from 1 to 999, and is the same both ways. A day needs each leg as you drove it, and each leg of the same day without its personal stops. Until it has them all, it has no figures and can't be logged, moved or copied, but it can wait.
- **A short cut is refused.** That's a distance which would make a way round, through any number of your places, shorter than a direct distance. Equal is allowed. The refusal names both routes, and you can correct either there. If you correct an old distance to make room for a new one, save the correction first, and then the new one.
- **Corrections** to a place's distances are accepted or refused as a whole.

### Dates

- Unless you choose a date, a day has the one on which you tell its first stop, and loses it with its last stop.
- A date that you chose stays. Opening a day from the logbook or from *Not logged yet* counts as choosing its date, and so does a date that an earlier release left on the screen. The page can't tell whether you're correcting that day or starting another, so for another, press *Start a new day* or change the date.
- A day after today, by your device's clock, can be worked out but not logged, and nothing can be moved or copied to its date. One that's already in the logbook still counts, and can be removed, or moved to a date that's allowed.

### The logbook

- A date has one logged day at most. The logbook keeps answers and not prices, and prices each tax year in date order. So a new policy, a corrected distance or logging an earlier day reprices the days that it affects.
- If you open a day, or press *Start a new day*, while a day has stops and isn't logged, that one waits under *Not logged yet* until you go back to it or discard it.
- A new date for a day that you've logged or opened offers *Move it* and *Log it on both dates*. Either logs the answers on the screen under the new date, replacing any day there, and with both dates the old one keeps the answers that it had. Until you choose, the logbook is unchanged.
- You're warned first if the new date has a day. If that's this same drive, moving leaves one day where there were two. If the old date has since been removed or changed, it's left alone, and the day is logged as usual.
- Once a day has no stops, whatever you tell next is a new drive, and isn't offered as a move.

### Undo

- **Undo and Redo,** above the stops, step through your answers, and never change the logbook. If they bring back an emptied day's stops, it has its date again, and if it was logged, it's the logged day again.
- **Undo that,** in a notice, takes back a logging, unless its date has been changed since. After a move or a copy, it puts both dates back, unless either has been changed since, and offers the choice again, opening that day if you've left it.
- The answers that it takes out of the logbook wait under *Not logged yet*, and unless it opens a day, the one that you've gone on to stays on the screen. They don't wait if you still have them as they were, even if you've given that drive a new date. Undo and Redo leave such a day waiting, until Undo has stepped back to it.
- After a correction, *Undo that* puts the distances back, unless one has been changed again since, or that would now make a short cut. It says so if it can't.

### Examples

- There are four, and the page opens on a sales engineer's school run. They always use the sample county, and get no reminder or warning about a site.
- You can change an example's stops, and nothing that you do to it changes your policy or your logbook. It follows your policy, but once you press its fuel switch, it keeps that choice until you choose an example again.

### Refused numbers

A rate or a mileage that isn't a whole number in its range is refused as you leave its field, and your press goes ahead with the last good figure. A notice says which it was and why, wherever the press leads. It stays for 20 seconds, or until you dismiss it or give that field a good figure.

## Limits

- **Calling a work stop personal can move the claim either way.** Kestrel Foods as a regular workplace, and then a job at Wold Hospital, earns £4.32. Call the first stop an errand, and the same drive earns £5.76, since the hospital is then reached from home.
- **Repricing reaches days that you've already claimed,** in earlier tax years too. A policy and a distance have no date, and your table has one Home and one Office. So the fuel switch above your own day, or correcting your distances after moving house, changes old days.
- **A day that's about to be moved to a later date counts its own miles twice toward the threshold.** Near the threshold, the screen and the copied text show too little until you press *Move it*.
- **A new drive that an earlier release already saved as a logged one is still offered as a move,** since it looks just like a correction of that day. Press *Log it on both dates* to keep both.
- **The table's miles are by the shortest road.** A longer road that you really took only counts if you give the difference as extra miles. They belong to the whole day, so the page can't tell which journey they were on, and any beyond the tenth are private even if they were driven for work.
- **On a day of nothing but errands, the comparison puts the extra miles down to the errands.** The reasons give them apart, and the amount is right.
- **A two-digit year doesn't stop a day from being logged.** If you type one and press *Log this day* at once, you're asked for the year in full, but the day is logged under the last whole date that the field had.
- **The copied text doesn't mark a sample day,** though its miles are made up. It also leaves out the warning that a site used to be regular.
- **A printed logbook has only the table's current page,** of 100 rows at most, under the whole year's total. The CSV has every day.
- **Two places can look exactly alike,** as when their names differ only in the spaces inside them. A name that's only a zero-width space is accepted too, and gets a blank tile. Either can be renamed.
- **Your table is saved with your logbook.** If that can't be read, both are lost. A day that's waiting then shows its stops as unknown places, until places that you add take their positions, so check it before you log it.
- **Two tabs must take turns to save.** If both save within about 5 ms, one change is lost.
- **The page has only been tried in Chromium,** and Stet's pages are experimental.

## The code

    stet prove      # proves the claims
    stet test       # runs the tests, some of them in Chromium
    stet release    # writes the site to site/dist

Everything is in site/src, and app.stet puts the page together.

| Part | Files |
|-|-|
| The policy, the logbook and the tables | rules/ has no vars or views. promises.stet has the claims that compare one day with another, and proofs/ has the longer lemmas. |
| Her unlogged days, also without vars | draft.stet is one day, and desk.stet is all of them with any example. saved_desk.stet is the form that they're saved in, and history.stet is Undo and Redo. |
| What's saved | fleet.stet holds the policy, log.stet the logbook and her table, and workspace.stet the desk. Each keeps its value by way of saving.stet. |
| What isn't saved | calendar.stet has today's date, asking.stet the open question, and screens.stet the screen that's showing. |
| The day on the screen | current.stet says what it is, and figures.stet prices it with and without its errands. |
| What she can do to it | editing.stet changes it, switching.stet brings up another day, and logging.stet logs it. |
| Words and pictures | words.stet, table_words.stet and questions.stet have the wording, report.stet the CSV, and examples.stet the examples. painting.stet colours the miles, and views/ and map/ draw the page. |
| The page tests' helpers | driver.tests has the shared steps and readings, own_driver.tests those for her own table, and old_saves.tests what earlier releases saved. |

The spec functions, and the plain model in rules/model.tests, are kept apart from the code that they check on purpose, however alike they look.

For another sample area, change the places and distances in rules/places.stet, the roads in rules/roads.stet and the drawing in map/. The build refuses a table that has a short cut in it.

The page uses Stet's look, icons, tabs, menus, toasts, tooltips and combobox, and extra/data_table, extra/sortable and extra/undo. It leaves out extra/zoomable, since the whole map fits a phone and its places are buttons. It leaves out widgets/dialog, since a question or a refusal is best seen beside the day, and Undo takes the place of "Are you sure?".
