# Which Miles Can I Claim

A company car guide. It asks about a day's stops in order, and separates business travel from commuting and personal detours. You get an explained claim or, with a company fuel card, the amount that you owe for private fuel.

It's a web page with no server, written in Stet, whose pages are experimental. It has only been tried in Chromium.

    stet run --watch    # serves it at http://127.0.0.1:8080 (needs Node 22.15 or later)
    stet prove          # proves the claims
    stet test           # runs the tests, some of them in Chromium
    stet release        # writes the site to site/dist

## Using it

- **The day** opens on a sales engineer's school run, which is one of four examples. Change its stops, or press *Work out my own day* and answer the questions. On a sample day, the map colours every mile by the table, and can replay the drive or leave the errands out.
- **An example** is only for trying things, and nothing that you do to it changes your policy or your logbook. It follows your policy, but once you press the fuel switch above it, it keeps that choice until you choose an example again. Above your own day, the switch changes your policy.
- **Logbook** keeps your days, prices each tax year in date order, and downloads it as CSV. If you open one of them, or press *Start a new day*, while a day has stops and isn't logged, that day waits under *Not logged yet* until you go back to it or discard it.
- **A new date** for a day that you've logged or opened offers *Move it* and *Log it on both dates*. Either logs the answers on the screen under the new date, replacing any day there, and with both dates the old one keeps the answers that it had. You're warned first if the new date has a day. If that's this same drive, moving leaves one day where there were two. Until you choose, the logbook is unchanged, so the figure on the screen still counts the old date's miles. If the old date has since been removed or changed, it's left alone, and the day is logged as usual.
- **Once a day has no stops,** whatever you tell next is a new drive, and isn't offered as a move. If Undo or Redo brings the old stops back, it's the logged day again.
- **Undo that**, in the notice, takes back a logging, unless its date has been changed since. The answers that it takes out of the logbook wait under *Not logged yet*, and the day that you've gone on to stays on the screen. They don't wait if you still have them as they were, even if you've given that drive a new date. After a move or a copy, it puts both dates back and offers the choice again, unless either has been changed since. The Undo above the stops never changes the logbook, and leaves such a day waiting until it has stepped back to it.
- **Policy** has the rules in words, and lets you change the rates, the threshold, the commuting deduction and who pays for fuel.
- **A number that's refused** as you leave its field isn't used, and your press goes ahead with the last good figure. A notice says which it was and why, wherever the press leads. It stays for 20 seconds, or until you dismiss it or give that field a good figure.
- **Distances** has the two tables that every figure comes from, which are your own and the sample county's.

The sample county and policy are made up, and this isn't tax advice. Everything is saved in your browser, where it outlasts a crash, and nothing is sent anywhere.

## Your own places

- **Two tables.** Yours starts with Home, Office and the miles between them, which are your usual commute. A day uses yours or the sample's, and you choose before its first stop. Once yours is set up, a new day starts with it, and the logbook marks the sample's days. Examples always use the sample. Both kinds of day share one logbook, policy and yearly mileage. Your days have no map. The CSV's last column, "Table", says "Own" or "Sample" for every day.
- **Add a place** under Distances, or when you're asked where you went, with its miles from Home and from Office. A name has 1 to 40 characters, without the spaces at its ends, and differs from all your others by more than capitals. One that matches a sample place's is still a different place. When you're asked, you can type to find any place, and the tiles are for Home, Office and the ten that you were at last.
- **Rename** a place, and it changes everywhere. **Put it away,** and it's only left out of the choices until you bring it back. Nothing deletes one, and Home and Office can't be renamed or put away.
- **Miles are asked for when they're needed,** and never guessed. A distance is a whole number from 1 to 999, and is the same both ways. A day needs each leg as you drove it, and each leg of the same day without its personal stops. Until it has them all, it has no figures and can't be logged, but it can wait.
- **No short cuts.** A distance is refused if it would make a way round, through any number of your places, shorter than a direct distance. Equal is allowed. The refusal names both routes, and you can correct either there. If you correct an old distance to make room for a new one, save the correction first, and then the new one.
- **Corrections** to a place's distances are accepted or refused as a whole, and reprice the logged days. *Undo that* puts them back, unless one has been changed again since, or that would now make a short cut. It says so if it can't.

## Extra miles

- **A day has one figure** for what you drove beyond the table's distances, as when a road was closed. It's under the stops once there is one, with either table and on examples. It's a whole number from 0 to 999. Anything else is refused with a reason, and the last good figure stays.
- **The fleet allows a tenth.** On a day that has business miles, the extra miles are business, up to a tenth of the day's miles by the table, rounded down. That's the day without its personal stops, so that no errand earns anything. Any beyond that are private, and on a day with no business miles they all are. The business ones count toward the year, and are priced like any others.
- **It's one of the day's answers,** so it's saved, logged, moved and set aside with the day, and the Undo above the stops takes it back. A correction or a new deduction can change how many are allowed. It changes no distance in either table.
- **It stays when the stops change,** even when you change the only stop or put an example's stops back, but a day with no stops has 0. So the day without its errands has the same extra miles, unless every stop was an errand.
- **The reasons and the copied text** say how many were allowed, and why. The coloured comparison draws them after the drive home, and the map leaves them out. The CSV's "Extra miles" has the figure that you gave, which its other columns already include.

## The sample policy

The brief leaves these open, so they're this page's choices.

- A day starts and ends at home. Its work stops cut it into journeys, and each is judged as if it had been driven directly. Whatever the personal stops add is **private**. Extra miles are judged last, for the day as a whole.
- Travel between home and a regular workplace is **commuting**. The office is always regular. A site becomes so when you work there two days a week or more, for more than 24 months. That's asked once a day for each site, and each logged day keeps its own answer.
- When you're asked about a site, the page shows your last answer and its date. That's the one on the latest logged day before this one, in any tax year, that has work there. If it was regular and this day says temporary, the claim has a warning and the day's row in the logbook is marked. Postings do end, so your answer stands and no figure changes. Examples get no reminder or warning.
- Travel between workplaces is **business**. So is travel between home and a temporary one, less the usual commute on each such journey. In the sample county that's 13 miles.
- A break at home is a personal stop. Being called out again after work starts a new trip, which has its own deduction.
- If you buy the fuel, you claim 18p for each of the year's first 10,000 business miles, and 12p after that. With a fuel card, you owe 15p for each commuting or private mile.
- Unless you choose a date, a day has the one on which you tell its first stop. That date goes with the day's last stop, and comes back if Undo brings the stop back. One that you chose stays, and opening a day from the logbook or from *Not logged yet* counts as choosing its date. The page can't tell whether you're correcting that day or starting another, so for another, press *Start a new day* or change the date. A date that an earlier release left on the screen counts as chosen.
- A day after today, by your device's clock, can be worked out but not logged, and nothing can be moved or copied to its date. One that's already in the logbook still counts, and can be removed, or moved to a date that's allowed.
- The year starts on 6 April. Its mileage is the earlier days in the logbook, plus any that you enter as not being in it. A date has one logged day at most.
- The logbook keeps answers and not prices. So changing the policy, or logging an earlier day, reprices the days that it affects.
- Miles and pence are whole numbers, so nothing is rounded but the tenth for extra miles.
- The policy says how many of a journey's miles are of each kind, and not which ones. Where the pictures put each colour within a journey is only an illustration.

## Limits

- **Calling a work stop personal can move the claim either way.** Kestrel Foods as a regular workplace, and then a job at Wold Hospital, earns £4.32. Call the first stop an errand, and the same drive earns £5.76, since the hospital is then reached from home.
- **A change of policy reprices every logged day,** in earlier tax years too, even those that you've already claimed. The fuel switch above your own day is such a change.
- **A day that's about to be moved to a later date counts its own miles twice toward the threshold.** Near the threshold, the screen and the copied text show too little until you press *Move it*.
- **On a day of nothing but errands, the comparison puts the extra miles down to the errands.** The reasons give them apart, and the amount is right.
- **A two-digit year doesn't stop a day from being logged.** If you type one and press *Log this day* at once, you're asked for the year in full, but the day is logged under the last whole date that the field had.
- **The copied text doesn't mark a sample day,** though its miles are made up. It also leaves out the warning that a site used to be regular.
- **A printed logbook has only the table's current page,** of 100 rows at most, under the whole year's total. The CSV has every day.
- **Two places can look exactly alike,** as when their names differ only in the spaces inside them. A name that's only a zero-width space is accepted too, and gets a blank tile. Either can be renamed.
- **The table's miles are by the shortest road.** A longer road that you really took, such as a motorway or a diversion, only counts if you give the difference as extra miles. They belong to the whole day, so the page can't tell which journey they were on, and any beyond the tenth are private even if they were driven for work.
- **Moving house would reprice old days.** Your table has one Home and one Office, and a distance has no date, so a correction applies to every logged day.
- **Your table is saved with your logbook.** If that can't be read, both are lost. A day that's waiting then shows its stops as unknown places, until places that you add take their positions, so check it before you log it.
- **Two tabs must take turns to save.** If both save within about 5 ms, one change is lost.

## What's proved

These hold for the sample's table and any table of your own, any day that the table has the distances for, any figure for extra miles, any logbook, any policy that can be entered and any point in the year. They say nothing about a calculation that stops with an error (a panic), as one would if a sum overflowed. The files are in site/src/rules.

| A day's miles and money | Where |
|-|-|
| **Business, commuting and private miles add up exactly to the miles driven,** for each journey, day and tax year, and none is negative. A day's and a year's include the extra miles. | `journeys`, `split_day` and `Split` in journeys.stet, `priced_year` in logbook.stet |
| The private miles are just those that the personal stops added, and the extra miles that aren't allowed. | `split_day` in journeys.stet |
| Travel between workplaces is all business, and between home and a regular one none is. Between home and a temporary one, in either direction, just the chosen deduction comes off. | `business_miles` and `miles_deducted` in journeys.stet |
| The office is a regular workplace. A site is one just when you work there two days a week or more, for more than 24 months. No place is both regular and temporary on one day. | `Stop.role` in stops.stet, `a_place_has_one_standing` in day.stet |
| **Extra miles are business up to a tenth** of the day's miles by the table without its personal stops, rounded down. On a day with no business miles, none are. They never lower that day's claim or change its commuting, and a day with none has just the miles of its journeys. | `split_day` in journeys.stet, `extra_miles_are_fair_to_both_sides` in promises.stet |
| **Adding a personal stop never increases the claim.** Wherever you add it, the claim and the business miles stay the same, and the amount owed doesn't fall. Changing a work stop into a personal one is another matter (see Limits). | `an_errand_never_pays` and `an_answered_errand_never_pays` in promises.stet |
| Adding a personal stop to a logged day changes no year's claim, lowers no year's amount owed, and moves no day toward the threshold. | `a_logged_errand_never_pays` in promises.stet |
| The same day without its errands has the same business miles, commuting and claim. Its only private miles are extra miles that aren't allowed. | `only_private_miles_go_with_the_errands` in promises.stet |
| **Only the miles beyond the threshold get the new rate.** A day's claim equals its business miles priced one at a time, and so does a tax year's. | `Statement` in money.stet, `priced_year` in logbook.stet |
| With a fuel card nothing is claimed, and what's owed for a day or a year is its commuting and private miles at the private rate. | The same |
| The amounts in "The sum" add up to the total under them. Each is one kind of mile at that kind's rate. | `Statement` in money.stet, `sum_lines` in ../words.stet |
| A claim never exceeds the miles driven at the higher rate. A day whose only work is at one regular workplace earns nothing. | `only_driven_miles_count` and `a_commute_never_pays` in promises.stet |

| Your answers and your logbook | Where |
|-|-|
| A stop is recorded with the place and the reason that you gave, and the other stops keep their places, reasons and order. Work at a site isn't recorded until the day has an answer about how much you work there. | `Interview.hear` in interview.stet |
| A day's extra miles stay when a stop is added, changed, moved or removed, but a day with no stops has none. | `Day` in day.stet, `Interview.hear` in interview.stet |
| A tax year runs from 6 April to 5 April. It has each of its logged days once, in date order, priced for that day's own stops and extra miles. Its totals are the sums of its days. | `tax_year`, `entries` and `priced_year` in logbook.stet |
| The miles that count toward the threshold before a day are those that you entered for its tax year, plus the business miles of that year's earlier logged days. That's so whether or not the day itself is logged. | `miles_before` and `priced_year` in logbook.stet |
| Logging, moving or copying a day is refused just when its date is after today or it lacks a distance. Only logging, removing and Undo change which day a date has. | `Logbook.log` in logbook.stet, and ../app.stet |
| Logging or removing a day changes no other date's answers. A move also empties the old date, unless that has been changed since.\* | `Logbook.log` and `Logbook.remove` in logbook.stet |
| Straight after a day is logged, moved or copied, *Undo that* puts every date in the logbook back. Later on, it never overwrites a date that holds something else by then. | `one_undo_is_enough` and `Logbook.undo` in logbook.stet |
| When you open a day or start a new one, any day that isn't logged at that moment\* keeps its answers, and the date that it would be moved from. | `Desk.open` and `Desk.start_new_day` in ../desk.stet |
| ***Undo that* never loses a day's answers.** Afterward they're on the screen, waiting or in the logbook,\* under their own date, or else one that you gave that same drive. The day on the screen and those that were waiting keep their dates and answers. Undoing a move or a copy from another day opens it instead, by the rule above. | `Desk.take_back` in ../desk.stet |
| **Logging a new drive never removes another date's day.** What you tell on a day with no stops has no date to be moved from, and more answers or a new date don't give it one. That Undo and Redo don't either is only tested. | `Desk.change_day`, `Desk.choose_date` and `a_new_drive_removes_no_other_day` in ../desk.stet |
| A day whose last stop you remove keeps its date just if you chose it, or opened the day. No other answer changes a day's date, and one that has none takes today's with its first stop. | `Desk.change_day`, `Desk.choose_date` and `Desk.open` in ../desk.stet |
| Your last answer about a site comes from the latest earlier logged day that has work there. A day disagrees with it just when that answer was regular, and the day has the site as temporary. | `last_answer` and `no_longer_regular` in logbook.stet |

\* These rules ask whether the logbook has a day with exactly these answers, and that look-up (`Logbook.has`) is only tested. So it isn't proved that your changes to a logged day count as unlogged, that a move notices a changed date, or that answers which don't wait after *Undo that* are really in the logbook.

| Distances and places | Where |
|-|-|
| **No table ever has a short cut,** through any number of places, however it's added to, corrected, undone or read back. Each distance is from 1 to 999, and the same both ways. | `Distances` in distances.stet, and places.stet for the sample |
| The check for short cuts refuses a change only if it really makes one, and finds that route and its miles. Otherwise it takes the distances that it's given, and alters no others. A refused change leaves your table as it was. That the miles you type reach this check, and that a good distance isn't refused for some other reason, is only tested. | `Distances.with_all` in distances.stet, own_table.stet |
| **Every logged day has all its distances,** and no figure uses one that isn't in the table. The sample has every distance. | `Logbook` in logbook.stet, `leg_miles` in journeys.stet, sample.stet |
| **Adding, renaming or putting away a place, or giving a missing distance, changes no logged day's miles** of any kind, under any deduction. Nor does it change a year's amount, or move a day toward the threshold. | `Logbook.change_table` in logbook.stet, `a_bigger_table_reprices_nothing` in promises.stet |
| The distances that a day asks for are just the missing ones, each once, for the day as you drove it and without its personal stops. One that's marked as not driven wasn't. Once you've given them all, the day can be priced. | `gaps` in needs.stet, `her_answers_are_enough` in promises.stet |
| A place's name has 1 to 40 characters, and no two differ only in capitals. No change to your table leaves it with fewer places. | `Names` in names.stet, own_table.stet |

## What's only tested

The proofs end where the page begins. None says which values a screen hands to the rules, or what it draws.

- That the screens use the policy, the date and the day that you chose. After every event of the page tests, three `tested claim`s in current.stet check that the journeys and the extra miles come to the answer, that a logged day is worth the same on both screens, and that the open question is about a position in the day.
- That nothing done to an example changes your policy or your logbook. A test presses each of its buttons, and compares what's saved.
- That the page remembers which logged day is on the screen, and so offers a move from the right date. A test shuffles new dates, changes, Undo, reloads and visits to other days, and expects the drive to be in the logbook once.
- That Undo and Redo bring back an emptied day's date and where it was logged. That *Undo that* hands the right day to its rule, that the day doesn't wait if it's still on the screen, and that Undo and Redo then leave it waiting.
- That you're warned just when a move would leave you with fewer days.
- That each refused number's reason is in view on a phone after your next press, and that the press goes ahead, by mouse or by touch.
- That the reminder, the warning and the mark are shown, and that examples have none.
- That a day is priced by its own table, that a new day starts with the right one, that the sample's days are marked, and that the forms keep what you typed and send it for the right leg.
- That the field for extra miles changes the day that's on the screen, that Undo takes it back, and that the reasons, the comparison and the CSV give the right figures for them. That a day which an earlier release saved reads as having none.
- That a good name is accepted, that renaming or putting away touches just that place, and finding a place by typing.
- That a correction saves the miles that you typed, that its Undo puts back the old ones, and that your table reads back as it was saved.
- That 200 places with names of 40 characters fit a phone. Their speed was only measured by hand: with 1,000 distances and 250 logged days, each step took under 0.1 s in Chromium on a desktop.
- Which answer each button gives, as that "More than 24 months" means a long posting.
- The wording, including the labels in "The sum", and writing pence as pounds.
- That "today" is the device's date, that a day gets the right date when the page is left open, and that whatever a button does to saved work can be undone.
- That saves outlast a crash. The tests check where things are saved, and killing a real browser was only tried by hand.
- The map and the other pictures, saving, Undo, the CSV and the list of tax years. Page tests compare the figures that are shown with answers that were worked out by hand.
- That the claims' own definitions mean what this page says. rules/model.tests compares generated logbooks with a separate, plain version of the sample policy's rules, for both kinds of day. rules/distances.tests compares the search for a short cut with trying every way round. The sample's distances are compared with the roads.

## What's checked as it runs

- Saved data is refused if a rate or a mileage is out of range, if a day contradicts itself about a site or has extra miles but no stops, if your table breaks one of its rules, or if a logged day lacks a distance, and the page says so. A number that's typed is refused if it's out of range.
- A change to a stop at a position that the day doesn't have panics, and leaves the day as it was.

## The code

In site/src, rules/ has the rules, with no vars or views, and rules/proofs/ has the lemmas for the logbook and the search for a short cut. desk.stet has the days that she's working on, and where each was logged. current.stet, fleet.stet and log.stet hold the state, words.stet, table_words.stet and questions.stet the wording, and views/ and map/ draw it. For another sample area, change the places and distances in rules/places.stet, the roads in rules/roads.stet and the drawing in map/. `stet prove` refuses a table that has a short cut in it.

It uses Stet's look, icons, tabs, menus, toasts, tooltips and combobox, and extra/data_table, extra/sortable and extra/undo. It leaves out extra/zoomable, since the whole map fits a phone and its places are buttons, and widgets/dialog, since a question or a refusal is best seen beside the day, and Undo takes the place of "Are you sure?".
