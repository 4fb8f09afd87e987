# Which Miles Can I Claim

A company car guide. It asks about a day's stops in order, and separates business travel from commuting and personal detours. You get an explained claim or, with a company fuel card, the amount that you owe for private fuel.

It's a web page with no server, written in Stet, whose pages are experimental. It has only been tried in Chromium.

    stet run --watch    # serves it at http://127.0.0.1:8080 (needs Node 22.15 or later)
    stet prove          # proves the claims
    stet test           # runs the tests, some of them in Chromium
    stet release        # writes the site to site/dist

## Using it

- **The day** opens on a sales engineer's school run, which is one of four examples. Change its stops, or press *Work out my own day* and answer the questions. The map colours every mile, and can replay the drive or leave the errands out.
- **Logbook** keeps your days, prices each tax year in date order, and downloads it as CSV.
- **Policy** has the rules in words, and lets you change the rates, the threshold, the commuting deduction and who pays for fuel.
- **Distances** is the table that every figure comes from.

The county and the policy are made up, and this isn't tax advice. You can't add places of your own on the page. Everything is saved in your browser, and nothing is sent anywhere.

## The sample policy

The brief leaves these open, so they're this page's choices.

- A day starts and ends at home. Its work stops cut it into journeys, and each is judged as if it had been driven directly. Whatever the personal stops add is **private**.
- Travel between home and a regular workplace is **commuting**. The office is always regular. A site becomes so when you work there two days a week or more, for more than 24 months. That's asked once a day for each site, and each logged day keeps its own answer.
- Travel between workplaces is **business**. So is travel between home and a temporary one, less the usual 13-mile commute on each such journey.
- A break at home is a personal stop. Being called out again after work starts a new trip, which has its own deduction.
- If you buy the fuel, you claim 18p for each of the year's first 10,000 business miles, and 12p after that. With a fuel card, you owe 15p for each commuting or private mile.
- The year starts on 6 April. Its mileage is the earlier days in the logbook, plus any that you enter as not being in it. A date has one logged day at most.
- The logbook keeps answers and not prices. So changing the policy, or logging an earlier day, reprices the days that it affects.
- Miles and pence are whole numbers, so nothing is rounded.

## What's proved

These hold for any list of stops, any policy that can be entered and any point in the year. As with every claim in Stet, they say nothing about a call that panics, as one would if a sum overflowed.

| Rule | Where, in site/src/rules |
|-|-|
| **Business, commuting and private miles add up exactly to the miles driven,** and none is negative. The private miles are just those that the personal stops added. | `split_day` and `Split` in journeys.stet |
| **Adding a personal stop never increases the claim.** Wherever it goes, the claim and the business miles stay the same, and the amount owed doesn't fall. | `an_errand_never_pays` in promises.stet, `Day.insert` in day.stet |
| **Only the miles beyond the threshold get the new rate.** A claim equals its business miles priced one at a time, and so does the total for a run of days. | `statement` in money.stet, `price_in_order` in logbook.stet |
| With a fuel card nothing is claimed, and what's owed is the commuting and private miles at the private rate. | `statement` in money.stet |
| A claim never exceeds the miles driven at the higher rate, and a day whose only work is at the office earns nothing. | promises.stet |
| A site isn't regular at one of a day's stops and temporary at another. | `Day` in day.stet |
| In the table of distances, no detour is a short cut. | places.stet |

## What's only tested

- Which workplaces are regular, and how many of a journey's miles each deduction makes commuting.
- Finding a tax year's days, putting them in order, and counting the miles before a date.
- The questions, the wording, the map and the other pictures, saving, Undo and the CSV. Page tests compare the figures that are shown with answers that were worked out by hand.

The policy says how many of a journey's miles are of each kind, and not which ones. Where the pictures put each colour within a journey is only an illustration.

## The code

In site/src, rules/ has the rules, with no vars or views. current.stet, fleet.stet and log.stet hold the state, words.stet and questions.stet the wording, and views/ and map/ draw it. For another area, change the places and distances in rules/places.stet, the roads in rules/roads.stet and the drawing in map/. `stet prove` refuses a table that has a short cut in it.

It uses Stet's look, icons, tabs, menus, toasts and tooltips, and extra/data_table, extra/sortable and extra/undo. It leaves out extra/zoomable, since the whole map fits a phone and its places are buttons, and widgets/dialog, since a question is best seen beside the map, and Undo takes the place of "Are you sure?".
