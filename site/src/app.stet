// A company car guide, which separates a day's business miles from its commuting and its errands.
import icons { Icon }
import site
import widgets/tabs
import widgets/toasts
import widgets/tooltips
import ./fleet
import ./log
import ./rules/logbook { Logbook }
import ./rules/promises  // Nothing calls these, but importing them has them proved.
import ./screens { Screen }
import ./views/day_screen { DayScreen }
import ./views/distances_screen { DistancesScreen }
import ./views/logbook_screen { LogbookScreen }
import ./views/policy_screen { PolicyScreen }
import ./views/refused_numbers { RefusedNumbers }
import ./workspace

const config = site.Config { base: "./" }

// No screen can put a day in the logbook except by way of the rules that these keep.
claim never uses Logbook.set_day except [Logbook.log, Logbook.remove, Logbook.undo]

view Page() {
  <header class="masthead">
    <h1><Icon name={icons.signpost}/>"Which miles can I claim?"</h1>
    <tabs.Tabs
      id="screens"
      aria-label="Screens"
      items={Screen.all}
      selected={screens.shown}
      on.select={screens.show(value)}
    >
      view label(screen) { {screen.label} }
    </tabs.Tabs>
  </header>
  <main>
    if fleet.is_unreadable {
      <Lost>"Your saved policy couldn't be read, so the sample is being used."</Lost>
    }
    if log.is_unreadable {
      <Lost>
        "Your logbook couldn't be read, so the year's miles start from 0, and any places of your own are missing."
      </Lost>
    }
    if workspace.is_unreadable {
      <Lost>"Your unlogged answers couldn't be read, so an example is shown instead."</Lost>
    }
    <tabs.Panel id="screens">
      match screens.shown {
        :day => <DayScreen/>
        :logbook => <LogbookScreen/>
        :policy => <PolicyScreen/>
        :distances => <DistancesScreen/>
      }
    </tabs.Panel>
    <p class="small-print">
      "The sample county and policy are made up, and this isn't tax advice. Your answers stay in this browser."
    </p>
  </main>
  <RefusedNumbers/>
  <toasts.ToastList/>
  <tooltips.Tooltips/>
}

view Lost(children: view()) {
  <p class="alert warning lost" role="alert">children()</p>
}
