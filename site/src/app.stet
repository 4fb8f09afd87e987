// A company car guide, which separates a day's business miles from its commuting and its errands.
import icons { Icon }
import site
import widgets/tooltips
import ./rules/promises
import ./views/day_screen { DayScreen }

const config = site.Config { base: "./" }

view Page() {
  <header class="masthead">
    <h1><Icon name={icons.signpost}/>"Which miles can I claim?"</h1>
  </header>
  <main><DayScreen/></main>
  <tooltips.Tooltips/>
}
