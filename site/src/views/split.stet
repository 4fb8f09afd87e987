// The three kinds of mile, which have the same colours wherever they're shown.
import ../painting { Use, miles_of }
import ../rules/journeys { Split }

// The three figures, written as a sum.
pub view SplitSum(split: Split) {
  <dl class="split-sum">
    for use in Use.all {
      <div class="use-{use.name}">
        <dt>{use.label}</dt><dd>{miles_of(split, use).with_commas()}</dd>
      </div>
    }
    <div class="driven"><dt>"Miles driven"</dt><dd>{split.total().with_commas()}</dd></div>
  </dl>
}

// A badge for each kind of mile that there's any of.
pub view SplitBadges(split: Split) {
  <span class="miles-badges">
    for use in Use.all if miles_of(split, use) > 0 {
      <MilesBadge use={use} miles={miles_of(split, use)}/>
    }
  </span>
}

pub view MilesBadge(use: Use, miles: Int) {
  <span class="miles-badge use-{use.name}">"{miles} {use.name}"</span>
}
