// One of her places, with all its distances.
import icons { Icon }
import ../log
import ../rules/distances { Leg }
import ../rules/own_table { TableRefusal }
import ../rules/places { Place }
import ./corrections { Corrections, Refused }

pub view OwnPlace(place: Place, on.close) {
  live legs = log.names.listed()
    .filter(to => to != place and log.own_distances.knows(place, to))
    .map(to => Leg { from: place, to })

  <section class="panel" aria-labelledby="own-place">
    <div class="row">
      <button class="ghost small" on.click={on.close()}>
        <Icon name={icons.arrow_left}/>"All your places"
      </button>
    </div>
    <h2 id="own-place" tabindex="-1">{log.names.label(place)}</h2>
    if place is :own(at) { <NameAndStanding at={at}/> }
    <h3>"Its distances"</h3>
    <p class="muted">
      "Change any of these, and save them together. A correction reprices the days that you've logged."
    </p>
    <Corrections legs={@legs} is_one_place={true} on.corrected={Window.focus("own-place")}/>
  </section>
}

// Home and Office have no position among her places, so they can't be renamed or put away.
view NameAndStanding(at: Size) {
  var typed: Text? = none
  var refusal: TableRefusal? = none

  live is_put_away = log.names.is_put_away(:own(at))

  fn rename() {
    @refusal = log.change_table(:rename(at, @typed else return))
    if @refusal is none { @typed = none }
  }

  <form class="row" on.submit={rename()}>
    <input
      aria-label="Name"
      autocomplete="off"
      value={@typed else log.names.label(:own(at))}
      on.input={@typed = value}
    />
    <button disabled={@typed is none}>"Rename"</button>
    <button type="button" on.click={@refusal = log.change_table(:put_away(at, not @is_put_away))}>
      if @is_put_away { "Bring it back" } else { "Put it away" }
    </button>
  </form>
  if @refusal is some(refused) { <Refused names={log.names} refusal={refused}/> }
  if @is_put_away {
    <p class="muted" role="status">
      "It's put away, so it isn't offered when you're asked where you went. Your days still have it."
    </p>
  }
}
