// One of her places, with all its distances.
import icons { Icon }
import ../log
import ../rules/distances { Leg }
import ../rules/places { Place }
import ./corrections { Corrections }

pub view OwnPlace(place: Place, on.close) {
  live legs = log.names.listed()
    .filter(to => to != place and log.own_distances.knows(place, to))
    .map(to => Leg { from: place, to })

  <section class="panel" aria-labelledby="own-place">
    <div class="row">
      <button class="ghost small" on.click={on.close()}>
        <Icon name={icons.arrow_left}/>"All your places"
      </button>
    </div>
    <h2 id="own-place" tabindex="-1">{log.names.label(place)}</h2>
    <p class="muted">
      "Change any of these, and save them together. A correction reprices the days that you've logged."
    </p>
    <Corrections legs={@legs} is_one_place={true} on.corrected={Window.focus("own-place")}/>
  </section>
}
