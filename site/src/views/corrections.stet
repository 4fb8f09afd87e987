// The form that corrects some distances together, and the notice that says why one was refused.
import text_search
import ../log
import ../rules/distances { Distance, Leg }
import ../rules/names { Names }
import ../rules/own_table { TableRefusal }
import ../table_words
import ./fields { DistanceField, read_distance }

const most_without_search = 12

// The legs of both routes that she has already given, and so could correct.
pub fn legs_to_correct(refusal: TableRefusal) -> List<Leg> {
  :short_cut(found) = refusal else return []
  found.legs().filter(leg => log.own_distances.knows(leg.from, leg.to))
}

pub view Refused(names: Names, refusal: TableRefusal) {
  <p class="alert danger" role="alert">{table_words.refusal(names, refusal)}</p>
}

// With `is_one_place`, the legs all start from the same place, which isn't repeated.
pub view Corrections(legs: List<Leg>, is_one_place: Bool = false, on.corrected) {
  var typed = Map<Leg, Text>()
  var search = ""
  var is_sent = false
  var refusal: TableRefusal? = none

  // A refusal brings in the rest of its two routes, which are then corrected with the others.
  var brought_in = List<Leg>()

  // A search never hides a distance that she has changed.
  live shown = legs.filter(leg => {
    words = if is_one_place { log.names.label(leg.to) } else { table_words.leg(log.names, leg) }
    @typed.has(leg) or text_search.contains(words, @search.trim())
  })

  fn send() {
    (@is_sent, @refusal) = (true, none)
    var changed = List<Distance>()
    for leg, text in @typed {
      miles = read_distance(text) else return
      if miles != log.own_distances.get(leg.from, leg.to) { changed.push(Distance { leg, miles }) }
    }

    if not changed.is_empty() { @refusal = log.correct(changed) }
    if @refusal is some(refused) {
      listed = legs + @brought_in
      @brought_in += legs_to_correct(refused)
        .filter(leg => not listed.any(it => it.joins_same_places(leg)))
    } else {
      (@typed, @brought_in, @is_sent) = (Map(), [], false)
      on.corrected()
    }
  }

  <form aria-label="Correct distances" on.submit={send()}>
    if legs.size > most_without_search {
      <input
        type="search"
        aria-label="Find a distance"
        placeholder="Find a place by typing"
        value={edit @search}
        on.keydown.enter.prevent={}
      />
    }
    <div class="legs" class.long={legs.size > most_without_search}>
      for leg in @shown key leg.id() {
        <LegField leg={leg} is_short={is_one_place} typed={edit @typed} is_sent={@is_sent}/>
      }
      if @shown.is_empty() {
        <p class="muted">"There's no distance to a place of that name."</p>
      }
    </div>
    if @refusal is some(refused) { <Refused names={log.names} refusal={refused}/> }
    if not @brought_in.is_empty() {
      <p class="muted">
        "These are part of the routes too, and you can correct them at the same time."
      </p>
      <div class="legs">
        for leg in @brought_in key leg.id() {
          <LegField leg={leg} is_short={false} typed={edit @typed} is_sent={@is_sent}/>
        }
      </div>
    }
    <div class="row">
      <button class.primary={is_one_place} disabled={@typed.is_empty()}>"Save corrections"</button>
    </div>
  </form>
}

view LegField(leg: Leg, is_short: Bool, edit typed: Map<Leg, Text>, is_sent: Bool) {
  miles = log.own_distances.get(leg.from, leg.to) else return

  <DistanceField
    label={table_words.leg(log.names, leg)}
    caption={if is_short { some("To {log.names.label(leg.to)}") } else { none }}
    typed={@typed.get(leg) else "{miles}"}
    is_sent={is_sent}
    on.input={@typed[leg] = value}
  />
}
