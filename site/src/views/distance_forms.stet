// The forms that add to her table. Each keeps what she typed until it's accepted.
import ../log
import ../rules/distances { Distance, Leg }
import ../rules/names { Names }
import ../rules/own_table { TableRefusal }
import ../rules/places { Place }
import ../table_words
import ./corrections { Corrections, Refused, legs_to_correct }
import ./fields { DistanceField, read_distance }

// This is kept outside the form, so that it's still there after a look at another screen.
var typed = Map<Leg, Text>()

pub view GiveDistance(leg: Leg, hint: Str = "", on.given) {
  var is_sent = false
  var refusal: TableRefusal? = none

  live label = table_words.leg(log.names, leg)

  fn send() {
    (@is_sent, @refusal) = (true, none)
    miles = read_distance(@typed.get(leg) else "") else return
    given = copy leg
    @refusal = log.change_table(:give(Distance { leg, miles }))
    if @refusal is none {
      _ = @typed.swap_remove(given)
      on.given()
    }
  }

  <div class="asked-for" tabindex="-1">
    <form on.submit={send()}>
      <DistanceField
        label={@label}
        hint={hint}
        typed={@typed.get(leg) else ""}
        is_sent={@is_sent}
        on.input={@typed[leg] = value}
      >
        <button class="primary" aria-label="Save {@label}">"Save"</button>
      </DistanceField>
    </form>
    if @refusal is some(refused) {
      <RefusedOrCorrected names={log.names} refusal={refused} on.corrected={@refusal = none}/>
    }
  </div>
}

pub view SetUp(on.given) {
  <GiveDistance
    leg={Leg { from: :home, to: :office }}
    hint="This is your usual commute, one way, by the shortest road."
    on.given={on.given()}
  />
}

pub data NewPlace { name: Text = "", from_home: Text = "", from_office: Text = "" }

pub view AddPlace(edit draft: NewPlace, on.added: Place, on.cancel) {
  var is_sent = false
  var refusal: TableRefusal? = none

  // A refusal can name the new place, though it wasn't added.
  var names_tried = Names()

  fn send() {
    (@is_sent, @refusal, @names_tried) = (true, none, log.names)
    place = @names_tried.add(@draft.name) catch problem {
      @refusal = :name(problem)
      return
    }

    from_home = read_distance(@draft.from_home) else return
    from_office = read_distance(@draft.from_office) else return
    @refusal = log.change_table(:add_place(@draft.name, from_home, from_office))
    if @refusal is none { on.added(place) }
  }

  <div class="asked-for" tabindex="-1">
    <form aria-label="Add a place" on.submit={send()}>
      <label>"Name" <input autofocus autocomplete="off" value={edit @draft.name}/></label>
      <div class="pair">
        <DistanceField
          label="From Home"
          typed={@draft.from_home}
          is_sent={@is_sent}
          on.input={@draft.from_home = value}
        />
        <DistanceField
          label="From Office"
          typed={@draft.from_office}
          is_sent={@is_sent}
          on.input={@draft.from_office = value}
        />
      </div>
      <div class="row">
        <button class="primary">"Add this place"</button>
        <button type="button" class="ghost" on.click={on.cancel()}>"Don't add it"</button>
      </div>
    </form>
    if @refusal is some(refused) {
      <RefusedOrCorrected names={@names_tried} refusal={refused} on.corrected={@refusal = none}/>
    }
  </div>
}

// The old distances are corrected on their own, and then she sends what she typed again. So adding
// to her table never changes a figure, and the correction can be undone like any other.
view RefusedOrCorrected(names: Names, refusal: TableRefusal, on.corrected) {
  live legs = legs_to_correct(refusal)

  <Refused names={names} refusal={refusal}/>
  if not @legs.is_empty() {
    <div class="other-route">
      <p class="muted">
        "Change what you typed. Or if it's right, correct one of these first, and then send it again."
      </p>
      <Corrections
        key={@legs.map(leg => leg.id()).join(",")}
        legs={@legs}
        on.corrected={on.corrected()}
      />
    </div>
  }
}
