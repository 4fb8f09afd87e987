// The main screen: a day's stops on one side, and what they come to on the other.
import ../current
import ../examples
import ./explanation { Journeys, Sum }
import ./verdict { Verdict }

pub view DayScreen() {
  <div class="day-screen">
    <div class="telling">
      <h2>{current.example.title}</h2>
      <p>{examples.story(current.example)}</p>
    </div>
    <div class="results">
      <Verdict/>
      <Journeys/>
      <Sum/>
    </div>
  </div>
}
