// The main screen: a day's stops on one side, and what they come to on the other.
import ../current
import ../map/map { DayMap }
import ./comparison { Comparison }
import ./day_heading { DayHeading }
import ./explanation { Journeys, Sum }
import ./question { QuestionCard }
import ./stop_list { StopList }
import ./verdict { Verdict }

pub view DayScreen() {
  <div class="day-screen">
    <div class="telling">
      <DayHeading/>
      if current.open_interview is some(interview) { <QuestionCard interview={interview}/> }
      <StopList/>
    </div>
    <div class="results">
      <Verdict/>
      <DayMap/>
      if not current.trips.is_empty() {
        <Comparison/>
        <Journeys/>
        <Sum/>
      }
    </div>
  </div>
}
