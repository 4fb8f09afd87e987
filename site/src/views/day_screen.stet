// The main screen: a day's stops on one side, and what they come to on the other.
import ../current
import ../fleet
import ../map/map { DayMap }
import ./comparison { Comparison }
import ./day_heading { DayHeading }
import ./explanation { Journeys, Sum }
import ./log_card { LogCard }
import ./question { QuestionCard }
import ./stop_list { StopList }
import ./verdict { Verdict }
import ./year { YearSoFar }

pub view DayScreen() {
  <div class="day-screen">
    <div class="telling">
      <DayHeading/>
      if current.open_interview is some(interview) {
        <QuestionCard interview={interview}/>
      } else if current.trial is none {
        <LogCard/>
      }
      <StopList/>
    </div>
    <div class="results">
      <Verdict/>
      <DayMap/>
      if not current.trips.is_empty() {
        <Comparison/>
        <Journeys/>
        <div class="columns">
          if fleet.policy.fuel == :own { <YearSoFar/> }
          <Sum/>
        </div>
      }
    </div>
  </div>
}
