// The main screen: a day's stops and its sum on one side, and the answer and its reasons on the
// other. Each part has a box of its own, so that a phone can show them in another order.
import ../current
import ../map/map { DayMap }
import ./comparison { Comparison }
import ./day_heading { DayHeading }
import ./explanation { Journeys, Sum }
import ./log_card { LogCard }
import ./question { QuestionCard }
import ./set_aside { SetAside }
import ./stop_list { StopList }
import ./verdict { Verdict }
import ./year { YearSoFar }

pub view DayScreen() {
  live has_miles = not current.trips.is_empty()

  <div class="day-screen">
    <div class="side">
      <div class="part asking">
        <DayHeading/>
        if current.open_interview is some(interview) {
          <QuestionCard interview={interview}/>
        } else if current.trial is none {
          <LogCard/>
        }
        if current.trial is none and not current.set_aside.is_empty() { <SetAside/> }
      </div>
      <div class="part route"><StopList/></div>
      if @has_miles {
        <div class="part money">
          <Sum/>
          if current.policy.fuel == :own { <YearSoFar/> }
        </div>
      }
    </div>
    <div class="side">
      <div class="part answer"><Verdict/><DayMap/></div>
      if @has_miles { <div class="part reasons"><Comparison/><Journeys/></div> }
    </div>
  </div>
}
