// The main screen: a day's stops and its sum on one side, and the answer and its reasons on the
// other. Each part has a box of its own, so that a phone can show them in another order.
import ../current
import ../map/map { DayMap }
import ./comparison { Comparison }
import ./day_heading { DayHeading }
import ./explanation { Journeys, Sum }
import ./log_card { LogCard }
import ./missing { Missing }
import ./question { QuestionCard }
import ./set_aside { SetAside }
import ./stop_list { StopList }
import ./verdict { Verdict }
import ./year { YearSoFar }

pub view DayScreen() {
  live with_miles = if current.figures is some(it) and it.as_driven.statement.split.total() > 0 {
    some(it)
  } else {
    none
  }

  <div class="day-screen">
    <div class="side">
      <div class="part asking">
        <DayHeading/>
        if current.open_interview is some(interview) {
          <QuestionCard interview={interview}/>
        } else if current.trial is none {
          <LogCard/>
        }
        if current.trial is none and not current.waiting.is_empty() { <SetAside/> }
      </div>
      <div class="part route"><StopList/></div>
      if @with_miles is some(figures) {
        <div class="part money">
          <Sum drive={figures.as_driven}/>
          if current.policy.fuel == :own { <YearSoFar statement={figures.as_driven.statement}/> }
        </div>
      }
    </div>
    <div class="side">
      <div class="part answer">
        if current.figures is some(figures) {
          <Verdict statement={figures.as_driven.statement}/>
        } else {
          <Missing/>
        }
        if current.day.source == :sample { <DayMap/> }
      </div>
      if @with_miles is some(figures) {
        <div class="part reasons">
          <Comparison figures={figures}/><Journeys drive={figures.as_driven}/>
        </div>
      }
    </div>
  </div>
}
