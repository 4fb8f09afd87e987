// The card that asks about a stop.
import icons { Icon }
import ../asking
import ../current
import ../editing
import ../log
import ../questions { Choice }
import ../rules/interview { Answer, Interview }
import ../words
import ./place_picker { PlacePicker }

// The focus follows the questions, so that a screen reader reads each one out.
pub fn open(interview: Interview) {
  asking.ask(interview)
  Window.focus("question")
}

pub fn give(answer: Answer) {
  editing.answer(answer)
  Window.focus(if current.open_interview is none { "day-title" } else { "question" })
}

pub view QuestionCard(interview: Interview) {
  <section class="panel question" aria-labelledby="question">
    <small>"Stop {interview.at + 1}"</small>
    <h2 id="question" tabindex="-1">{questions.heading(log.names, interview, current.day)}</h2>
    if questions.guidance(interview) is some(guidance) { <p class="muted">{guidance}</p> }
    if current.reminder is some(last) { <p class="reminder">{words.reminder(log.names, last)}</p> }
    if interview.question == :which_place {
      <PlacePicker here={current.day.place_before(interview.at)} on.pick={give(:place(value))}/>
    }
    for choice in questions.choices(interview, current.day) { <ChoiceButton choice={choice}/> }
    <Exits interview={interview}/>
  </section>
}

view ChoiceButton(choice: Choice) {
  <button
    class="choice"
    aria-label={choice.label}
    aria-description={choice.hint}
    on.click={give(choice.answer)}
  >
    <strong>{choice.label}</strong>
    <small>{choice.hint}</small>
  </button>
}

view Exits(interview: Interview) {
  live is_about_place = interview.question == :which_place

  if not @is_about_place or not current.day.stops.is_empty() {
    <div class="row">
      if not @is_about_place {
        <button class="ghost small" on.click={open(interview.back())}>
          <Icon name={icons.arrow_left}/>"Back"
        </button>
      }
      if @is_about_place and interview.is_at_end(current.day) {
        <button class="primary finish" on.click={give(:finished)}>
          "Home, and that was the day"
        </button>
      } else {
        <button class="ghost small end" on.click={give(:finished)}>"Cancel"</button>
      }
    </div>
  }
}
