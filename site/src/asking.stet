// The question that she has opened. It refers to a stop by its position, so whatever changes the
// stops has to end it or ask another.
import ./log
import ./rules/interview { Interview }

pub var interview: Interview? = none

pub live is_about_sample_place =
  @interview?.place() is some(place) and not log.names.has(place) and place is not :own(_)

pub fn ask(next: Interview?) { @interview = next }

pub fn end() { @interview = none }
