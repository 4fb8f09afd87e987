// The page-wide notices that say which number was refused, and why. The press that leaves a field
// may take the field off the screen, or be far from it, so its own message isn't enough.
import widgets/toasts

// `at` renews the notice for a repeat.
data RefusedNumber { key label: Text, reason: Text, at: Moment }

// Each field's latest.
var refused: List<RefusedNumber> = []

pub fn report(label: Str, typed: Str, advice: Str) {
  withdraw(label)
  reason = "{quoted(typed)} wasn't used. {advice}"
  @refused.push(RefusedNumber { label, reason, at: Clock.now() })
}

pub fn withdraw(label: Str) { @refused.retain(it => it.label != label) }

// A long paste would push the reason off a phone's screen.
fn quoted(typed: Str) -> Text {
  shown = typed.first_bytes(20)
  if typed.is_empty() { "a blank" } else if shown == typed { "“{typed}”" } else { "“{shown}…”" }
}

pub view RefusedNumbers() {
  for number in @refused { <Notice number={number}/> }
}

// Only a toast with a button goes when its task is stopped, as this is by a good figure.
view Notice(number: RefusedNumber) {
  task show {
    restart on number

    text = "{number.label}: {number.reason}"
    _ = await toasts.show_with_button(text, "OK", kind: :error, duration: 20s)
    withdraw(number.label)
  }
}
