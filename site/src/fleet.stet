// The policy that's in force, which is saved in the browser.
import storage
import widgets/toasts
import ./rules/policy { Policy }

// log.stet says why there are two slots.
live earlier = storage.slot("policy", Policy {})
live saved = storage.slot("policy", @earlier.value, area: :unsent)

pub live policy = @saved.value
pub live is_unreadable = @saved.is_unreadable or (@saved.found is none and @earlier.is_unreadable)

pub fn change_policy(change: pure fn(edit Policy)) { @saved.change(change) }

pub action restore_sample() {
  overlap if running

  before = @saved.change(it => replace(edit it, Policy {}))
  if await toasts.show_with_button("The sample policy is back.", "Undo that") {
    // If the policy has been changed again since, the newer change stands.
    @saved.change(it => if it == Policy {} { it = before })
  }
}
