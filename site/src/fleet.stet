// The policy that's in force, which is saved in the browser.
import storage
import widgets/toasts
import ./rules/policy { Policy }
import ./saving { lasting_slot }

live earlier = storage.slot("policy", Policy {})
live saved = lasting_slot("policy", @earlier)

pub live policy = @saved.value
pub live is_unreadable = @saved.is_unreadable

pub fn change_policy(change: pure fn(edit Policy)) { @saved.change(change) }

pub action restore_sample() {
  overlap if running

  before = @saved.change(it => replace(edit it, Policy {}))
  if await toasts.show_with_button("The sample policy is back.", "Undo that") {
    // If the policy has been changed again since, the newer change stands.
    @saved.change(it => if it == Policy {} { it = before })
  }
}
