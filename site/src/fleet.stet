// The policy that's in force, which is saved in the browser.
import storage
import ./rules/policy { Policy }

live saved = storage.slot("policy", Policy {})

pub live policy = @saved.value
pub live is_unreadable = @saved.is_unreadable

pub fn change_policy(change: pure fn(edit Policy)) { @saved.change(change) }
