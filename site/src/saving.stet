// How the policy, the logbook and the desk are each kept in the browser.
import json { Json }
import storage

// Only the area `:unsent` outlasts a browser that's killed. Earlier releases saved in the ordinary
// one, so what's in `earlier` stands until the first change, and is never written again.
//
// The caller opens that slot itself, since Stet only guards a slot's name against being changed if
// `storage.slot` is given it as a literal.
pub helper lasting_slot<T: Json + Copy + Owned>(
  key: Str,
  earlier: storage.slot<T>,
  on.outside_change,
) {
  live slot =
    storage.slot(key, earlier.value, area: :unsent, on.outside_change: on.outside_change())

  pub live value = @slot.value
  pub live is_unreadable = @slot.is_unreadable or (@slot.found is none and earlier.is_unreadable)

  pub fn set(value: T) { @slot.set(value) }

  pub fn change<R: Owned, E>(make_change: pure fn(edit T) -> R fails E) -> R fails E {
    @slot.change(make_change)
  }
}
