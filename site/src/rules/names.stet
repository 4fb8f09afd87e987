// What her own places are called. No figure depends on anything here.
import text_search
import unicode
import ./places { Place, sample_label, sample_phrase }

pub const max_name_size = 40

pub type NameProblem = blank | too_long | taken(by: Place)

// Two names that differ only in capitals have the same `likeness`.
data Named { name: Text, likeness: Text, is_put_away: Bool = false }

// The place `:own(n)` is at position n. None is ever taken out, so a day's stops keep their
// meaning.
pub type Names { own: List<Named> = [] }
  claim every named in @own {
    1 <= named.name.char_count() <= max_name_size
      and named.likeness == unicode.name_key(named.name)
      and named.likeness != "home"
      and named.likeness != "office"
  }
  claim every later in 0..@own.size {
    every earlier in 0..later { @own[earlier].likeness != @own[later].likeness }
  }

pub fn Names.new() -> Names { Names {} }

// How many places she has, besides Home and Office.
pub fn Names.count(self) -> Size { @own.size }

pub fn Names.has(self, place: Place) -> Bool {
  if place is :own(at) { at < @own.size } else { place is :home | :office }
}

// An unlogged day is saved apart from the names, so it can outlast them.
pub fn Names.label(self, place: Place) -> Text {
  :own(at) = place else return sample_label(place)
  @own.get(at)?.name else "Unknown place"
}

// The name as it reads in the middle of a sentence.
pub fn Names.phrase(self, place: Place) -> Text {
  if place is :own(_) { @label(place) } else { sample_phrase(place) }
}

pub fn Names.is_put_away(self, place: Place) -> Bool {
  place is :own(at) and (@own.get(at)?.is_put_away else false)
}

// Home and Office, and then the others by name.
pub fn Names.listed(self) -> List<Place> {
  positions = List.filled_by(@own.size, at => at).sorted_by(at => @own[at].likeness[..])
  [Place.home, Place.office] + positions.map(at => Place.own(at))
}

pub fn Names.offered(self) -> List<Place> { @listed().filter(place => not @is_put_away(place)) }

// The offered places whose names have this in them. Those that begin with it come first.
pub fn Names.search(self, typed: Str) -> List<Place> {
  wanted = text_search.fold(unicode.trim(typed))
  found = @offered()
    .map(place => (place, text_search.fold(@label(place))))
    .filter(((_, name)) => name.contains(wanted))
  found.sorted_by(((_, name)) => not name.starts_with(wanted)).map(((place, _)) => place)
}

pub fn Names.add(edit self, typed: Str) -> Place {
  claim if fails { identical(self, old self) }
  claim if succeeds {
    result == :own(old @count()) and @count() == old @count() + 1
  }

  @own.push(@checked(typed, @own.size))
  :own(@own.size - 1)
}

pub fn Names.rename(edit self, at: Size, typed: Str) {
  require at < @own.size
  claim @count() == old @count()
  claim if fails { identical(self, old self) }

  @own[at] = Named { ..@checked(typed, at), is_put_away: @own[at].is_put_away }
}

pub fn Names.set_put_away(edit self, at: Size, is_put_away: Bool) {
  require at < @own.size
  claim @count() == old @count()

  @own[at].is_put_away = is_put_away
}

// The name for the place at this position, which may keep its own with other capitals.
fn Names.checked(self, typed: Str, at: Size) -> Named {
  name = unicode.trim(typed)
  if name.char_count() == 0 { fail NameProblem.blank }
  if name.char_count() > max_name_size { fail NameProblem.too_long }

  likeness = unicode.name_key(name)
  if likeness == "home" { fail NameProblem.taken(:home) }
  if likeness == "office" { fail NameProblem.taken(:office) }
  for other, named in @own {
    if other != at and named.likeness == likeness { fail NameProblem.taken(:own(other)) }
  }

  Named { name, likeness }
}
