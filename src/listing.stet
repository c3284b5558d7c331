// Concert listings, and the order in which they're shown.
part proofs/listing

import time { Date }
import unicode
import unicode/forms

pub type Id = Int where it >= 0

// A name is printed as it is, so it can't hold anything that would break a line or a terminal.
pub type Name = Text where is_name(it)

fn is_name(text: Str) -> Bool {
  not text.is_blank() and not text.chars.any(char => char.is_unsafe_to_print())
}

pub data Listing { id: Id, date: Date, city: Name, artist: Name }

// A place in the order of listings. The id breaks ties between equal dates.
pub type Position = (Date, Id)

pub fn Listing.position(self) -> Position { (@date, @id) }

// What a visitor is looking for. Both dates are included, and a part that's none matches anything.
pub data Filter {
  city: Name? = none,
  artist: Name? = none,
  from: Date? = none,
  to: Date? = none,

  // `browse` always sets this. An earlier build's tokens lack it, and so keep the pages they had.
  ignores_case: Bool = false,
}

// Whether these match one letter for one letter, by Unicode's simple case folding.
pub spec fn are_same_but_for_case(a: [Char], b: [Char]) -> Bool {
  a.size == b.size
    and every at in 0..a.size { unicode.fold_char(a[at]) == unicode.fold_char(b[at]) }
}

fn Filter.is_same_name(self, wanted: Str, found: Str) -> Bool {
  claim result
    == if @ignores_case {
      are_same_but_for_case(wanted.char_list(), found.char_list())
    } else {
      wanted == found
    }

  proof folds_each_letter(wanted, found)
  if not @ignores_case { return wanted == found }

  // Folding a long start that many names share is slow, and the last letter rules most of them out.
  last_letter(wanted) == last_letter(found) and unicode.equals_no_case(wanted, found)
}

fn last_letter(name: Str) -> Char? {
  claim result == name.char_list().last().map(letter => unicode.fold_char(letter))

  var rest = name
  last = try rest.next_back()
  proof utf8_chars_cut(name, rest.size)
  unicode.fold_char(last)
}

pub fn Filter.matches(self, listing: Listing) -> Bool {
  // The claims about pages all call this. A listing is left out only for one of these reasons.
  claim result
    == not ((@city is some(city) and not @is_same_name(city, listing.city))
      or (@artist is some(artist) and not @is_same_name(artist, listing.artist))
      or (@from is some(first) and listing.date < first)
      or (@to is some(last) and listing.date > last))

  // No search, not even an earlier build's, finds a name that differs by more than case.
  claim if result and @city is some(city) {
    are_same_but_for_case(city.char_list(), listing.city.char_list())
  }

  claim if result and @artist is some(artist) {
    are_same_but_for_case(artist.char_list(), listing.artist.char_list())
  }

  (@city is not some(city) or @is_same_name(city, listing.city))
    and (@artist is not some(artist) or @is_same_name(artist, listing.artist))
    and (@from is not some(first) or first <= listing.date)
    and (@to is not some(last) or listing.date <= last)
}

// Whether these are one search that ignores case, with its names capitalized in two ways.
pub spec fn Filter.is_recapitalized_as(self, other: Filter) -> Bool {
  @ignores_case
    and other == Filter { ..self, city: other.city, artist: other.artist }
    and is_recapitalized(@city, other.city)
    and is_recapitalized(@artist, other.artist)
}

spec fn is_recapitalized(name: Name?, other: Name?) -> Bool {
  if name is some(a) and other is some(b) {
    are_same_but_for_case(a.char_list(), b.char_list())
  } else {
    name is none and other is none
  }
}

expect Name.of("Sigur Rós") is not none
expect Name.of(each("", "  ", "two\nlines", "a\ttab")) is none
