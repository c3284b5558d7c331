import ./samples { concert }

fn finds(wanted: Name, written: Name) -> Bool {
  listing = Listing { ..concert(1, 1), city: written, artist: written }
  is_found = Filter { city: wanted, ignores_case: true }.matches(listing)
  expect Filter { artist: wanted, ignores_case: true }.matches(listing) == is_found
  is_found
}

test "every letter finds its other cases, at either end of a name" {
  letters = unicode.case_pairs().map(code => Char.of(u32(code)) else panic("not a character"))
  for pair in letters.chunks(2) {
    expect finds("{pair[0]}x", "{pair[1]}X") and finds("x{pair[0]}", "X{pair[1]}")
  }
}

test "a letter's cases needn't take as many bytes" {
  (a, b) = each(("GIEẞEN", "Gießen"), ("Björ\u{212a}", "björk"), ("Moſſ", "MOSS"))
  expect finds(a, b) and finds(b, a)
}

test "nothing but case is ignored" {
  (a, b) = each(
    ("bjork", "Björk"),
    ("Bjo\u{308}rk", "Björk"),
    ("İzmir", "izmir"),
    ("Iğdır", "IĞDIR"),
    ("Ｏslo", "Oslo"),
    ("Oslo ", "Oslo"),
    ("Oslo", "Oslo Oslo"),
    ("a^", "a~"),
  )
  expect not finds(a, b) and not finds(b, a)
}
