// Why comparing two names' foldings is the same as comparing them a letter at a time.
part of listing

proof fn folds_each_letter(a: Str, b: Str) {
  claim (unicode.folded(a) == unicode.folded(b))
    == are_same_but_for_case(a.char_list(), b.char_list())

  forms.mapping_matches_utf8(:fold, a)
  forms.mapping_matches_utf8(:fold, b)
  prove utf8_chars(unicode.folded(a)) == folded_codes(a.char_list()) by {
    unfold unicode.folded(a) 1
  }

  prove utf8_chars(unicode.folded(b)) == folded_codes(b.char_list()) by {
    unfold unicode.folded(b) 1
  }

  utf8_back(unicode.folded(a), unicode.folded(b))
  folds_each_code(a.char_list(), b.char_list())
}

spec fn folded_codes(letters: [Char]) -> List<Int> {
  forms.apply_mapping(:fold, letters.map(letter => Int(letter)))
}

proof fn folds_each_code(a: [Char], b: [Char]) {
  claim (folded_codes(a) == folded_codes(b)) == are_same_but_for_case(a, b)

  forms.equals_no_case_iff_folds_equal(a.map(letter => Int(letter)), b.map(letter => Int(letter)))
}
