fn clashes(one: Str, other: Str) -> Bool { first_clash([one, other]) is not none }

test clashes {
  "Jo Ann", "Joann"        => true
  "Иван", "ИВАН"           => true
  "Νίκος", "ΝΊΚΟΣ"         => true
  "Yılmaz", "YILMAZ"       => true
  "Ali", "ALİ"             => true
  "\u{1f0}o", "J\u{30c}o"  => true   // only the small letter has a form with its accent built in
  "Strauß", "STRAUSS"      => false  // not letter for letter
  "Sıla", "Sila"           => false
  "İpek", "Ipek"           => false
  "Zoe", "Zoë"             => false
  "Ann", "\u{410}nn"       => false  // a Cyrillic A
  "Ann", "\u{ff21}nn"      => false  // a full-width A
  "Jo-Ann", "Joann"        => false
  "Jo\u{200d}ann", "Joann" => false  // a joiner isn't a space
}

test "in every alphabet, a letter clashes with its other cases" {
  for pair in unicode.case_pairs().chunks(2) {
    letters = pair.map(code => Char.of(u32(code)) else panic("it's a character"))
    expect clashes("{letters[0]}", "{letters[1]}")
  }
}

test "the earliest clash is found, whichever alphabet it's in" {
  expect first_clash(["Işık", "Ali", "ALI", "IŞIK"]) == Clash { earlier: 1, later: 2 }
  expect first_clash(["Işık", "Ali", "IŞIK", "ALI"]) == Clash { earlier: 0, later: 2 }
}
