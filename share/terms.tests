expect name_key(" Caisse  de\u{a0}RETRAITE ") == name_key("caisse de retraite")

test "no kind of spacing makes a name another investor's" {
  gap = each("", "\t", "\u{ad}", "\u{2009}", "\u{200b}", " \u{200b}", "\u{202f}", "\u{3000}")
  expect name_key("Alder{gap}Life") == name_key("Alder Life")
}

test "names that differ in a letter, a digit or their order are different investors" {
  names = [
    "Alder", "Alder I", "Alder II", "Alder Ⅲ", "Alder 1", "Alder 2", "Alder 12", "Alder 21",
    "Adler", "Маи", "Май", "カス", "ガス", "ガース", "कम", "काम", "कीम",
  ]
  expect Set.of(names.map(name => name_key(name))).size == names.size
}

test "other spellings of the same letters and digits are one investor" {
  (one, other) = each(
    ("Fund I-A", "Fund IA"),
    ("Älder-I", "Alder I"),
    ("Alder™", "Alder"),
    ("L\u{2bc}Aune", "L'Aune"),
    ("L´Aune", "L'Aune"),
    ("Ørsted Łódź", "Orsted Lodz"),
    ("Işık", "IŞIK"),
    ("Große Œuvre", "GROSSE OEUVRE"),
    ("Fir Ⅱ", "Fir II"),
    ("ｶﾞｽ", "ガス"),
  )
  expect name_key(one) == name_key(other)
}

// The other planes have no characters yet, or only private ones.
const planes = [0, 1, 2, 3, 14]

fn characters(plane: Int) -> List<Char> {
  List.filled_by(0x1_0000, i => plane * 0x1_0000 + i).filter_map(code => Char.of(code))
}

fn is_of_class(c: Char, class: Str) -> Bool { unicode.category(c).label.starts_with(class) }

test "every letter and digit makes another name, and no other character does" {
  plain = name_key("Alder Life")
  for c in characters(planes[each(0..planes.size)]) {
    // Some of Unicode's letters are only an accent, an apostrophe or a stroke that joins two
    // others.
    is_only_a_sign = unicode.nfkd("{c}").trim().chars.all(part => {
      is_of_class(part, "M")
        or (part is '\u{2b0}'..='\u{2ff}' | '\u{640}' and unicode.script(part) is :common)
    })

    counts = (is_of_class(c, "L") or is_of_class(c, "N"))
      and not (is_only_a_sign or unicode.is_default_ignorable(c))
    expect (c, name_key("Alder {c}Life") != plain) == (c, counts)
    expect (c, name_key("{c}").is_empty()) == (c, not counts)
  }
}

test "no letter's case matters, and its accents only do if it isn't Latin" {
  for c in characters(planes[each(0..planes.size)]).filter(unicode.is_letter) {
    (key, parts) = (name_key("{c}"), unicode.nfd("{c}"))
    for spelling in [unicode.upper("{c}"), unicode.lower("{c}"), parts] {
      expect (c, name_key(spelling)) == (c, key)
    }

    if parts.char_count() > 1 and parts.chars.first() is some(bare) {
      expect (c, name_key("{bare}") == key) == (c, unicode.script(c) is :latin)
    }
  }
}

test "every full-width form is its plain character" {
  plain = each(0x21..=0x7e)
  expect Char.of(plain + 0xfee0).map(c => name_key("A{c}"))
    == Char.of(plain).map(c => name_key("A{c}"))
}
