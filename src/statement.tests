expect parse_inspection("2027-01-06 ann passed").line() == "2027-01-06 ann passed"

expect parse_inspection(" 2028-02-29 \t Zoë  failed  grip  worn ").line()
  == "2028-02-29 Zoë failed grip  worn"

expect parse_inspection("") fails Mistake.bad_date
expect parse_inspection("2027-02-29 ann passed") fails Mistake.bad_date
expect parse_inspection("2027-01-06") fails Mistake.bad_name
expect parse_inspection("2027-01-06 ann") fails Mistake.bad_outcome
expect parse_inspection("2027-01-06 ann fine") fails Mistake.bad_outcome
expect parse_inspection("2027-01-06 ann passed a\u{1b}[2Jb") fails Mistake.bad_notes
expect parse_inspection("2027-01-06 a\u{0}n passed") fails Mistake.bad_name

// Unicode's spaces, from its own list, and the two characters of no width that the rule adds.
const spaces = "\t\n\u{b}\u{c}\r \u{85}\u{a0}\u{1680}\u{2028}\u{2029}\u{202f}\u{205f}\u{3000}"
  + "\u{2000}\u{2001}\u{2002}\u{2003}\u{2004}\u{2005}\u{2006}\u{2007}\u{2008}\u{2009}\u{200a}"
  + "\u{200b}\u{feff}"

test "a cabin that's recorded for has no kind of space anywhere in its name" {
  space = each(spaces.char_list())
  name = each("{space}C-12", "C{space}12", "C-12{space}")
  expect parse_recorded_cabin(name) fails Mistake.bad_name
}

test "a cabin may be recorded for under any printable name that has no kind of space" {
  refused = spaces.char_list()
  for code in u32(0)..0x10000 {
    char = Char.of(code) else continue
    if not refused.has(char) and not char.is_unsafe_to_print() {
      expect parse_recorded_cabin("C{char}") == "C{char}"
    }
  }
}
