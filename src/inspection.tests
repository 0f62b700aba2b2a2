expect parse("2027-01-06 ann passed").line() == "2027-01-06 ann passed"
expect parse(" 2028-02-29 \t Zoë  failed  grip  worn ").line() == "2028-02-29 Zoë failed grip  worn"

expect parse("") fails Mistake.bad_date
expect parse("2027-02-29 ann passed") fails Mistake.bad_date
expect parse("2027-01-06") fails Mistake.bad_name
expect parse("2027-01-06 ann") fails Mistake.bad_outcome
expect parse("2027-01-06 ann fine") fails Mistake.bad_outcome
expect parse("2027-01-06 ann passed a\u{1b}[2Jb") fails Mistake.bad_notes
expect parse("2027-01-06 a\u{0}n passed") fails Mistake.bad_name
