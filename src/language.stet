// German and English, and how each writes numbers and dates.
import json { Json }
import time
import unicode
import ./grades { Credits, Grade, Places }

pub type Language = de | en

pub type Phrase = Text where not looks_blank(it), "can't be blank"

// Pasted text often brings along more than spaces, such as a zero-width space or a direction mark.
pub fn is_invisible(char: Char) -> Bool { char.is_space() or unicode.is_default_ignorable(char) }

pub fn looks_blank(text: Str) -> Bool { unicode.trim_where(text, is_invisible).is_empty() }

// Something that the office has worded in both languages.
pub data Words { de: Phrase, en: Phrase }

pub Words is Json

pub fn Language.pick(self, de: Str, en: Str) -> Text {
  match self {
    :de => de
    :en => en
  }
}

pub fn Language.say(self, words: Words) -> Text { @pick(words.de, words.en) }

// Takes digits that have a decimal point.
pub fn Language.number(self, digits: Str) -> Text { @pick(digits.replace(".", ","), digits) }

pub fn Language.credits(self, credits: Credits) -> Text {
  @number(credits.text().without_trailing_zeros())
}

// Shows at least `places` decimals, and more if the grade has them, so it never drops a digit.
pub fn Language.grade(self, grade: Grade, places: Places = 1) -> Text {
  (whole, decimals) = grade.text().without_trailing_zeros().cut('.')
  @number("{whole}.{(decimals else "").pad_end(places, '0')}")
}

const months: List<(Text, Text)> = [
  ("Januar", "January"),
  ("Februar", "February"),
  ("März", "March"),
  ("April", "April"),
  ("Mai", "May"),
  ("Juni", "June"),
  ("Juli", "July"),
  ("August", "August"),
  ("September", "September"),
  ("Oktober", "October"),
  ("November", "November"),
  ("Dezember", "December"),
]

pub fn Language.date(self, date: time.Date) -> Text {
  (de, en) = months[date.month - 1]
  @pick("{date.day}. {de} {date.year}", "{date.day} {en} {date.year}")
}

expect Language.de.grade(2) == "2,0"
expect Language.en.grade(1.15) == "1.15"
expect Language.de.grade(1.5, places: 2) == "1,50"
expect Language.de.credits(7.5) == "7,5"
expect Language.en.credits(180) == "180"

test "every passing grade is printed with all of its digits, in both languages" {
  places = each(1, 2, 3)
  for units in 1000..=4000 {
    var digits = "{units}"
    while digits.size > 1 + places and digits.ends_with("0") { _ = digits.pop() }
    expect Language.en.grade(Grade.units(units), places) == "{digits[..1]}.{digits[1..]}"
    expect Language.de.grade(Grade.units(units), places) == "{digits[..1]},{digits[1..]}"
  }
}

test "a date has its month in words" {
  date = time.Date { year: 2026, month: 3, day: 1 }
  expect Language.all.map(language => language.date(date)) == ["1. März 2026", "1 March 2026"]
}
