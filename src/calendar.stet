// Dates are those of the site, in China Standard Time, which has no daylight saving.
import error
import time { Date }

const site_offset = 8h
const first_year = 1900

pub fn today() -> Date { time.date(Clock.now() + site_offset) }

// Fails with 400 unless `day` could be the date of something that has happened. A slip such as 0227
// for 2027 would otherwise put a new load before all of its pier's readings.
pub fn check_has_come(field: Str, day: Date) {
  if day > today() {
    fail error.with_field(error.bad_request("can't be in the future"), field)
  }

  if day.year < first_year {
    fail error.with_field(error.bad_request("can't be before {first_year}"), field)
  }
}

// Writes a date as YYYY-MM-DD for an error's message, which takes numbers but not dates or text.
pub fn spell(date: Date) -> error.Sentence {
  "{date.year}-{date.month / 10}{date.month % 10}-{date.day / 10}{date.day % 10}"
}
