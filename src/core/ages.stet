// Ages and birthdays.
import time { Date }

pub type Age = Int where 0 <= it <= 150

// A date as the number YYYYMMDD. These sort as dates do, and adding `one_year` gives the same day a
// year later, with no special case for February 29.
pub type DayKey = Int where 0 <= it <= 9999_12_31

pub const one_year = 1_00_00

pub fn day_key(date: Date) -> DayKey { date.year * one_year + date.month * 100 + date.day }

// Someone born on February 29 turns a year older on March 1 in other years.
pub fn has_reached(born: Date, age: Age, today: Date) -> Bool {
  claim result
    == (today.year > born.year + age
      or today.year == born.year + age and today.month > born.month
      or today.year == born.year + age and today.month == born.month and today.day >= born.day)

  day_key(born) + age * one_year <= day_key(today)
}

// The first day on which someone has reached `age`, or none if that's after the year 9999.
pub fn birthday(born: Date, age: Age) -> Date? {
  claim (result is none) == (born.year + age > 9999)
  claim if result is some(first) {
    every day: Date {
      has_reached(born, age, day) == (day_key(day) >= day_key(first))
    }
  }

  year = try time.Year.of(born.year + age)
  if born.day > time.days_in_month(year, born.month) { return Date { year, month: 3, day: 1 } }
  Date { year, month: born.month, day: born.day }
}
