// Days and seasons. An agreement is the same every year, so neither has a year.

import time

// January is month 1.
pub data Date { month: Int, day: Int }

pub Date is Ordered

const leap_year = 2000

pub fn Date.exists(self) -> Bool {
  claim result == @is_real()

  time.Date.of(leap_year, @month, @day) is not none
}

// A season lasts until the next one starts, so no day is in two seasons or in none.
pub data Season { name: Text, start: Date } where start.exists()

// Returns the position of the season that a date is in. The seasons may be in any order.
pub fn season_on(seasons: [Season], date: Date) -> Size {
  proved require date.is_real(), seasons.size >= 1
  claim is_running(seasons, result, date)

  // If no season has started yet this year, the last one of the year before is still running.
  seasons.find_max_by(season => (season.start <= date, season.start))
    else panic("an agreement has a season")
}

pub spec fn Date.is_real(self) -> Bool {
  1 <= @month <= 12 and 1 <= @day <= [31, 29, 31, 30, 31, 30, 31, 31, 30, 31, 30, 31][@month - 1]
}

// No season started more recently than this one.
pub spec fn is_running(seasons: [Season], season: Int, date: Date) -> Bool {
  0 <= season < seasons.size and every other in seasons {
    days_since(seasons[season].start, date) <= days_since(other.start, date)
  }
}

// Only the order of these matters, so every month is given 31 days.
spec fn days_since(start: Date, date: Date) -> Int {
  days = (date.month - start.month) * 31 + date.day - start.day
  if days >= 0 { days } else { days + 12 * 31 }
}
