// Days and seasons. An agreement is the same every year, so neither has a year.

import time

// January is month 1.
pub data Date { month: Int, day: Int }

pub Date is Ordered

const leap_year = 2000

pub fn Date.exists(self) -> Bool { time.Date.of(leap_year, @month, @day) is not none }

// A season lasts until the next one starts, so no day is in two seasons or in none.
pub data Season { name: Text, start: Date }

// Returns the position of the season that a date is in. The seasons may be in any order.
pub fn season_on(seasons: [Season], date: Date) -> Size {
  // If no season has started yet this year, the last one of the year before is still running.
  seasons.find_max_by(season => (season.start <= date, season.start))
    else panic("an agreement has a season")
}
