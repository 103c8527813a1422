const seasons: List<Season> = [
  Season { name: "winter", start: Date { month: 11, day: 15 } },
  Season { name: "spring", start: Date { month: 3, day: 1 } },
  Season { name: "summer", start: Date { month: 6, day: 20 } },
]

fn season_name(month: Int, day: Int) -> Text {
  seasons[season_on(seasons, Date { month, day })].name
}

test season_name {
  1, 1   => "winter"
  2, 29  => "winter"
  3, 1   => "spring"
  6, 19  => "spring"
  6, 20  => "summer"
  11, 14 => "summer"
  11, 15 => "winter"
  12, 31 => "winter"
}

test "a date exists if any year has it" {
  expect Date { month: 2, day: 29 }.exists()
  (month, day) = each((2, 30), (4, 31), (0, 1), (13, 1), (1, 0), (Int.max_value(), Int.min_value()))
  expect not Date { month, day }.exists()
}
