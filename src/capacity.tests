fn flows_at(head: Level, first_row: [Flow]) -> List<Flow>? {
  rows: List<Row> = [Row { level: 1000, flows: first_row }, Row { level: 3000, flows: [100, 201] }]
  water = Water { upstream: 5000 + head, downstream: 5000, inflow: 0 }
  Table { gauge: :head, top_notch: 2, rows }.flows(water)
}

test "a level on a row gets that row, and a shut gate passes nothing" {
  expect flows_at(1000, [50, 100]) == some([0, 50, 100])
  expect flows_at(3000, [50, 100]) == some([0, 100, 201])
}

test "a level between rows is interpolated to the nearest flow" {
  expect flows_at(2000, [50, 100]) == some([0, 75, 151])
  expect flows_at(1019, [50, 100]) == some([0, 50, 101])
}

test "nothing is guessed outside the table" {
  expect flows_at(each(999, 3001), [50, 100]) is none
  expect flows_at(3001, [0, 0]) is none
}

test "nothing flows below a dry first row, even if the head is reversed" {
  expect flows_at(each(999, -2000), [0, 0]) == some([0, 0, 0])
}
