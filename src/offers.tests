// The outcomes of some experiments whose results were worked out separately from this program.

// `values` has a number for each user. They're in the control and the treatment by turns.
pub data Column { name: Text, values: Text }

// golden/before_intervals.json has a checkpoint of the first 60 of these users.
pub const under_way: List<Column> = [
  Column {
    name: "spend",
    values: """
      33 40 23 38 33 34 30 31 35 28 36 35 25 35 40 31 36 43 40 30 35 37 32 29 25 36 39 28 33 27 27
      28 22 29 22 25 35 38 20 37 23 43 37 35 24 27 23 35 30 38 36 37 37 29 23 39 38 28 29 41 32 24
      39 31 36 32 23 42 30 40 34 28 31 39 31 30 31 42 36 35 27 42 32 36 28 35 37 24 30 38 32 37 40
      34 33 34 38 27 37 30 30 33 28 25 25 37 28 25 32 36 40 42 38 42 27 40 30 43 37 34
      """,
  },
  Column {
    name: "calls",
    values: """
      2 2 1 1 2 2 0 1 1 2 0 2 2 1 2 1 0 2 2 2 0 0 0 0 0 2 0 0 1 1 0 1 2 1 1 1 0 0 0 0 1 1 0 1 1 0
      1 0 2 0 0 1 0 2 0 2 1 1 0 0 0 0 0 2 1 1 1 1 0 1 1 1 2 0 0 0 1 0 2 1 1 2 1 0 0 1 2 2 1 0 1 0
      1 2 1 2 1 0 1 1 2 1 1 2 0 0 0 1 1 1 2 1 2 2 2 1 1 0 0 1
      """,
  },
]
