// The outcomes of some experiments whose results were worked out separately from this program.

// `values` has a number for each user. They're in the control and the treatment by turns.
pub data Column { name: Text, values: Text }

// golden/before_intervals.json has a checkpoint of the first 60 of these users.
pub const under_way: List<Column> = [
  Column {
    name: "spend",
    values: """
      33 40 23 38 33 34 30 31 35 28 36 35 25 35 40 31 36 43 40 30 35 37 32 29 25 36 39 28 33 27 27
      28 22 29 22 25 35 38 20 37 23 43 37 35 24 27 23 35 30 38 36 37 37 29 23 39 38 28 29 41 32 24
      39 31 36 32 23 42 30 40 34 28 31 39 31 30 31 42 36 35 27 42 32 36 28 35 37 24 30 38 32 37 40
      34 33 34 38 27 37 30 30 33 28 25 25 37 28 25 32 36 40 42 38 42 27 40 30 43 37 34
      """,
  },
  Column {
    name: "calls",
    values: """
      2 2 1 1 2 2 0 1 1 2 0 2 2 1 2 1 0 2 2 2 0 0 0 0 0 2 0 0 1 1 0 1 2 1 1 1 0 0 0 0 1 1 0 1 1 0
      1 0 2 0 0 1 0 2 0 2 1 1 0 0 0 0 0 2 1 1 1 1 0 1 1 1 2 0 0 0 1 0 2 1 1 2 1 0 0 1 2 2 1 0 1 0
      1 2 1 2 1 0 1 1 2 1 1 2 0 0 0 1 1 1 2 1 2 2 2 1 1 0 0 1
      """,
  },
]

// `logins` is only shown to be within 1 of the control once all 200 users have counted.
pub const slow_to_clear: List<Column> = [
  Column {
    name: "spend",
    values: """
      24 35 26 33 26 35 30 44 27 34 28 36 33 30 31 40 25 45 26 40 35 42 33 42 20 36 36 39 26 32 39
      32 36 38 32 38 38 44 40 40 22 32 26 46 20 41 35 40 31 28 23 47 37 48 25 46 21 35 29 44 21 38
      30 47 20 44 28 41 22 42 36 33 32 43 28 41 39 46 40 44 32 48 22 41 32 33 35 35 26 31 23 38 29
      36 38 45 28 36 23 45 29 45 32 34 30 48 21 48 32 28 32 31 31 38 21 32 36 43 23 36 33 36 28 31
      36 28 40 47 33 46 23 30 22 29 22 43 25 37 22 32 33 45 26 37 25 30 27 42 20 37 31 41 31 39 24
      29 35 28 30 34 29 31 27 42 32 30 36 41 27 39 29 34 37 35 23 32 34 31 28 46 24 47 29 38 25 42
      37 34 22 36 34 32 29 43 30 36 28 47 35 36
      """,
  },
  Column {
    name: "logins",
    values: """
      9 8 16 20 22 15 20 11 26 6 22 24 21 13 18 14 11 11 9 13 10 23 8 12 6 22 18 13 18 21 23 10 7
      22 20 5 16 13 11 17 9 5 22 24 17 5 16 14 8 10 7 5 9 20 19 16 16 20 24 14 16 13 11 16 14 12
      17 12 17 10 13 25 21 18 22 8 9 11 5 10 23 16 15 19 10 10 16 3 8 10 10 6 5 24 25 19 11 12 22
      16 17 16 16 13 27 7 6 28 11 6 18 9 10 14 11 26 11 19 25 7 11 8 19 11 13 23 22 6 7 19 12 25 4
      20 10 6 22 6 4 18 24 16 9 17 6 17 12 7 18 12 8 21 4 21 21 14 17 28 13 18 5 22 24 19 17 12 17
      24 21 7 13 14 16 10 22 17 18 9 25 16 5 18 5 5 9 18 9 23 21 14 15 8 11 24 8 23 6 8 14 10
      """,
  },
  Column {
    name: "logins_before",
    values: """
      8 10 18 17 24 18 18 10 24 9 25 22 23 16 20 13 12 11 12 16 9 22 10 14 6 22 21 16 17 24 21 7
      10 21 17 7 15 16 8 14 9 6 25 24 19 8 13 15 6 11 8 7 10 17 21 17 17 21 25 16 15 12 10 16 17
      15 14 13 17 7 15 25 24 18 24 8 11 13 6 12 20 15 12 16 13 13 14 6 9 13 12 6 6 21 25 16 9 15
      25 18 19 17 15 16 24 6 5 25 10 7 17 12 8 17 8 25 8 17 23 9 13 11 22 14 11 23 23 5 9 20 15 22
      5 21 8 8 21 9 5 21 23 13 12 18 9 14 9 10 16 13 11 20 5 24 24 15 15 25 15 20 8 20 23 19 19 9
      16 23 20 9 15 17 14 11 22 14 17 10 25 13 7 20 5 5 10 19 10 21 19 11 15 7 14 25 10 20 8 5 12
      10
      """,
  },
  Column {
    name: "calls",
    values: """
      2 1 0 0 0 0 0 1 1 1 2 0 0 1 1 0 2 0 1 1 0 1 1 0 1 0 1 0 0 1 1 0 1 1 1 2 2 1 1 1 0 1 0 0 0 0
      1 0 2 2 0 2 1 1 1 0 1 1 2 1 1 1 0 0 2 1 2 0 0 1 1 1 2 2 0 0 1 0 2 0 1 2 1 0 1 0 0 0 1 2 2 0
      2 1 1 1 0 0 0 0 0 0 1 1 2 0 2 2 2 1 2 1 0 0 0 1 0 1 1 0 0 1 1 0 0 0 1 0 0 2 1 0 0 1 0 1 1 0
      0 0 1 1 1 1 2 1 0 0 0 2 1 2 0 2 1 2 0 0 0 0 0 2 0 2 2 1 1 1 0 2 1 0 1 1 1 2 1 0 0 1 1 1 2 1
      0 1 1 2 1 2 1 2 2 1 0 2 1 0 1 1
      """,
  },
]

// 29 users have `losses`, and 30 have an unusual number of `cards`.
pub const rare_events: List<Column> = [
  Column {
    name: "spend",
    values: """
      21 42 24 44 28 28 24 32 21 34 21 43 29 40 33 30 33 33 40 43 39 42 37 32 23 36 39 40 20 31 31
      39 30 29 30 35 36 45 24 29 25 32 21 39 38 29 25 38 24 33 29 32 38 46 27 35 35 35 40 34 33 31
      35 30 24 45 24 44 31 39 40 36 25 31 20 33 35 31 20 34 28 39 37 46 34 43 32 30 29 41 26 36 20
      40 27 48 20 36 34 35 28 33 20 43 40 37 27 29 30 46 39 36 23 42 25 35 35 29 40 28
      """,
  },
  Column {
    name: "fraud",
    values: """
      0 0 0 0 0 0 0 0 0 0 0 0 0 0 0 0 0 0 0 0 0 0 0 0 0 0 0 0 0 0 0 0 0 0 0 0 0 0 0 0 0 0 0 0 0 0
      0 0 0 0 0 0 0 0 0 0 0 0 0 0 0 0 0 0 0 0 0 0 0 0 0 0 0 0 0 0 0 0 0 0 0 0 0 0 0 0 0 0 0 0 0 0
      0 0 0 0 0 0 0 0 0 0 0 0 0 0 0 0 0 0 0 0 0 0 0 0 0 0 0 0
      """,
  },
  Column {
    name: "active",
    values: """
      0 0 1 0 1 1 1 1 1 1 1 1 1 1 1 1 1 1 1 1 1 1 1 1 1 1 1 1 1 1 1 1 1 1 1 1 1 1 1 1 1 1 1 1 1 1
      1 1 1 1 1 1 1 1 1 1 1 1 1 1 1 1 1 1 1 1 1 1 1 1 1 1 1 1 1 1 1 1 1 1 1 1 1 1 1 1 1 1 1 1 1 1
      1 1 1 1 1 1 1 1 1 1 1 1 1 1 1 1 1 1 1 1 1 1 1 1 1 1 1 1
      """,
  },
  Column {
    name: "losses",
    values: """
      5 5 5 5 5 5 5 5 5 5 5 5 5 5 5 5 5 5 5 5 5 5 5 5 5 5 5 5 5 0 0 0 0 0 0 0 0 0 0 0 0 0 0 0 0 0
      0 0 0 0 0 0 0 0 0 0 0 0 0 0 0 0 0 0 0 0 0 0 0 0 0 0 0 0 0 0 0 0 0 0 0 0 0 0 0 0 0 0 0 0 0 0
      0 0 0 0 0 0 0 0 0 0 0 0 0 0 0 0 0 0 0 0 0 0 0 0 0 0 0 0
      """,
  },
  Column {
    name: "cards",
    values: """
      2 3 4 2 3 4 2 3 4 2 3 4 2 3 4 2 3 4 2 3 4 2 3 4 2 3 4 2 3 4 1 1 1 1 1 1 1 1 1 1 1 1 1 1 1 1
      1 1 1 1 1 1 1 1 1 1 1 1 1 1 1 1 1 1 1 1 1 1 1 1 1 1 1 1 1 1 1 1 1 1 1 1 1 1 1 1 1 1 1 1 1 1
      1 1 1 1 1 1 1 1 1 1 1 1 1 1 1 1 1 1 1 1 1 1 1 1 1 1 1 1
      """,
  },
]

// Everyone who was treated joined, and waited longer.
pub const longer_waits: List<Column> = [
  Column {
    name: "joined",
    values: """
      0 1 0 1 0 1 0 1 0 1 0 1 0 1 0 1 0 1 0 1 0 1 0 1 0 1 0 1 0 1 0 1 0 1 0 1 0 1 0 1 0 1 0 1 0 1
      0 1 0 1 0 1 0 1 0 1 0 1 0 1 0 1 0 1 0 1 0 1 0 1 0 1 0 1 0 1 0 1 0 1
      """,
  },
  Column {
    name: "wait",
    values: """
      20 24 16 14 14 18 16 24 15 16 17 24 13 21 14 16 12 21 13 15 18 24 12 21 19 22 20 22 15 22 19
      23 15 16 16 16 18 23 14 18 15 22 13 22 15 24 17 24 13 14 18 19 12 19 12 24 14 21 11 21 13 15
      20 14 18 14 17 18 10 22 16 20 14 19 16 15 19 20 15 16
      """,
  },
]

// Each word is one user's `saved`, `saved_before` and `complaint`, or - if they have no row. The
// first text is the control group, and the second the treatment.
pub const summed_from_transactions: List<Text> = [
  """
    20,30,0 57,49,0 5,10,0 57,51,0 2,12,0 0,0,0 13,,0 71,55,0 15,,0 0,33,0 40,22,0 33,31,1 29,41,0
    67,54,0 52,42,0 - - 21,40,0 1,11,0 25,22,1 5,25,0 31,16,0 - 1,11,0 - 73,60,0 0,0,0 62,0,1 -
    0,0,0 34,34,0 46,59,0 36,35,0 19,16,0 1,10,0 51,60,0 64,46,0 - 37,40,0 45,49,0 - 63,,0 -
    13,0,0 0,0,0 - 0,17,0 0,0,0 22,25,0 17,21,0 54,42,0 8,15,0 21,22,0 1,,0 71,57,0 - 0,0,0
    16,23,0 - 22,32,0 22,12,0 - 10,14,0 5,15,0 40,,0 56,55,0 60,54,0 - 26,42,1 46,,0 71,54,0 0,0,0
    15,0,0 - 24,13,0 9,,0 44,51,0 23,42,0 28,21,0 - 0,0,0 2,18,0 - 40,20,0 26,18,0 - 0,0,0 1,14,0
    20,31,0 20,,0 33,38,0 21,40,0 0,0,0 - - 58,48,0 25,31,0 - 20,38,0 - 50,44,0 64,54,0 56,57,0
    32,43,0 0,0,0 30,42,0 23,41,0 38,46,0 11,,0 40,42,0 11,18,1 - 77,58,0 45,51,0 34,35,0 - 50,,0
    28,35,0 61,59,0 4,14,0 35,41,0 56,57,0 10,16,0 31,49,0 - 10,26,0 30,27,1 7,21,0 1,0,0 - 3,10,0
    53,59,0 14,13,0 55,48,0 0,0,0 5,11,0 - 15,8,0 - 58,41,0 4,15,0 35,34,0 62,46,0 27,41,0 -
    32,18,1 19,25,1 - 78,60,0 0,0,0 - 1,,0 9,5,0 43,25,0 7,9,0 16,9,0 - - 32,0,0 - 25,15,0 74,60,0
    38,,0 - 0,0,0 - 56,56,0 0,0,0 1,20,0 58,57,0 54,46,0 16,29,0 40,32,1 31,,0 62,45,0 - 24,42,0 -
    4,19,0 0,0,0 - 41,,0 12,9,0 - 27,15,0 27,7,0 - 25,35,0 0,0,0 - 60,44,0 49,41,0 65,52,0 6,21,0
    0,0,0 21,18,0 32,29,0 0,0,0 27,30,0 9,20,0
    """,
  """
    - 38,47,0 64,46,0 - 42,49,0 57,59,0 40,,0 0,8,0 0,0,0 - 28,17,0 66,56,0 - 62,58,0 0,0,0 5,14,0
    - 20,31,0 51,50,1 - 0,0,0 14,29,0 42,50,0 34,20,0 50,48,0 - 42,48,0 39,26,0 56,37,0 68,0,0
    8,14,0 15,28,0 39,54,0 44,38,0 48,30,0 0,0,0 47,28,0 35,47,0 41,20,0 - - 49,39,0 20,7,0
    24,10,0 62,,0 24,20,0 3,14,0 80,,0 53,31,0 - 0,0,0 37,47,0 54,53,0 34,34,0 52,,0 1,5,0 44,31,0
    - 35,13,0 0,0,0 48,32,1 48,28,0 0,0,0 42,44,0 0,18,1 37,32,0 - 0,27,0 39,,0 - 41,,0 2,9,0
    1,15,1 25,28,0 35,18,0 77,53,0 80,57,0 31,10,0 22,33,0 - 56,46,0 1,16,0 - 56,48,0 73,0,0
    1,13,0 28,31,0 27,0,0 1,12,1 0,0,0 1,8,1 39,,0 31,44,0 35,47,0 5,18,0 61,,0 22,30,0 28,22,1
    0,0,0 26,29,0 71,57,0 28,44,1 0,58,0 59,36,1 39,17,0 45,59,0 57,45,0 58,50,0 42,24,0 64,47,0
    0,37,0 23,26,0 - 14,15,0 1,9,0 40,50,0 43,46,0 75,51,0 20,8,0 52,50,0 61,38,0 - 0,0,0 44,20,0
    36,15,0 10,19,1 11,16,0 58,48,0 0,0,0 23,19,1 - 17,,0 - 52,38,0 0,0,0 63,42,0 65,57,0 53,31,0
    33,23,0 37,38,0 45,28,1 57,0,1 59,41,0 35,,0 - 1,10,0 34,17,0 21,37,0 - 72,54,1 1,7,1 - 0,0,0
    - 63,46,0 46,52,0 50,40,0 10,10,0 0,0,0 6,11,0 - 48,32,0 53,58,0 0,37,0 20,,0 - 48,47,0
    65,52,0 - 54,59,0 34,0,0 - - 0,0,0 0,9,0 29,41,0 0,0,0 77,,0 37,41,0 62,41,0 39,54,0 - 28,14,0
    8,19,0 - 19,29,0 18,,0 67,45,0 0,0,0 22,33,0 7,5,0 44,29,0 21,0,0 - 51,38,0 0,10,0 - 13,7,0
    62,53,0 -
    """,
]

// Each word is one user's `saved` and `complained`, or - if they have no row. Each text is a week's
// users, who are in the control and the treatment by turns.
pub const growing_complaints: List<Text> = [
  """
    25,1 54,1 16,1 60,1 40,1 44,1 0,1 0,1 15,1 39,1 11,0 60,1 45,0 53,1 - 0,1 13,0 49,1 43,0 69,1
    33,0 52,1 - 0,1 21,0 41,1 26,0 48,1 11,0 51,0 - - 27,0 47,0 20,0 54,0 28,0 75,0 - - 33,0 40,0
    48,0 56,0 34,0 67,0 - - 25,0 46,0 25,0 65,0 27,0 40,0 - - 45,0 54,0 10,0 53,0 46,0 54,0 - -
    42,0 47,0 36,0 62,0 48,0 53,0 - - 37,0 63,0 20,0 49,0 29,0 51,0 - - 12,0 40,0 12,0 64,0 50,0
    52,0 - - 43,0 69,0 40,0 56,0 19,0 47,0 - - 14,0 61,0 22,0 75,0 50,0 63,0 - - 27,0 46,0 32,0
    62,0 47,0 55,0 - - 50,0 70,0 22,0 55,0 16,0 38,0 - - 24,0 52,0 47,0 74,0 25,0 42,0 - - 31,0
    46,0 28,0 64,0 11,0 37,0 - - 32,0 40,0 28,0 55,0 11,0 55,0 - - 28,0 55,0 19,0 61,0 49,0 39,0 -
    - 28,0 74,0 22,0 63,0 28,0 43,0 - - 26,0 59,0 48,0 45,0 31,0 71,0 - - 10,0 58,0 12,0 64,0 20,0
    58,0 - - 33,0 53,0 46,0 41,0 38,0 48,0 - - 37,0 48,0 17,0 38,0 13,0 38,0 - - 20,0 73,0 19,0
    73,0 12,0 69,0 - -
    """,
  """
    41,1 72,1 25,1 55,1 12,1 42,1 0,1 0,1 43,1 53,1 36,0 47,1 40,0 47,1 - 0,1 25,0 63,1 36,0 66,1
    12,0 49,1 - 0,1 36,0 63,1 25,0 62,1 23,0 66,0 - - 22,0 37,0 12,0 51,0 26,0 50,0 - - 43,0 48,0
    24,0 61,0 26,0 44,0 - - 30,0 38,0 30,0 71,0 17,0 71,0 - - 35,0 37,0 41,0 59,0 15,0 62,0 - -
    23,0 71,0 20,0 56,0 28,0 65,0 - - 30,0 61,0 43,0 48,0 27,0 56,0 - - 35,0 66,0 14,0 52,0 50,0
    47,0 - - 12,0 60,0 49,0 43,0 27,0 38,0 - - 20,0 75,0 39,0 71,0 40,0 60,0 - - 34,0 48,0 10,0
    48,0 20,0 35,0 - - 49,0 51,0 17,0 60,0 34,0 49,0 - - 45,0 38,0 22,0 45,0 48,0 56,0 - - 45,0
    65,0 43,0 63,0 11,0 40,0 - - 12,0 73,0 17,0 66,0 45,0 51,0 - - 48,0 43,0 12,0 58,0 15,0 68,0 -
    - 10,0 54,0 32,0 39,0 15,0 69,0 - - 39,0 59,0 23,0 54,0 34,0 49,0 - - 41,0 60,0 16,0 39,0 17,0
    74,0 - - 33,0 67,0 37,0 61,0 38,0 39,0 - - 50,0 47,0 50,0 54,0 40,0 62,0 - - 17,0 70,0 20,0
    58,0 20,0 46,0 - -
    """,
]

// The treatment raises `fees`. 23 users in each group have `calls`.
pub const higher_fees: List<Column> = [
  Column {
    name: "saved",
    values: """
      0 0 3 1 0 4 1 4 0 2 3 2 2 4 4 4 4 3 4 2 1 1 1 4 3 0 1 0 3 2 1 4 4 3 2 2 0 4 1 0 0 2 2 0 1 0
      4 0 0 4 0 0 0 4 1 0 1 0 3 0 0 0 2 1 4 0 0 1 2 4 1 1 2 2 4 1 3 4 2 3 1 0 0 0 2 1 2 2 4 1 3 0
      4 2 1 3 4 0 4 0 3 2 3 3 4 0 2 3 3 4 1 3 2 1 0 4 1 4 2 1 3 0 2 0 1 2 1 0 0 2 2 4 4 3 2 1 3 2
      1 2 2 0 4 0 1 4 2 4 2 3 0 1 0 3 2 0 4 3 2 3 3 0 2 1 3 0 1 0 0 3 4 3 4 3 2 2 1 1 0 0 3 0 3 1
      1 1 1 3 4 0 3 4 3 3 3 1 4 0 2 0
      """,
  },
  Column {
    name: "fees",
    values: """
      3 5 2 3 1 2 1 4 0 5 0 5 0 3 1 5 2 1 3 5 2 2 0 3 0 2 0 5 4 5 1 4 2 4 0 5 3 3 1 3 1 2 3 1 1 5
      4 1 1 5 3 3 0 1 1 4 0 5 4 3 1 3 3 1 3 5 3 3 3 2 0 2 4 1 3 1 3 5 2 3 4 4 2 5 1 4 4 3 4 3 3 1
      1 2 1 4 3 4 3 2 0 2 4 5 0 4 2 1 1 1 0 4 0 1 4 1 0 2 2 1 3 1 3 3 4 1 2 1 1 5 2 1 3 4 4 2 4 1
      1 3 2 3 0 3 1 3 3 2 0 2 2 5 2 3 3 1 3 3 0 1 3 3 1 5 0 1 1 4 0 5 2 4 1 1 1 5 3 3 0 5 1 4 2 1
      4 1 3 3 1 5 1 4 4 3 3 5 1 3 2 5
      """,
  },
  Column {
    name: "calls",
    values: """
      0 0 0 1 0 0 0 0 0 0 1 0 0 0 0 1 0 0 0 1 0 0 0 0 1 1 0 0 0 0 0 0 0 0 1 0 1 0 0 0 0 0 0 0 0 0
      0 0 0 0 0 0 0 1 1 0 0 0 0 0 0 0 0 0 1 0 1 1 0 0 0 0 1 0 0 0 1 0 0 1 0 1 0 0 0 1 0 0 0 0 1 1
      0 0 0 0 0 0 1 0 0 0 1 0 0 0 1 0 0 0 0 1 0 1 0 0 0 0 0 0 0 1 1 1 1 0 0 0 1 0 1 0 0 1 0 0 1 0
      0 0 0 1 0 1 0 0 0 0 1 0 0 0 0 0 1 0 0 1 1 0 0 0 0 1 0 0 0 0 0 1 1 0 0 0 0 1 0 0 0 0 0 0 0 0
      0 0 0 1 0 0 0 0 0 0 1 0 0 1 0 0
      """,
  },
]
