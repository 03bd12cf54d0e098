// Experiments whose results were worked out separately from this program.
import ../plan { Measure, Plan }
import ../samples { date, with_absent_as_zero }
import ./experiments { Experiment, in_waves }

// Each word of `rows` has one user's cells, or is - if they have no row.
fn cells_of(rows: Str) -> List<Text?> {
  rows.words().map(word => if word == "-" { none } else { some("{word}") })
}

// golden/before_intervals.json has its first checkpoint.
pub fn under_way() -> Experiment {
  plan = Plan {
    name: "offers",
    checkpoints: [date("2024-01-10"), date("2024-01-17"), date("2024-01-24")],
    planned_users: 180,
    observation_days: 7,
    primary: Measure { name: "spend", better: :higher },
    guardrails: [Measure { name: "calls", better: :lower }],
  }

  rows = """
    33,2 40,2 23,1 38,1 33,2 34,2 30,0 31,1 35,1 28,2 36,0 35,2 25,2 35,1 40,2 31,1 36,0 43,2 40,2
    30,2 35,0 37,0 32,0 29,0 25,0 36,2 39,0 28,0 33,1 27,1 27,0 28,1 22,2 29,1 22,1 25,1 35,0 38,0
    20,0 37,0 23,1 43,1 37,0 35,1 24,1 27,0 23,1 35,0 30,2 38,0 36,0 37,1 37,0 29,2 23,0 39,2 38,1
    28,1 29,0 41,0 32,0 24,0 39,0 31,2 36,1 32,1 23,1 42,1 30,0 40,1 34,1 28,1 31,2 39,0 31,0 30,0
    31,1 42,0 36,2 35,1 27,1 42,2 32,1 36,0 28,0 35,1 37,2 24,2 30,1 38,0 32,1 37,0 40,1 34,2 33,1
    34,2 38,1 27,0 37,1 30,1 30,2 33,1 28,1 25,2 25,0 37,0 28,0 25,1 32,1 36,1 40,2 42,1 38,2 42,2
    27,2 40,1 30,1 43,0 37,0 34,1
    """
  Experiment {
    plan,
    columns: "spend,calls",
    users: in_waves(cells_of(rows), 60, date("2024-01-01")),
  }
}

// `logins` is only shown to be within its margin once all 200 users have counted.
pub fn slow_to_clear() -> Experiment {
  plan = Plan {
    name: "offers",
    checkpoints: [date("2024-01-10"), date("2024-01-17"), date("2024-01-24")],
    planned_users: 300,
    observation_days: 7,
    primary: Measure { name: "spend", better: :higher },
    guardrails: [
      Measure { name: "logins", better: :higher, before: "logins_before", margin: 1.0 },
      Measure { name: "calls", better: :lower, margin: 0.45 },
    ],
  }

  rows = """
    24,9,8,2 35,8,10,1 26,16,18,0 33,20,17,0 26,22,24,0 35,15,18,0 30,20,18,0 44,11,10,1 27,26,24,1
    34,6,9,1 28,22,25,2 36,24,22,0 33,21,23,0 30,13,16,1 31,18,20,1 40,14,13,0 25,11,12,2
    45,11,11,0 26,9,12,1 40,13,16,1 35,10,9,0 42,23,22,1 33,8,10,1 42,12,14,0 20,6,6,1 36,22,22,0
    36,18,21,1 39,13,16,0 26,18,17,0 32,21,24,1 39,23,21,1 32,10,7,0 36,7,10,1 38,22,21,1
    32,20,17,1 38,5,7,2 38,16,15,2 44,13,16,1 40,11,8,1 40,17,14,1 22,9,9,0 32,5,6,1 26,22,25,0
    46,24,24,0 20,17,19,0 41,5,8,0 35,16,13,1 40,14,15,0 31,8,6,2 28,10,11,2 23,7,8,0 47,5,7,2
    37,9,10,1 48,20,17,1 25,19,21,1 46,16,17,0 21,16,17,1 35,20,21,1 29,24,25,2 44,14,16,1
    21,16,15,1 38,13,12,1 30,11,10,0 47,16,16,0 20,14,17,2 44,12,15,1 28,17,14,2 41,12,13,0
    22,17,17,0 42,10,7,1 36,13,15,1 33,25,25,1 32,21,24,2 43,18,18,2 28,22,24,0 41,8,8,0 39,9,11,1
    46,11,13,0 40,5,6,2 44,10,12,0 32,23,20,1 48,16,15,2 22,15,12,1 41,19,16,0 32,10,13,1
    33,10,13,0 35,16,14,0 35,3,6,0 26,8,9,1 31,10,13,2 23,10,12,2 38,6,6,0 29,5,6,2 36,24,21,1
    38,25,25,1 45,19,16,1 28,11,9,0 36,12,15,0 23,22,25,0 45,16,18,0 29,17,19,0 45,16,17,0
    32,16,15,1 34,13,16,1 30,27,24,2 48,7,6,0 21,6,5,2 48,28,25,2 32,11,10,2 28,6,7,1 32,18,17,2
    31,9,12,1 31,10,8,0 38,14,17,0 21,11,8,0 32,26,25,1 36,11,8,0 43,19,17,1 23,25,23,1 36,7,9,0
    33,11,13,0 36,8,11,1 28,19,22,1 31,11,14,0 36,13,11,0 28,23,23,0 40,22,23,1 47,6,5,0 33,7,9,0
    46,19,20,2 23,12,15,1 30,25,22,0 22,4,5,0 29,20,21,1 22,10,8,0 43,6,8,1 25,22,21,1 37,6,9,0
    22,4,5,0 32,18,21,0 33,24,23,1 45,16,13,1 26,9,12,1 37,17,18,1 25,6,9,2 30,17,14,1 27,12,9,0
    42,7,10,0 20,18,16,0 37,12,13,2 31,8,11,1 41,21,20,2 31,4,5,0 39,21,24,2 24,21,24,1 29,14,15,2
    35,17,15,0 28,28,25,0 30,13,15,0 34,18,20,0 29,5,8,0 31,22,20,2 27,24,23,0 42,19,19,2
    32,17,19,2 30,12,9,1 36,17,16,1 41,24,23,1 27,21,20,0 39,7,9,2 29,13,15,1 34,14,17,0 37,16,14,1
    35,10,11,1 23,22,22,1 32,17,14,2 34,18,17,1 31,9,10,0 28,25,25,0 46,16,13,1 24,5,7,1 47,18,20,1
    29,5,5,2 38,5,5,1 25,9,10,0 42,18,19,1 37,9,10,1 34,23,21,2 22,21,19,1 36,14,11,2 34,15,15,1
    32,8,7,2 29,11,14,2 43,24,25,1 30,8,10,0 36,23,20,2 28,6,8,1 47,8,5,0 35,14,12,1 36,10,10,1
    """
  Experiment {
    plan,
    columns: "spend,logins,logins_before,calls",
    users: in_waves(cells_of(rows), 100, date("2024-01-01")),
  }
}

// Nobody has `fraud`, 29 users have `losses`, and 30 have an unusual number of `cards`.
pub fn rare_events() -> Experiment {
  plan = Plan {
    name: "offers",
    checkpoints: [date("2024-01-10")],
    planned_users: 120,
    observation_days: 7,
    primary: Measure { name: "spend", better: :higher },
    guardrails: [
      Measure { name: "fraud", better: :lower, yes_no: true, margin: 0.01 },
      Measure { name: "active", better: :higher, yes_no: true, margin: 0.15 },
      Measure { name: "losses", better: :lower, margin: 100.0 },
      Measure { name: "cards", better: :higher, margin: 0.5 },
    ],
  }

  rows = """
    21,0,0,5,2 42,0,0,5,3 24,0,1,5,4 44,0,0,5,2 28,0,1,5,3 28,0,1,5,4 24,0,1,5,2 32,0,1,5,3
    21,0,1,5,4 34,0,1,5,2 21,0,1,5,3 43,0,1,5,4 29,0,1,5,2 40,0,1,5,3 33,0,1,5,4 30,0,1,5,2
    33,0,1,5,3 33,0,1,5,4 40,0,1,5,2 43,0,1,5,3 39,0,1,5,4 42,0,1,5,2 37,0,1,5,3 32,0,1,5,4
    23,0,1,5,2 36,0,1,5,3 39,0,1,5,4 40,0,1,5,2 20,0,1,5,3 31,0,1,0,4 31,0,1,0,1 39,0,1,0,1
    30,0,1,0,1 29,0,1,0,1 30,0,1,0,1 35,0,1,0,1 36,0,1,0,1 45,0,1,0,1 24,0,1,0,1 29,0,1,0,1
    25,0,1,0,1 32,0,1,0,1 21,0,1,0,1 39,0,1,0,1 38,0,1,0,1 29,0,1,0,1 25,0,1,0,1 38,0,1,0,1
    24,0,1,0,1 33,0,1,0,1 29,0,1,0,1 32,0,1,0,1 38,0,1,0,1 46,0,1,0,1 27,0,1,0,1 35,0,1,0,1
    35,0,1,0,1 35,0,1,0,1 40,0,1,0,1 34,0,1,0,1 33,0,1,0,1 31,0,1,0,1 35,0,1,0,1 30,0,1,0,1
    24,0,1,0,1 45,0,1,0,1 24,0,1,0,1 44,0,1,0,1 31,0,1,0,1 39,0,1,0,1 40,0,1,0,1 36,0,1,0,1
    25,0,1,0,1 31,0,1,0,1 20,0,1,0,1 33,0,1,0,1 35,0,1,0,1 31,0,1,0,1 20,0,1,0,1 34,0,1,0,1
    28,0,1,0,1 39,0,1,0,1 37,0,1,0,1 46,0,1,0,1 34,0,1,0,1 43,0,1,0,1 32,0,1,0,1 30,0,1,0,1
    29,0,1,0,1 41,0,1,0,1 26,0,1,0,1 36,0,1,0,1 20,0,1,0,1 40,0,1,0,1 27,0,1,0,1 48,0,1,0,1
    20,0,1,0,1 36,0,1,0,1 34,0,1,0,1 35,0,1,0,1 28,0,1,0,1 33,0,1,0,1 20,0,1,0,1 43,0,1,0,1
    40,0,1,0,1 37,0,1,0,1 27,0,1,0,1 29,0,1,0,1 30,0,1,0,1 46,0,1,0,1 39,0,1,0,1 36,0,1,0,1
    23,0,1,0,1 42,0,1,0,1 25,0,1,0,1 35,0,1,0,1 35,0,1,0,1 29,0,1,0,1 40,0,1,0,1 28,0,1,0,1
    """
  Experiment {
    plan,
    columns: "spend,fraud,active,losses,cards",
    users: in_waves(cells_of(rows), 120, date("2024-01-01")),
  }
}

// Everyone who was treated joined, and waited longer.
pub fn longer_waits() -> Experiment {
  plan = Plan {
    name: "offers",
    checkpoints: [date("2024-01-10"), date("2024-01-17"), date("2024-01-24")],
    planned_users: 160,
    observation_days: 7,
    primary: Measure { name: "joined", better: :higher, yes_no: true },
    guardrails: [Measure { name: "wait", better: :lower, margin: 10.0 }],
  }

  rows = """
    0,20 1,24 0,16 1,14 0,14 1,18 0,16 1,24 0,15 1,16 0,17 1,24 0,13 1,21 0,14 1,16 0,12 1,21 0,13
    1,15 0,18 1,24 0,12 1,21 0,19 1,22 0,20 1,22 0,15 1,22 0,19 1,23 0,15 1,16 0,16 1,16 0,18 1,23
    0,14 1,18 0,15 1,22 0,13 1,22 0,15 1,24 0,17 1,24 0,13 1,14 0,18 1,19 0,12 1,19 0,12 1,24 0,14
    1,21 0,11 1,21 0,13 1,15 0,20 1,14 0,18 1,14 0,17 1,18 0,10 1,22 0,16 1,20 0,14 1,19 0,16 1,15
    0,19 1,20 0,15 1,16
    """
  Experiment {
    plan,
    columns: "joined,wait",
    users: in_waves(cells_of(rows), 80, date("2024-01-01")),
  }
}

// Of the users who did nothing, some have no row and some have a row of zeros.
pub fn summed_from_transactions() -> Experiment {
  plan = with_absent_as_zero(Plan {
    name: "round-ups",
    checkpoints: [date("2026-03-10"), date("2026-03-17")],
    planned_users: 400,
    observation_days: 7,
    primary: Measure { name: "saved", better: :higher, before: "saved_before" },
    guardrails: [Measure { name: "complaint", better: :lower, yes_no: true, margin: 0.1 }],
  })

  rows = """
    20,30,0 - 57,49,0 38,47,0 5,10,0 64,46,0 57,51,0 - 2,12,0 42,49,0 0,0,0 57,59,0 13,,0 40,,0
    71,55,0 0,8,0 15,,0 0,0,0 0,33,0 - 40,22,0 28,17,0 33,31,1 66,56,0 29,41,0 - 67,54,0 62,58,0
    52,42,0 0,0,0 - 5,14,0 - - 21,40,0 20,31,0 1,11,0 51,50,1 25,22,1 - 5,25,0 0,0,0 31,16,0
    14,29,0 - 42,50,0 1,11,0 34,20,0 - 50,48,0 73,60,0 - 0,0,0 42,48,0 62,0,1 39,26,0 - 56,37,0
    0,0,0 68,0,0 34,34,0 8,14,0 46,59,0 15,28,0 36,35,0 39,54,0 19,16,0 44,38,0 1,10,0 48,30,0
    51,60,0 0,0,0 64,46,0 47,28,0 - 35,47,0 37,40,0 41,20,0 45,49,0 - - - 63,,0 49,39,0 - 20,7,0
    13,0,0 24,10,0 0,0,0 62,,0 - 24,20,0 0,17,0 3,14,0 0,0,0 80,,0 22,25,0 53,31,0 17,21,0 -
    54,42,0 0,0,0 8,15,0 37,47,0 21,22,0 54,53,0 1,,0 34,34,0 71,57,0 52,,0 - 1,5,0 0,0,0 44,31,0
    16,23,0 - - 35,13,0 22,32,0 0,0,0 22,12,0 48,32,1 - 48,28,0 10,14,0 0,0,0 5,15,0 42,44,0 40,,0
    0,18,1 56,55,0 37,32,0 60,54,0 - - 0,27,0 26,42,1 39,,0 46,,0 - 71,54,0 41,,0 0,0,0 2,9,0
    15,0,0 1,15,1 - 25,28,0 24,13,0 35,18,0 9,,0 77,53,0 44,51,0 80,57,0 23,42,0 31,10,0 28,21,0
    22,33,0 - - 0,0,0 56,46,0 2,18,0 1,16,0 - - 40,20,0 56,48,0 26,18,0 73,0,0 - 1,13,0 0,0,0
    28,31,0 1,14,0 27,0,0 20,31,0 1,12,1 20,,0 0,0,0 33,38,0 1,8,1 21,40,0 39,,0 0,0,0 31,44,0 -
    35,47,0 - 5,18,0 58,48,0 61,,0 25,31,0 22,30,0 - 28,22,1 20,38,0 0,0,0 - 26,29,0 50,44,0
    71,57,0 64,54,0 28,44,1 56,57,0 0,58,0 32,43,0 59,36,1 0,0,0 39,17,0 30,42,0 45,59,0 23,41,0
    57,45,0 38,46,0 58,50,0 11,,0 42,24,0 40,42,0 64,47,0 11,18,1 0,37,0 - 23,26,0 77,58,0 -
    45,51,0 14,15,0 34,35,0 1,9,0 - 40,50,0 50,,0 43,46,0 28,35,0 75,51,0 61,59,0 20,8,0 4,14,0
    52,50,0 35,41,0 61,38,0 56,57,0 - 10,16,0 0,0,0 31,49,0 44,20,0 - 36,15,0 10,26,0 10,19,1
    30,27,1 11,16,0 7,21,0 58,48,0 1,0,0 0,0,0 - 23,19,1 3,10,0 - 53,59,0 17,,0 14,13,0 - 55,48,0
    52,38,0 0,0,0 0,0,0 5,11,0 63,42,0 - 65,57,0 15,8,0 53,31,0 - 33,23,0 58,41,0 37,38,0 4,15,0
    45,28,1 35,34,0 57,0,1 62,46,0 59,41,0 27,41,0 35,,0 - - 32,18,1 1,10,0 19,25,1 34,17,0 -
    21,37,0 78,60,0 - 0,0,0 72,54,1 - 1,7,1 1,,0 - 9,5,0 0,0,0 43,25,0 - 7,9,0 63,46,0 16,9,0
    46,52,0 - 50,40,0 - 10,10,0 32,0,0 0,0,0 - 6,11,0 25,15,0 - 74,60,0 48,32,0 38,,0 53,58,0 -
    0,37,0 0,0,0 20,,0 - - 56,56,0 48,47,0 0,0,0 65,52,0 1,20,0 - 58,57,0 54,59,0 54,46,0 34,0,0
    16,29,0 - 40,32,1 - 31,,0 0,0,0 62,45,0 0,9,0 - 29,41,0 24,42,0 0,0,0 - 77,,0 4,19,0 37,41,0
    0,0,0 62,41,0 - 39,54,0 41,,0 - 12,9,0 28,14,0 - 8,19,0 27,15,0 - 27,7,0 19,29,0 - 18,,0
    25,35,0 67,45,0 0,0,0 0,0,0 - 22,33,0 60,44,0 7,5,0 49,41,0 44,29,0 65,52,0 21,0,0 6,21,0 -
    0,0,0 51,38,0 21,18,0 0,10,0 32,29,0 - 0,0,0 13,7,0 27,30,0 62,53,0 9,20,0 -
    """
  Experiment {
    plan,
    columns: "saved,saved_before,complaint",
    users: in_waves(cells_of(rows), 200, date("2026-03-02")),
  }
}

// The treatment raises complaints, which only shows as harm with the second week's users.
pub fn growing_complaints() -> Experiment {
  plan = with_absent_as_zero(Plan {
    name: "round-ups",
    checkpoints: [date("2026-03-10"), date("2026-03-17"), date("2026-03-24")],
    planned_users: 600,
    observation_days: 7,
    primary: Measure { name: "saved", better: :higher },
    guardrails: [Measure { name: "complained", better: :lower, yes_no: true, margin: 0.15 }],
  })

  rows = """
    25,1 54,1 16,1 60,1 40,1 44,1 0,1 0,1 15,1 39,1 11,0 60,1 45,0 53,1 - 0,1 13,0 49,1 43,0 69,1
    33,0 52,1 - 0,1 21,0 41,1 26,0 48,1 11,0 51,0 - - 27,0 47,0 20,0 54,0 28,0 75,0 - - 33,0 40,0
    48,0 56,0 34,0 67,0 - - 25,0 46,0 25,0 65,0 27,0 40,0 - - 45,0 54,0 10,0 53,0 46,0 54,0 - -
    42,0 47,0 36,0 62,0 48,0 53,0 - - 37,0 63,0 20,0 49,0 29,0 51,0 - - 12,0 40,0 12,0 64,0 50,0
    52,0 - - 43,0 69,0 40,0 56,0 19,0 47,0 - - 14,0 61,0 22,0 75,0 50,0 63,0 - - 27,0 46,0 32,0
    62,0 47,0 55,0 - - 50,0 70,0 22,0 55,0 16,0 38,0 - - 24,0 52,0 47,0 74,0 25,0 42,0 - - 31,0
    46,0 28,0 64,0 11,0 37,0 - - 32,0 40,0 28,0 55,0 11,0 55,0 - - 28,0 55,0 19,0 61,0 49,0 39,0 -
    - 28,0 74,0 22,0 63,0 28,0 43,0 - - 26,0 59,0 48,0 45,0 31,0 71,0 - - 10,0 58,0 12,0 64,0 20,0
    58,0 - - 33,0 53,0 46,0 41,0 38,0 48,0 - - 37,0 48,0 17,0 38,0 13,0 38,0 - - 20,0 73,0 19,0
    73,0 12,0 69,0 - - 41,1 72,1 25,1 55,1 12,1 42,1 0,1 0,1 43,1 53,1 36,0 47,1 40,0 47,1 - 0,1
    25,0 63,1 36,0 66,1 12,0 49,1 - 0,1 36,0 63,1 25,0 62,1 23,0 66,0 - - 22,0 37,0 12,0 51,0 26,0
    50,0 - - 43,0 48,0 24,0 61,0 26,0 44,0 - - 30,0 38,0 30,0 71,0 17,0 71,0 - - 35,0 37,0 41,0
    59,0 15,0 62,0 - - 23,0 71,0 20,0 56,0 28,0 65,0 - - 30,0 61,0 43,0 48,0 27,0 56,0 - - 35,0
    66,0 14,0 52,0 50,0 47,0 - - 12,0 60,0 49,0 43,0 27,0 38,0 - - 20,0 75,0 39,0 71,0 40,0 60,0 -
    - 34,0 48,0 10,0 48,0 20,0 35,0 - - 49,0 51,0 17,0 60,0 34,0 49,0 - - 45,0 38,0 22,0 45,0 48,0
    56,0 - - 45,0 65,0 43,0 63,0 11,0 40,0 - - 12,0 73,0 17,0 66,0 45,0 51,0 - - 48,0 43,0 12,0
    58,0 15,0 68,0 - - 10,0 54,0 32,0 39,0 15,0 69,0 - - 39,0 59,0 23,0 54,0 34,0 49,0 - - 41,0
    60,0 16,0 39,0 17,0 74,0 - - 33,0 67,0 37,0 61,0 38,0 39,0 - - 50,0 47,0 50,0 54,0 40,0 62,0 -
    - 17,0 70,0 20,0 58,0 20,0 46,0 - -
    """
  Experiment {
    plan,
    columns: "saved,complained",
    users: in_waves(cells_of(rows), 200, date("2026-03-02")),
  }
}

// The treatment raises `fees`. 23 users in each group have `calls`.
pub fn higher_fees() -> Experiment {
  plan = Plan {
    name: "overdraft",
    checkpoints: [date("2026-03-10")],
    planned_users: 200,
    observation_days: 7,
    primary: Measure { name: "saved", better: :higher },
    guardrails: [
      Measure { name: "fees", better: :lower },
      Measure { name: "calls", better: :lower },
    ],
  }

  rows = """
    0,3,0 0,5,0 3,2,0 1,3,1 0,1,0 4,2,0 1,1,0 4,4,0 0,0,0 2,5,0 3,0,1 2,5,0 2,0,0 4,3,0 4,1,0 4,5,1
    4,2,0 3,1,0 4,3,0 2,5,1 1,2,0 1,2,0 1,0,0 4,3,0 3,0,1 0,2,1 1,0,0 0,5,0 3,4,0 2,5,0 1,1,0 4,4,0
    4,2,0 3,4,0 2,0,1 2,5,0 0,3,1 4,3,0 1,1,0 0,3,0 0,1,0 2,2,0 2,3,0 0,1,0 1,1,0 0,5,0 4,4,0 0,1,0
    0,1,0 4,5,0 0,3,0 0,3,0 0,0,0 4,1,1 1,1,1 0,4,0 1,0,0 0,5,0 3,4,0 0,3,0 0,1,0 0,3,0 2,3,0 1,1,0
    4,3,1 0,5,0 0,3,1 1,3,1 2,3,0 4,2,0 1,0,0 1,2,0 2,4,1 2,1,0 4,3,0 1,1,0 3,3,1 4,5,0 2,2,0 3,3,1
    1,4,0 0,4,1 0,2,0 0,5,0 2,1,0 1,4,1 2,4,0 2,3,0 4,4,0 1,3,0 3,3,1 0,1,1 4,1,0 2,2,0 1,1,0 3,4,0
    4,3,0 0,4,0 4,3,1 0,2,0 3,0,0 2,2,0 3,4,1 3,5,0 4,0,0 0,4,0 2,2,1 3,1,0 3,1,0 4,1,0 1,0,0 3,4,1
    2,0,0 1,1,1 0,4,0 4,1,0 1,0,0 4,2,0 2,2,0 1,1,0 3,3,0 0,1,1 2,3,1 0,3,1 1,4,1 2,1,0 1,2,0 0,1,0
    0,1,1 2,5,0 2,2,1 4,1,0 4,3,0 3,4,1 2,4,0 1,2,0 3,4,1 2,1,0 1,1,0 2,3,0 2,2,0 0,3,1 4,0,0 0,3,1
    1,1,0 4,3,0 2,3,0 4,2,0 2,0,1 3,2,0 0,2,0 1,5,0 0,2,0 3,3,0 2,3,1 0,1,0 4,3,0 3,3,1 2,0,1 3,1,0
    3,3,0 0,3,0 2,1,0 1,5,1 3,0,0 0,1,0 1,1,0 0,4,0 0,0,0 3,5,1 4,2,1 3,4,0 4,1,0 3,1,0 2,1,0 2,5,1
    1,3,0 1,3,0 0,0,0 0,5,0 3,1,0 0,4,0 3,2,0 1,1,0 1,4,0 1,1,0 1,3,0 3,3,1 4,1,0 0,5,0 3,1,0 4,4,0
    3,4,0 3,3,0 3,3,1 1,5,0 4,1,0 0,3,1 2,2,0 0,5,0
    """
  Experiment {
    plan,
    columns: "saved,fees,calls",
    users: in_waves(cells_of(rows), 200, date("2026-03-02")),
  }
}

// 40 users count at the first checkpoint, and 124 more at the second, which passes the planned 160.
// The last 6 haven't finished by then.
pub fn reminders() -> Experiment {
  plan = Plan {
    name: "reminders",
    checkpoints: [date("2026-04-10"), date("2026-04-17"), date("2026-04-24"), date("2026-05-01")],
    planned_users: 160,
    observation_days: 7,
    false_alarm_rate: 0.1,
    benefit_spending: :pocock,
    harm_spending: :obrien_fleming,
    primary: Measure { name: "late_fees", better: :lower, before: "fees_before" },
    guardrails: [Measure { name: "opted_out", better: :lower, yes_no: true }],
  }

  rows = """
    15,15,0 8,,0 14,8,0 9,17,0 17,14,0 0,,0 14,10,0 22,29,0 1,7,0 9,14,0 19,17,0 15,22,0 6,2,0
    22,15,0 14,20,0 21,21,0 26,22,0 9,7,0 33,25,0 32,,1 26,,0 14,19,0 2,,0 4,11,0 11,10,0 34,27,0
    17,14,0 0,7,0 27,25,0 9,16,0 19,11,0 28,28,0 24,16,0 14,8,0 2,9,0 22,16,0 17,9,0 14,22,0 9,13,0
    1,1,0 12,18,0 21,18,0 9,,0 20,28,0 34,29,0 7,12,0 15,8,0 21,17,1 13,,0 15,21,0 10,5,1 21,15,1
    21,19,0 2,,0 6,8,0 12,16,0 13,5,0 25,26,0 0,1,0 29,25,0 0,1,0 3,11,0 12,11,0 21,25,1 28,25,0
    20,19,0 30,28,0 5,1,0 10,8,0 16,12,0 23,25,0 16,8,0 23,20,0 20,24,0 25,27,0 18,,0 3,6,0 27,29,0
    9,17,0 28,21,0 8,16,0 23,16,0 24,20,0 0,,0 27,24,0 26,21,0 5,11,0 0,1,0 0,1,1 13,21,0 32,25,0
    15,10,0 24,25,0 3,10,0 32,29,0 11,15,1 2,7,0 30,26,0 19,12,0 23,,0 4,8,0 14,14,0 0,3,0 8,5,0
    18,18,0 13,11,0 0,2,0 13,10,0 5,4,0 24,,0 11,17,0 27,27,0 3,2,0 3,9,0 6,6,0 15,18,0 10,14,0
    18,14,0 22,24,0 30,23,0 21,19,0 0,0,0 13,12,0 34,26,0 13,8,1 7,1,0 3,5,0 20,12,0 27,29,0
    35,27,0 19,16,0 1,6,0 23,17,0 0,5,1 19,15,0 10,2,0 32,28,0 16,11,1 19,25,0 8,9,0 20,16,0
    14,21,0 12,11,0 19,26,0 0,2,0 14,17,0 30,27,0 4,12,0 24,18,0 26,26,0 29,24,0 32,29,0 18,15,0
    19,18,0 9,17,0 6,10,1 9,10,0 20,22,0 0,2,0 23,21,0 12,13,0 3,1,0 5,6,0 28,21,0 - - - - - -
    """
  cells = cells_of(rows)
  users = in_waves(cells[..40], 40, date("2026-04-02"))
    + in_waves(cells[40..164], 124, date("2026-04-09"))
    + in_waves(cells[164..], 6, date("2026-04-10"))
  Experiment { plan, columns: "late_fees,fees_before,opted_out", users }
}
