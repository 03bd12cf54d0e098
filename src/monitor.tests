import ./cohort { Assignment, Group, Reading }
import ./decision { Decision }
import ./samples { day, sample_plan }

// Each wave is a day, and how many users joined the control and the treatment on it.
fn roster_of(waves: [(Int, Int, Int)]) -> Roster {
  var roster = Roster.new()
  for (number, control, treatment) in waves {
    for index in 0..control + treatment {
      group: Group = if index < control { :control } else { :treatment }
      roster.assign("{number}-{index}", Assignment { group, date: day(number) })
    }
  }

  roster
}

// Users alternate between 0 and 1 on both measures, to which the treatment adds `saved` and
// `calls`.
fn look(
  edit history: Record,
  waves: [(Int, Int, Int)],
  saved: F64 = 0.0,
  calls: F64 = 0.0,
) -> Checkpoint {
  evaluate(
    edit history,
    day(99),
    () => roster_of(waves),
    (edit counted) => {
      for user, member in copy counted.members {
        base = F64(counted.outcomes.size % 2)
        dose = if member.group is :treatment { 1.0 } else { 0.0 }
        counted.observe(user, [saved, calls].map(lift => Reading {
          value: base + dose * lift,
          before: none,
        }))
      }
    },
  )

  history.checkpoints[history.checkpoints.size - 1]
}

fn Checkpoint.benefit_boundary(self) -> Text? {
  @analysis.map(analysis => analysis.boundaries.benefit.to_fixed(3))
}

const even_waves = [(1, 100, 100), (11, 100, 100), (21, 100, 100)]

test "with no effect, it follows the planned boundaries and ends inconclusively" {
  var history = Record.new(sample_plan())
  for _ in 0..3 { _ = look(edit history, even_waves) }
  expect history.checkpoints.map(done => done.decision) == [:keep_going, :keep_going, :inconclusive]
  expect history.checkpoints.filter_map(done => done.benefit_boundary())
    == ["3.710", "2.511", "1.993"]
  expect look(edit history, even_waves) fails :ended
}

test "an effect stops it early" {
  (saved, calls, expected) = each(
    (0.5, -0.5, Decision.stop_for_benefit),
    (-0.5, 0.0, Decision.stop_for_harm),
    (0.5, 0.5, Decision.stop_for_harm),
  )
  var history = Record.new(sample_plan())
  expect look(edit history, even_waves, saved, calls).decision == expected
  expect look(edit history, even_waves) fails :ended
}

test "an implausible split blocks any verdict, and uses up no checkpoint" {
  saved = each(-5.0, 0.0, 5.0)
  var history = Record.new(sample_plan())
  expect look(edit history, [(1, 100, 200), (5, 200, 100)], saved) fails ImplausibleSplit {
    population: :finished,
    ..,
  }

  expect look(edit history, [(1, 100, 100), (9, 100, 0)], saved) fails ImplausibleSplit {
    population: :assigned,
    ..,
  }

  expect look(edit history, [(1, 100, 100), (10, 100, 0)], saved).date == day(10)
}

test "checkpoints with too few users test nothing and spend nothing" {
  waves = [(11, 29, 31), (21, 1, 0)]
  var history = Record.new(sample_plan())
  for _ in 0..2 {
    expect look(edit history, waves, saved: 5.0).analysis is none
  }

  expect look(edit history, waves).benefit_boundary() == "1.960"
}

test "reaching the planned users makes a checkpoint the final one" {
  var history = Record.new(sample_plan())
  done = look(edit history, [(1, 300, each(300, 340))])
  expect (done.decision, done.benefit_boundary()) == (:inconclusive, "1.960")
}

test "if nobody else joins, the final checkpoint is an ordinary test" {
  var history = Record.new(sample_plan())
  for _ in 0..3 { _ = look(edit history, [(1, 100, 100)]) }
  expect history.checkpoints.filter_map(done => done.benefit_boundary())
    == ["3.710", "3.710", "1.960"]
}

test "an export of only the latest users is refused" {
  var history = Record.new(sample_plan())
  _ = look(edit history, even_waves)
  expect look(edit history, [(11, 150, 150)]) fails LostUsers { .. }
}
