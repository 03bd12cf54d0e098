// What the commands print.
import unicode
import ./design { Design }
import ./plan { Plan }

// Shows the boundaries that the plan would have if its users arrived evenly.
pub fn preview(plan: Plan) -> Text {
  var rows: List<List<Text>> = [["checkpoint", "date", "users", "benefit z", "harm z", "spent"]]
  var looks = Design.new()
  for index, date in plan.checkpoints {
    number = index + 1
    users = plan.planned_users.mul_div(number, plan.checkpoints.size, :up)
      else panic("a share of the users is no more than all of them")
    boundaries = looks.next(plan, number, users)
    looks.spend(users, boundaries)
    rows.push([
      "{number}",
      "{date}",
      "{users}",
      boundaries.benefit.to_fixed(3),
      boundaries.harm.to_fixed(3),
      percent(looks.spent(plan)),
    ])
  }

  unicode.format_table(rows, [:left, :left, :right, :right, :right, :right])
}

fn percent(share: F64) -> Text { "{(share * 100.0).to_fixed(2)}%" }
