import ./counting { Counting }
import ./definitions { Requirement }

const orders = "id,plan\nann,trial\nann,paid\nbo,trial\nbo,free\ncy,free\ncy,paid\ndi,none\n,paid"

fn report(take plans: List<Text>, method: counting.Method) -> Report {
  requirement = Requirement("plan", :one_of(plans))
  counting = Counting { method, column: "id" }
  Report(Definition { requirements: [requirement], counting }, Sheet.read(orders))
}

test "a customer who's in both totals has one carrier, even if different rows bring her in" {
  (left, right) = (report(["paid"], :distinct), report(["trial", "free"], :distinct))
  (on_left, on_right) = choose_carriers(left, right, Sheet.read(orders).rows_by_cells, _ => 0)
  expect on_left == on_right
  expect left.shares(on_left) == [0, 1, 0, 0, 1, 0, 0, 0]
  expect right.shares(on_right) == [0, 1, 0, 1, 1, 0, 0, 0]
}

test "against a count of rows, a customer is carried by a row that both reports keep" {
  (left, right) = (report(["paid"], :distinct), report(["paid", "trial"], :rows))
  (on_left, on_right) = choose_carriers(left, right, Sheet.read(orders).rows_by_cells, _ => 0)
  expect left.shares(on_left) == [0, 1, 0, 0, 0, 1, 0, 0]
  expect right.shares(on_right) == [1, 1, 1, 0, 0, 1, 0, 1]
}
