import ../helpers { customers, setup_counting }
import ./conditions { Entry }
import ./pairs { Side }
import ./sheets { Sheet }

const names = Names { figure: "Buyers" }

fn all_from(side: Side) -> Setup {
  var setup = setup_counting(customers, Counting {})
  for clause in setup.differences() { agreements.choose(edit setup, clause, side) }
  setup
}

test "a clause that isn't chosen leaves a gap, and one that both sides share doesn't" {
  expect Statement(setup_counting(customers, Counting {}), names).text() == """
    Buyers means [to be agreed], taking only the rows where:
    - plan is [to be agreed];
    - region is [to be agreed]; and
    - the date in [to be agreed] is from 1 January 2026 through 31 January 2026.
    """
}

test "a filter that lets everything through isn't mentioned" {
  expect Statement(all_from(:left), names).text() == """
    Buyers means the number of different customer values, taking only the rows where:
    - plan is “paid”; and
    - the date in paid is from 1 January 2026 through 31 January 2026.
    Each customer counts once, however many of those rows it's in. A blank doesn't count.
    """
}

test "a definition with no conditions is one sentence" {
  expect Statement(Setup {}, names).text() == "Buyers means the number of rows, in the whole table."
}

test "choosing one side throughout gives that side's total" {
  sheet = Sheet.read(helpers.orders)
  expect agreements.definition(all_from(:left))?.total(sheet) == 3
  expect agreements.definition(all_from(:right))?.total(sheet) == 5
}

test "rewording a clause reopens it, and no other" {
  var setup = all_from(:left)
  setup.set_entry(1, :left, Entry { operator: :one_of, values: ["trial"] })
  expect agreements.open_clauses(setup) == [Clause.filter(1)]
  expect agreements.definition(setup) is none
}
