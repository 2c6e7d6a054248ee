// A made-up quarter of orders, and three arguments that people might have about it.
import time { Date }
import ./conditions { Entry, Operator }
import ./counting { Counting }
import ./definitions { Period }
import ./filters { Alternative, Alternatives, Filter }
import ./pairs { Pair, both }
import ./setups { Setup }
import ./thresholds { ThresholdEntry }
import ./wording { Names }

pub const orders: Str = embed "orders.csv"

pub table Example | figure: Str {
  customers       | "Active customers"
  revenue         | "Fourth-quarter revenue"
  loyalty         | "Loyal customers"
}

pub fn Example.names(self) -> Names {
  Names { figure: @figure, left: "Finance", right: "Marketing" }
}

const quarter = Period { from: Date.of(2026, 10, 1), to: Date.of(2026, 12, 31) }
const last_90_days = Period { from: Date.of(2026, 10, 10), to: Date.of(2027, 1, 7) }

pub fn Example.setup(self) -> Setup {
  match self {
    :customers => Setup {
      filters: [
        filter(1, "status", listing(:one_of, "paid"), listing(:one_of, "paid refunded trial")),
        filter(2, "account", listing(:none_of, "staff test"), listing(:none_of, "test")),
        filter(3, "channel", Entry {}, listing(:none_of, "reseller")),
      ],
      date_column: Pair { left: "paid_on", right: "ordered_on" },
      period: Pair { left: quarter, right: last_90_days },
      counting: Pair {
        left: Counting { method: :distinct, column: "customer" },
        right: Counting { method: :distinct_any_case, column: "email" },
      },
    }
    :revenue => Setup {
      filters: [
        filter(1, "status", listing(:one_of, "paid"), listing(:one_of, "paid refunded")),
        filter(2, "account", listing(:none_of, "test"), listing(:none_of, "test")),
        filter(3, "channel", Entry {}, listing(:none_of, "reseller")),
      ],
      date_column: Pair { left: "paid_on", right: "ordered_on" },
      period: both(quarter),
      counting: Pair {
        left: Counting { method: :sum, column: "net" },
        right: Counting { method: :sum, column: "gross" },
      },
    }
    :loyalty => Setup {
      filters: [
        widened(1, "status", listing(:one_of, "paid"), Alternative {
          column: "channel",
          entry: listing(:one_of, "app"),
        }),
        widened(
          2,
          "paid_on",
          Entry { operator: :on_or_before, date: quarter.to },
          Alternative { column: "paid_on", entry: Entry { operator: :blank } },
        ),
        filter(3, "account", listing(:none_of, "test"), listing(:none_of, "test")),
      ],
      date_column: both("ordered_on"),
      period: both(quarter),
      threshold: Pair {
        left: ThresholdEntry {
          column: "customer",
          measure: Counting { method: :sum, column: "net" },
          number: "100",
        },
        right: ThresholdEntry { column: "customer", number: "2" },
      },
      counting: both(Counting { method: :distinct, column: "customer" }),
    }
  }
}

fn filter(id: Int, column: Str, take left: Entry, take right: Entry) -> Filter {
  alternatives: Pair<Alternatives> = Pair {
    left: [Alternative { column, entry: left }],
    right: [Alternative { column, entry: right }],
  }

  Filter { id, column, alternatives }
}

// Both sides ask the same, but the right has an "or" too.
fn widened(id: Int, column: Str, entry: Entry, take alternative: Alternative) -> Filter {
  first = Alternative { column, entry }
  Filter { id, column, alternatives: Pair { left: [first], right: [first, alternative] } }
}

fn listing(operator: Operator, words: Str) -> Entry {
  Entry { operator, values: words.words().list().map(word => Text(word)) }
}
