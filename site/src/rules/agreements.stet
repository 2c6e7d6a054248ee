// The definition that comes of choosing a side for each clause that differs.
import ./definitions { Definition }
import ./pairs { Side }
import ./setups { Clause, Setup }

pub fn choice(setup: Setup, clause: Clause) -> Side? {
  match clause {
    :filter(id) => (try setup.filter(id)).alternatives.agreed
    :date_column => setup.date_column.agreed
    :period => setup.period.agreed
    :threshold => setup.threshold.agreed
    :counting => setup.counting.agreed
  }
}

pub fn choose(edit setup: Setup, clause: Clause, side: Side?) {
  claim if setup.clauses().has(clause) { choice(setup, clause) == side }

  // It makes no other choice, and rewords nothing.
  claim every other: Clause {
    other == clause or choice(setup, other) == choice(old setup, other)
  }

  claim setup.is_worded_as(old setup)

  match clause {
    :filter(id) => if setup.filters.find_where(filter => filter.id == id) is some(at) {
      // allow(slow-guard): There are two dozen filters at most.
      setup.filters[at].alternatives.agreed = side
    }
    :date_column => setup.date_column.agreed = side
    :period => setup.period.agreed = side
    :threshold => setup.threshold.agreed = side
    :counting => setup.counting.agreed = side
  }
}

// The side whose wording stands, or none while that's still to be chosen. Where the two say the
// same, either will do.
pub fn settled(setup: Setup, clause: Clause) -> Side? {
  if setup.differs(clause) { choice(setup, clause) } else { :left }
}

pub fn open_clauses(setup: Setup) -> List<Clause> {
  setup.clauses().filter(clause => settled(setup, clause) is none)
}

pub fn definition(setup: Setup) -> Definition? {
  // There's no agreed definition while any difference has no side chosen.
  claim (result is none)
    == (any clause in setup.clauses() { setup.differs(clause) and choice(setup, clause) is none })

  // Each clause of it is just as the chosen side has it.
  claim if result is some(agreed) {
    every side: Side { follows(agreed, setup, side) }
  }

  if not open_clauses(setup).is_empty() { return none }
  setup.mixed(clause => settled(setup, clause) else :left)
}

// Whether the definition has this side's wording wherever that was chosen, or isn't in dispute.
spec fn follows(agreed: Definition, setup: Setup, side: Side) -> Bool {
  agreed.requirements.size == setup.filters.size
    and (every at, filter in setup.filters {
      if is_taken(setup, :filter(filter.id), side) {
        if filter.differs() {
          agreed.requirements[at] == filter.requirement(side)
        } else {
          agreed.requirements[at].is_same_as(filter.requirement(side))
        }
      }
    })
    and (if is_taken(setup, :date_column, side) {
      agreed.date_column == setup.date_column.on(side)
    })
    and (if is_taken(setup, :period, side) { agreed.period == setup.period.on(side) })
    and (if is_taken(setup, :threshold, side) { agreed.threshold == setup.applied_threshold(side) })
    and (if is_taken(setup, :counting, side) { agreed.counting == setup.counting.on(side) })
}

spec fn is_taken(setup: Setup, clause: Clause, side: Side) -> Bool {
  choice(setup, clause) == side or not setup.differs(clause)
}
