// The blanks of the answer table, and what goes in each.
import json { Json }
import ./outcome { Outcome, Share }
import ./policy { Kind }
import ./solution { Solution }

// The table's rows, from the top. `excess` is a ceiling's shortage, or a floor's unsold units.
pub table Measure | share: Share? {
  quantity        | none
  buyers_pay      | none
  sellers_get     | none
  excess          | none
  buyers          | :buyers
  sellers         | :sellers
  government      | :government
  lost            | :lost
  total           | none
}

pub type Column = free | policy | change

pub data Blank { column: Column, measure: Measure }

pub Blank is Json

// A number is in units or in ticks, as its row is.
pub type Value = number(Int) | no_sales | empty

pub fn measures(kind: Kind) -> List<Measure> {
  Measure.all.filter(measure => has_row(kind, measure))
}

fn has_row(kind: Kind, measure: Measure) -> Bool { measure != :excess or kind is :ceiling | :floor }

// Blanks are counted down each column in turn.
pub fn Blank.rank(self) -> Int { Int(@column) * Measure.all.size + Int(@measure) }

// The areas are the blanks that can have letters, which a total or a change never has.
pub fn Blank.is_area(self) -> Bool { @column != :change and @measure.share is not none }

pub fn Blank.has_answer(self, solution: Solution) -> Bool { @value(solution) != :empty }

// A blank that isn't in this sketch's table is empty too.
pub fn Blank.value(self, solution: Solution) -> Value {
  kind = solution.sketch.policy.kind
  if not has_row(kind, @measure) or (kind == :free and @column != :free) { return :empty }
  excess = if @measure == :excess { solution.excess_units() } else { 0 }
  (before, after) =
    (value_in(@measure, solution.free, 0), value_in(@measure, solution.outcome, excess))
  match (@column, before, after) {
    (:free, _, _) => before
    (:policy, _, _) => after
    (:change, :number(from), :number(to)) => :number(to - from)
    (:change, _, _) => :empty
  }
}

fn value_in(measure: Measure, outcome: Outcome, excess: Int) -> Value {
  match measure {
    :buyers_pay | :sellers_get if outcome.trade.quantity == 0 => :no_sales
    :quantity => :number(outcome.trade.quantity)
    :buyers_pay => :number(outcome.trade.buyers_pay)
    :sellers_get => :number(outcome.trade.sellers_get)
    :excess => :number(excess)
    :buyers => :number(outcome.buyers)
    :sellers => :number(outcome.sellers)
    :government => :number(outcome.government)
    :lost => :number(outcome.lost)
    :total => :number(outcome.total())
  }
}
