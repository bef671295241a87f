// Where the money goes.
import format
import json { Json }

pub data Costs is Json {
  crew: Int = 0,
  cast_working: Int = 0,
  cast_idle: Int = 0,
  travel: Int = 0,
  overtime: Int = 0,
  restoration: Int = 0,
}

pub spec fn Costs.exact_total(self) -> Int {
  @crew + @cast_working + @cast_idle + @travel + @overtime + @restoration
}

pub fn Costs.total(self) -> Int {
  claim result == @exact_total()

  Costs { crew, cast_working, cast_idle, travel, overtime, restoration } = self
  crew + cast_working + cast_idle + travel + overtime + restoration
}

pub fn Costs.plus(self, other: Costs) -> Costs {
  Costs {
    crew: @crew + other.crew,
    cast_working: @cast_working + other.cast_working,
    cast_idle: @cast_idle + other.cast_idle,
    travel: @travel + other.travel,
    overtime: @overtime + other.overtime,
    restoration: @restoration + other.restoration,
  }
}

// Costs as a trainee reads them.
pub data Bill is Json { items: format.Flat<Costs>, total: Int }

pub fn Bill.of(costs: Costs) -> Bill {
  claim result.items.value == costs and result.total == costs.exact_total()

  Bill { items: format.Flat(costs), total: costs.total() }
}
