// The numbers that the other modules use to speak of a run's costs.

pub type Cost = F64 where it.is_finite()

// The size of a change in cost, or a multiple of one.
pub type Magnitude = F64 where 0.0 <= it <= F64.max_value()

// Where a run stands, by its running cost and its answer's cost.
pub data Standing { cost: Cost, best_cost: Cost }
