// The grids that were chosen for all the products, and how.
import ./grid { Grid }
import ./search { Plan }

pub data Choice { plans: List<Plan>, method: Method }

// Choosing together starts from the grids that the products got separately.
pub type Method = separately | together(start: List<Grid>)

pub fn Choice.grids(self) -> List<Grid> { @plans.map(plan => plan.grid) }
