// Splitting a stay or a leg changes nothing in the plan.
part of plan

// The rows may be in any order, both before and after one of them is split.
pub proof fn splitting_a_stay_keeps_the_plan(
  part: Part,
  after: History,
  stays: [Stay],
  at: Int,
  cut: TimeUpToLastDay,
  split: [Stay],
  reordered: [Stay],
  needed_on: Day?,
  routes: [Route],
  shipping_starts: Day,
) {
  require history.is_split(stays, at, cut, split), is_permutation(reordered, split)
  require part.history.is_made_from(stays), after.is_made_from(reordered)
  claim PartPlan.of(Part { ..part, history: after }, needed_on, routes, shipping_starts)
    == PartPlan.of(part, needed_on, routes, shipping_starts)

  history.splitting_keeps_the_history(stays, at, cut, split, reordered)
}

pub proof fn splitting_a_leg_keeps_the_row(
  route: Route,
  after: Route,
  legs: [Stay],
  at: Int,
  cut: TimeUpToLastDay,
  split: [Stay],
  reordered: [Stay],
  part: Part,
  needed_on: Day?,
  shipping_starts: Day,
) {
  require history.is_split(legs, at, cut, split), is_permutation(reordered, split)
  require route.legs.is_made_from(legs), after.legs.is_made_from(reordered)
  require after.origin == route.origin, after.name == route.name
  claim row_by_route(part, needed_on, after, shipping_starts)
    == row_by_route(part, needed_on, route, shipping_starts)

  history.splitting_keeps_the_history(legs, at, cut, split, reordered)
}
