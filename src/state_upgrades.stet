// Reads the rows that earlier builds saved in another shape.
part of state

pub SavedDestination is store.Row {
  version = 2

  fn upgrade(take old: SavedDestinationV1) -> SavedDestination {
    SavedDestination { plan: Plan { name: old.plan.name, standard: old.plan.route } }
  }
}

// A destination from before there were classes.
data PlanV1 { name: Label, route: Route }
data SavedDestinationV1 { plan: PlanV1 }

pub SavedDestinationV1 is store.Row
