// The state of the interface. Nothing here uses the screen or a file.
import ./gig { Gig }
import ./plan { Plan }

pub data App {
  plan: Frozen<Plan>,
  // The selected row of the lineup.
  row: Size = 0,
}

pub fn App.new(take plan: Plan) -> App { App { plan: Frozen.of(plan) } }

pub fn App.gig(self) -> read Gig { @plan.gig }
