// The trainee's session, and what she can do in it. This module knows nothing about keys or the
// screen.
import ./plan { Plan }

pub type App { pub readonly plan: Plan, pub readonly selected: Size = 0 }

pub fn App.new(take plan: Plan) -> App { App { plan } }

pub fn App.select(edit self, at: Size) {
  require at < @plan.size()

  @selected = at
}
