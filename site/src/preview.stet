// What would come of the route that's being drawn.
import ./controls
import ./forecast { forecast }
import ./game

pub live route = controls.draft.route()
pub live outlook = @route.map(drawn => forecast(game.shift, drawn))

// While a plan is open, the room shows the moment when it ends.
pub live future = if controls.is_planning { @outlook?.ending } else { none }
pub live shown = @future else game.shift
