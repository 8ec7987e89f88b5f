// The buttons for an offer and for a plan.
import ./game

// The focus stays in the group when the button that had it goes.
pub view PlanButtons() {
  <div class="planner" role="group" aria-label="Planning" tabindex="-1">
    <button class="offer" aria-label="Anything else?" aria-keyshortcuts="A" on.click={game.offer()}>
      <span>"Anything" <br/> "else? " <small>"A"</small></span>
    </button>
    if game.plan is some(plan) {
      <button aria-label="Wait" aria-keyshortcuts="Z" on.click={game.add_wait()}>
        "Wait" <small>"Z"</small>
      </button>
      <button
        aria-label="Undo"
        aria-keyshortcuts="Backspace"
        aria-disabled={plan.route.ahead.is_empty()}
        on.click={game.undo()}
      >
        "Undo" <small>"Backspace"</small>
      </button>
      <button class="primary" aria-label="Go" aria-keyshortcuts="D" on.click={game.go()}>
        "Go" <small>"D"</small>
      </button>
      <button aria-label="Cancel" aria-keyshortcuts="Escape" on.click={game.cancel_plan()}>
        "Cancel" <small>"Esc"</small>
      </button>
    } else {
      <button aria-label="Plan" aria-keyshortcuts="D" on.click={game.open_plan()}>
        "Plan" <small>"D"</small>
      </button>
    }
  </div>
}
