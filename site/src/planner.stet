// The buttons for an offer and for a plan.
import ./clock
import ./controls

const hold_delay = 400ms
const hold_interval = 100ms

// The focus stays in the group when the button that had it goes.
pub view PlanButtons() {
  <div class="planner" role="group" aria-label="Planning" tabindex="-1">
    <button
      class="offer"
      aria-label="Anything else?"
      aria-keyshortcuts="A"
      on.click={controls.apply(:offer)}
    >
      <span>"Anything" <br/> "else? " <small>"A"</small></span>
    </button>
    if controls.draft is :plan(_, plan) {
      <WaitButton/>
      <button
        aria-label="Undo"
        aria-keyshortcuts="Backspace"
        aria-disabled={plan.route.ahead.is_empty()}
        on.click={controls.apply(:undo)}
      >
        "Undo" <small>"Backspace"</small>
      </button>
      <button class="primary" aria-label="Go" aria-keyshortcuts="D" on.click={controls.apply(:go)}>
        "Go" <small>"D"</small>
      </button>
      <button aria-label="Cancel" aria-keyshortcuts="Escape" on.click={controls.apply(:cancel)}>
        "Cancel" <small>"Esc"</small>
      </button>
    } else {
      <button aria-label="Plan" aria-keyshortcuts="D" on.click={controls.apply(:open_plan)}>
        "Plan" <small>"D"</small>
      </button>
    }
  </div>
}

// A button doesn't repeat as a key does, so this one keeps its own time.
view WaitButton() {
  var is_down = false
  var was_held = false

  task repeat {
    run while @is_down

    await sleep(hold_delay)
    @was_held = true
    controls.apply(:add_wait)
    loop {
      await sleep(hold_interval)
      controls.apply(:prolong_wait)
    }
  }

  // A button that's let go in another window, or behind the help, is never reported.
  task let_go_when_away {
    run while @is_down
    restart on clock.is_paused

    if not clock.is_paused { await Window.wait_for(["blur"]) }
    @is_down = false
  }

  <button
    aria-label="Wait"
    aria-keyshortcuts="Z"
    on.pointerdown={
      @is_down = event.button == 0
      @was_held = false
    }
    on.pointerup={@is_down = false}
    on.pointerleave={@is_down = false}
    on.pointercancel={@is_down = false}
    on.contextmenu={event.prevent_default()}
    // The click that ends a hold adds nothing more. One from the keyboard has no count.
    on.click={if not @was_held or event.click_count == 0 { controls.apply(:add_wait) }}
  >
    "Wait" <small>"Z"</small>
  </button>
}
