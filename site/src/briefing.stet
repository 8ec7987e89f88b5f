// What's beside the room before a night begins: which night it is, and what to aim for.
import ./game
import ./goals { Goals, Ribbon, Rosette }
import ./nights { Night }
import ./outcome { Goal }
import ./plate { Cutlery, Plate, Steam }
import ./saved
import ./supper { bite_count }
import ./words { pounds }

table forewarning(night: Night) -> Str {
  :tuesday   => "A quiet one. Colonel Pym, at table 4, has been thinking about mustard since lunch."
  :wednesday => "The reading circle is in. A raised menu blinds its reader, and hides what’s behind it."
  :thursday  => "The Critic has table 5. That stare crosses the room, and that tip counts three times."
  :friday    => "There are children at table 4. They look everywhere, and want things at once."
  :saturday  => "A full house, with the Critic in the middle of it. Eat when you can."
}

pub view Briefing() {
  live night = game.shift.night
  live best = saved.records.best(@night)
  live won = Goal.all.filter(goal => saved.records.has_won(@night, goal))

  <section class="story">
    <svg viewBox="-130 -112 260 216" aria-hidden="true">
      <Cutlery/>
      <Plate night={@night} bites={0}/>
      <Steam warmth={100}/>
    </svg>
    <p class="lead">"Your supper is cooling behind the screen. Eight tables are in the way."</p>
    <ul>
      <li>
        <i class="seen" aria-hidden="true">"!"</i>
        <span><b>"Linger in a gaze"</b> ", and they think of something to ask for."</span>
      </li>
      <li>
        <i class="unseen" aria-hidden="true">"?"</i>
        <span><b>"Hide for too long"</b> ", and they fret your tip away."</span>
      </li>
      <li>
        <i class="glimpsed" aria-hidden="true">"♥"</i>
        <span><b>"Be glimpsed"</b> ", just for a moment. Then go and eat."</span>
      </li>
    </ul>
  </section>
  <section class="tonight">
    <div class="week" role="group" aria-label="Nights">
      for night in Night.all { <NightButton night={night}/> }
    </div>
    <p>{forewarning(@night)}</p>
    <Goals night={@night} won={@won}/>
    <Ribbon night={@night} is_won={saved.ribbons.has(@night)}/>
    if @best is some(best) {
      <p class="best">"Your best: {pounds(best.tips)}, and {best.bites} of {bite_count} bites"</p>
    }
  </section>
}

view NightButton(night: Night) {
  live stars = saved.records.stars(night)
  live has_ribbon = saved.ribbons.has(night)

  <button
    class="plain"
    aria-label="{night.title}, {@stars.with_noun("star", "stars")}{if @has_ribbon { " and the ribbon" } else { "" }}"
    aria-pressed={night == game.shift.night}
    on.click={game.set_up(night)}
  >
    {night.title.first_bytes(3)}
    <small>"{"★".repeat(@stars)}{"☆".repeat(3 - @stars)}" <Rosette is_won={@has_ribbon}/></small>
  </button>
}
