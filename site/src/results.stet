// The end of the night: the tips, beside what's left of the supper.
import fields
import extra/data_table
import widgets/dialog
import ./diner { Diner }
import ./goals { Goals, Ribbon }
import ./nights { Night }
import ./outcome { Goal, Outcome }
import ./plate { Cutlery, Plate, supper_name }
import ./ribbons { earns_ribbon }
import ./room
import ./shift { Shift }
import ./supper { bite_count }
import ./words { pounds }

pub view Results(shift: Shift, on.choose: Night) {
  live outcome = Outcome.of(shift)
  live won = Goal.all.filter(goal => @outcome.meets(goal))
  live has_ribbon = earns_ribbon(shift)

  <dialog.AlertDialog
    class="results"
    aria-label="The night’s result"
    on.close={on.choose(shift.night)}
  >
    <header>
      <h2>"Closing time, {shift.night.title}"</h2>
      <p class="verdict" tabindex="-1" autofocus>{@outcome.verdict(@has_ribbon)}</p>
    </header>
    <div class="takings">
      <Receipt shift={shift}/>
      <Leftovers outcome={@outcome}/>
    </div>
    <div class="stars">
      <Goals night={shift.night} won={@won}/>
      <Ribbon night={shift.night} is_won={@has_ribbon}/>
      <p class="asked">"They made {shift.requests().with_noun("request", "requests")} tonight."</p>
    </div>
    <details>
      <summary>"Diner by diner"</summary>
      <Ledger diners={shift.diners}/>
    </details>
    <footer>
      <button on.click={on.choose(shift.night)}>"Work {shift.night.title} again"</button>
      if shift.night.next() is some(next) {
        <button class="primary" on.click={on.choose(next)}>"On to {next.title}"</button>
      }
    </footer>
  </dialog.AlertDialog>
}

view Receipt(shift: Shift) {
  <section class="receipt" aria-label="Tips">
    <h3>"Your tips"</h3>
    <ol>
      for number in 1..=room.table_count {
        <li><span>"Table {number}"</span><span>{pounds(shift.tips_at(number))}</span></li>
      }
    </ol>
    <p class="total"><span>"Total"</span><strong>{pounds(shift.tips())}</strong></p>
  </section>
}

view Leftovers(outcome: Outcome) {
  <figure>
    <svg
      viewBox="-130 -104 260 208"
      role="img"
      aria-label="Your plate, with {(bite_count - outcome.bites).with_noun("bite", "bites")} left"
    >
      <Cutlery/>
      <Plate night={outcome.night} bites={outcome.bites}/>
    </svg>
    <figcaption>
      <strong>"You ate {outcome.bites} of {bite_count} bites"</strong>
      <small>{supper_name(outcome.night)}</small>
    </figcaption>
  </figure>
}

data Entry {
  name: Text,
  table_number: Int,
  asked: Int,
  served: Int,
  withdrawn: Int,
  fretted: Int,
  tip: Int,
}

Entry is fields.Fields

fn entry_for(diner: Diner) -> Entry {
  Entry {
    name: diner.seat.guest.title,
    table_number: diner.seat.table_number,
    asked: diner.asked,
    served: diner.served,
    withdrawn: diner.withdrawn,
    fretted: (diner.fretted + 500) / 1000,
    tip: diner.tip,
  }
}

view Ledger(diners: List<Diner>) {
  live columns = [
    data_table.column("name", "Diner"),
    data_table.column("table_number", "Table", numeric: true),
    data_table.column("asked", "Asked", numeric: true),
    data_table.column("served", "Served", numeric: true),
    data_table.column("withdrawn", "Gave up", numeric: true),
    data_table.column("fretted", "Fretted", numeric: true),
    data_table.column("tip", "Tip", numeric: true),
  ]
  live table =
    data_table.table(diners.map(entry_for), entry => entry.name, @columns, is_paged: false)

  <data_table.Table table={@table} label="Diner by diner" cards={false}>
    view cell(entry, field) {
      match field {
        "tip" => "{pounds(entry.tip)}"
        "fretted" => "{entry.fretted}s"
        else => "{@table.cell_text(entry, field)}"
      }
    }
  </data_table.Table>
}
