// Your tallies of exact, high and low guesses.
import fields { Fields }
import extra/data_table
import widgets/dialog
import ../cards { Pitch }
import ../tallies { Tally }

data Line { pitch: Text, exact: Int, too_high: Int, too_low: Int }
Line is Fields

fn lines_of(tally: [Tally; 5]) -> List<Line> {
  Pitch.all.map(pitch => {
    Tally { exact, too_high, too_low } = tally[Int(pitch)]
    Line { pitch: pitch.label, exact, too_high, too_low }
  })
}

action ask_to_clear() {
  skip if running

  is_sure = await dialog.confirm(
    "Clear both tallies?",
    detail: "Your settings and your record of rides will stay.",
    accept: "Clear",
    decline: "Keep them",
    is_destructive: true,
  )

  if is_sure { tallies.clear() }
}

// `children` go beside the button that clears the tallies.
pub view MyEar(children: view()) {
  <section class="my-ear" aria-labelledby="my-ear-title">
    <header>
      <h2 id="my-ear-title">"My ear"</h2>
      <button on.click={ask_to_clear()}>"Clear the tallies"</button>
      children()
    </header>
    if tallies.is_damaged {
      <p class="warning">"The saved tallies were damaged, so they start again."</p>
    }
    <div class="tallies">
      <TallyTable title="By ear" tally={tallies.so_far.by_ear}/>
      <TallyTable title="With the picture" tally={tallies.so_far.with_picture}/>
    </div>
  </section>
}

view TallyTable(title: Str, tally: [Tally; 5]) {
  live columns = [
    data_table.column("pitch", "Pitch", sortable: false),
    data_table.column("exact", "Exact", sortable: false, numeric: true),
    data_table.column("too_high", "Too high", sortable: false, numeric: true),
    data_table.column("too_low", "Too low", sortable: false, numeric: true),
  ]

  live lines = lines_of(tally)
  live table = data_table.table(@lines, line => line.pitch, @columns)

  <div class="tally">
    <h3>{title}</h3>
    if tally.all(it => it == Tally {}) {
      <p class="muted">"No answers yet."</p>
    } else {
      <data_table.Table class="flush" table={@table} label={title} cards={false}/>
    }
  </div>
}

pub view MyEarButton() {
  var is_open = false

  <button on.click={@is_open = true}>"My ear"</button>
  if @is_open {
    <dialog.Dialog class="ear-dialog" aria-label="My ear" on.close={@is_open = false}>
      <MyEar><button autofocus on.click={@is_open = false}>"Close"</button></MyEar>
    </dialog.Dialog>
  }
}
