// The end of a ride or a practice: who won, and how each showdown went.
import fields { Fields }
import extra/data_table
import ../current
import ../narration
import ../record
import ../ride { Outcome }
import ./start { PractiseAgain, Start }

pub view Results() {
  live session = current.session

  <div class="results">
    <h2 tabindex="-1" autofocus>{narration.of_result(@session)}</h2>
    <ol class="standings" aria-label="Standings">
      for miner in @session.standings() {
        <li class.first={@session.place(miner) == 1}>
          <small>"{narration.ordinal(@session.place(miner))} "</small>
          <b>"{miner.label} "</b>
          <span>{narration.of_total(@session, miner)}</span>
        </li>
      }
    </ol>
    if @session.is_at_surface() { <Start label="Ride again"/> } else { <PractiseAgain/> }
  </div>
}

data Line { depth: Text, said: Text, challenger: Text, count: Int, yours: Text }
Line is Fields

fn line_of(outcome: Outcome) -> Line {
  showdown = outcome.showdown
  gain = outcome.gain_of(:you)
  Line {
    depth: "{outcome.level.meters} m",
    said: "{showdown.claimant.label}: {showdown.bid.label()}",
    challenger: showdown.challenger.label,
    count: showdown.found,
    yours: if gain > 0 { "+{gain}" } else if gain < 0 { "−{-gain}" } else { "0" },
  }
}

pub view Logbook(outcomes: [Outcome]) {
  live columns = [
    data_table.column("depth", "Depth", sortable: false),
    data_table.column("said", "Claim", sortable: false),
    data_table.column("challenger", "Called by", sortable: false),
    data_table.column("count", "Count", sortable: false, numeric: true),
    data_table.column("yours", "You", sortable: false, numeric: true),
  ]

  live lines = outcomes.map(line_of)
  live table = data_table.table(@lines, line => line.depth, @columns)

  <section class="logbook" aria-label="The ride">
    <h2>"The nine showdowns"</h2>
    <data_table.Table class="flush" table={@table} label="Showdowns" cards={false}/>
    <dl class="record">
      <div><dt>"Rides"</dt><dd>{record.so_far.rides}</dd></div>
      <div><dt>"Wins"</dt><dd>{record.so_far.wins}</dd></div>
      <div><dt>"Best purse"</dt><dd>{record.so_far.best_purse}</dd></div>
    </dl>
  </section>
}
