// The result of a deal in a practice: the true counts, and everyone's guesses and misses.
import fields { Fields }
import extra/data_table
import ../cards { Chord, Pitch }
import ../miners { Miner }
import ../practice { Practice }

data Line {
  name: Text,
  coal: Int,
  iron: Int,
  copper: Int,
  silver: Int,
  gold: Int,
  misses: Text,
  total: Text,
}

Line is Fields

fn line_of(name: Str, counts: Chord, misses: Str = "", total: Str = "") -> Line {
  [coal, iron, copper, silver, gold] = counts.voices
  Line { name, coal, iron, copper, silver, gold, misses, total }
}

fn lines_of(practice: Practice) -> List<Line> {
  score = practice.scores.last() else return []
  [line_of("True", score.counts)] + Miner.all.map(
    miner => line_of(
      miner.label,
      score.guess_of(miner),
      misses: "{score.misses(miner)}",
      total: "{practice.misses(miner)}",
    )
  )
}

pub view Scorecard(practice: Practice) {
  live columns = [data_table.column("name", "Counts", sortable: false)]
    + Pitch.all.map(pitch => data_table.column(pitch.name, pitch.label, sortable: false))
    + [
      data_table.column("misses", "Misses", sortable: false),
      data_table.column("total", "In all", sortable: false),
    ]

  live lines = lines_of(practice)
  live table = data_table.table(@lines, line => line.name, @columns)

  <data_table.Table class="scorecard" table={@table} label="Guesses and misses" cards={false}>
    view cell(line, field) {
      <span class="pitch-{Pitch.from_name(field)?.name else "none"}">
        {@table.cell_text(line, field)}
      </span>
    }
  </data_table.Table>
}
