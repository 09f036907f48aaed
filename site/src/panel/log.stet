// The notebook, as a table of the counts so far.
import fields
import extra/data_table
import ../game
import ../rules/notebook { Sample }
import ./words

data Entry { stop: Int, reach: Int, place: Text, blue: Int, red: Int }
Entry is fields.Fields

fn entry(stop: Int, sample: Sample) -> Entry {
  Sample { reach, shares } = sample
  Entry { stop, reach, place: game.land.name(reach), blue: shares.blue, red: shares.red }
}

pub view Log() {
  live samples = game.trip.notebook.samples
  live entries = List.filled_by(@samples.size, stop => entry(stop, @samples[stop]))
  live columns = [
    data_table.column("place", "Notebook"),
    data_table.column("blue", "Blue", numeric: true),
    data_table.column("red", "Red", numeric: true),
  ]
  live table = data_table.table(@entries, it => "{it.stop}", @columns)

  <data_table.Table table={@table} label="Notebook" class="log" cards={false}>
    view cell(row, field) {
      match field {
        "blue" => <Share class="blue" share={row.blue} reach={row.reach}/>
        "red" => <Share class="red" share={row.red} reach={row.reach}/>
        else => <button
          class="link"
          aria-label="Go to {row.place}"
          on.click={game.select(row.reach)}
        >
          {row.place}
        </button>
      }
    }
  </data_table.Table>
}

view Share(share: Int, reach: Int, ...span) {
  <span class.absent={share == 0} ...>
    if share > 0 {
      <small>"({words.stone_range(share, game.land.glacier.total(reach))}) "</small>
    }
    <strong>"{share}%"</strong>
  </span>
}
