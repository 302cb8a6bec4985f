// The measures of everyone who's singing, in the same order as their rings.
import fields
import extra/data_table
import ./bowl { handful_count }
import ./performance
import ./rose/rings
import ./round { Round }

data Entry {
  generation: Int,
  name: Text,
  handfuls: List<Int>,
  begun: Int,
  total: Int,
  opacity: F64,
}

Entry is fields.Fields

fn entries(round: Round) -> List<Entry> {
  round.voices().map(voice => Entry {
    generation: voice.generation,
    // The listener isn't one of the family until her turn is over.
    name: round.family.cooks.first_where(cook => cook.generation == voice.generation)?.name()
      else "You",
    handfuls: voice.handfuls,
    begun: voice.begun,
    total: voice.handfuls.sum(),
    // Rounding saves drawing the table again in every frame.
    opacity: min(2.0 * rings.youth(voice), 1.0).sqrt().round_to(2),
  })
}

fn columns() -> List<data_table.Column> {
  handfuls = List.filled_by(
    handful_count,
    i => data_table.column("{i}", "{i + 1}", numeric: true, has_data: false),
  )
  [data_table.column("name", "Cook", sortable: false)]
    + handfuls
    + [data_table.column("total", "Grams", sortable: false)]
}

pub view RecipeBook() {
  live rows = entries(performance.round)
  live table = data_table.table(@rows, entry => "{entry.generation}", columns(), is_paged: false)

  <data_table.Table
    table={@table}
    label="Each cook’s handfuls, in grams"
    cards={false}
    class="recipe-book"
    cell={Cell}
  />
}

view Cell(entry: Entry, field: Text) {
  <span style.opacity={entry.opacity}>
    if field.to_int() is some(index) {
      if entry.handfuls.get(index) is some(grams) {
        <span
          class="handful"
          class.sounding={index + 1 == entry.begun}
          style.--hue={rings.hues[index]}
        >
          "{grams}"
        </span>
      } else {
        "·"
      }
    } else if field == "name" {
      <span class.you={entry.name == "You"}>{entry.name}</span>
    } else {
      "{entry.total}"
    }
  </span>
}
