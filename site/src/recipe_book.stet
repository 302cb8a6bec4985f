// The measures of everyone who's singing, in the same order as their rings.
import fields
import extra/data_table
import ./bowl { handful_count }
import ./buttons { Button }
import ./fading
import ./family { Cook }
import ./listening
import ./part { Part }
import ./performance
import ./rose/rings
import ./round { Round }

data Entry {
  generation: Int,
  name: Text,
  handfuls: List<Int>,
  begun: Int,
  total: Int,
  opacity: F64,
  can_be_chosen: Bool,
  is_chosen: Bool,
  is_original: Bool,
}

Entry is fields.Fields

fn entry_for(part: Part, round: Round, chosen: Int?) -> Entry {
  voice = part.voice

  // The listener isn't one of the family until her turn is over.
  cook: read Cook? = round.family.cooks.first_where(cook => cook.generation == voice.generation)
  Entry {
    generation: voice.generation,
    name: cook?.name() else if voice.is_original() { "The original" } else { "You" },
    handfuls: voice.handfuls,
    begun: voice.begun,
    total: voice.handfuls.sum(),
    // Rounding saves drawing the table again in every frame.
    opacity: max(min(2.0 * rings.youth(voice), 1.0).sqrt(), fading.fraction(part.prominence))
      .round_to(2),
    can_be_chosen: cook.map(listening.can_be_chosen) else false,
    is_chosen: voice.generation == chosen,
    is_original: voice.is_original(),
  }
}

fn columns() -> List<data_table.Column> {
  handfuls = List.filled_by(
    handful_count,
    i => data_table.column("{i}", "{i + 1}", numeric: true, has_data: false),
  )
  [data_table.column("name", "Cook", sortable: false)]
    + handfuls
    + [data_table.column("total", "Grams", sortable: false)]
}

pub view RecipeBook() {
  live rows = performance.parts.map(
    part => entry_for(part, performance.round, performance.singled_out?.generation)
  )
  live table = data_table.table(@rows, entry => "{entry.generation}", columns(), is_paged: false)

  <data_table.Table
    table={@table}
    label="Each cook’s handfuls, in grams"
    cards={false}
    class="recipe-book"
    cell={Cell}
  />
}

// As a `row-link`, it takes a click anywhere in her row.
view NameButton(entry: Entry) {
  <Button
    class="plain cook row-link"
    title="Single out this cook"
    aria-pressed={entry.is_chosen}
    aria-disabled={not entry.can_be_chosen}
    on.press={performance.choose_cook(entry.generation)}
  >
    <span class.you={entry.name == "You"} style.opacity={entry.opacity}>{entry.name}</span>
  </Button>
}

view Cell(entry: Entry, field: Text) {
  if field != "name" {
    <Weight entry={entry} field={field}/>
  } else if entry.is_original {
    <span class="original-name">{entry.name}</span>
  } else {
    <NameButton entry={entry}/>
  }
}

view Weight(entry: Entry, field: Text) {
  <span style.opacity={entry.opacity}>
    if field.to_int() is some(index) {
      if entry.handfuls.get(index) is some(grams) {
        <span
          class="handful"
          class.sounding={index + 1 == entry.begun}
          style.--hue={rings.hues[index]}
        >
          "{grams}"
        </span>
      } else {
        "·"
      }
    } else {
      "{entry.total}"
    }
  </span>
}
