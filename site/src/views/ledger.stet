// The charts' figures, as a table that can be sorted and filtered.
import fields { Fields }
import extra/data_table { DataTable, column }
import ../rules/field { Field, Season }
import ../words

data Entry {
  year: Int,
  field: Text,
  crop: Text,
  outcome: Text,
  bushels: Int,
  nutrients: Int,
  weeds: Int,
  pests: Int,
}

pub Entry is Fields

pub view Ledger(farm_fields: List<Field>) {
  live columns = [
    column("year", "Year"),
    column("field", "Field", filter: true),
    column("crop", "Crop", filter: true),
    column("outcome", "Outcome"),
    column("bushels", "Bushels", numeric: true),
    column("nutrients", "Nutrients left", numeric: true),
    column("weeds", "Weeds left", numeric: true),
    column("pests", "Pests left", numeric: true),
  ]
  live table = data_table.table(
    entries(farm_fields),
    entry => "{entry.year} {entry.field}",
    @columns,
    default_sort: "year",
  )

  <DataTable table={@table} label="Ledger"/>
}

fn entries(farm_fields: [Field]) -> List<Entry> {
  var rows = List<Entry>()
  for index, field in farm_fields {
    for year, season in field.seasons {
      rows.push(entry_for(words.field_names[index], year + 1, season))
    }
  }

  rows
}

fn entry_for(field: Str, year: Int, season: Season) -> Entry {
  Entry {
    year,
    field,
    crop: words.crop_name(season.crop()),
    outcome: if season.grown.is_ruined() { "Ruined" } else { "Harvested" },
    bushels: season.grown.bushels(),
    nutrients: season.soil.count(:nutrient),
    weeds: season.soil.count(:weed),
    pests: season.soil.cards.count(card => card is :pest(_)),
  }
}
