// A table with a row for each trustee.
import extra/data_table { Column, Query }
import ../rules/meeting { Trustee }

// No column sorts, since a row that moved while its name was being typed would lose the reader.
pub fn column(name: Str, label: Str) -> Column {
  data_table.column(name, label, sortable: false, cell_class: "wrap", has_data: name == "name")
}

pub view TrusteeTable(
  label: Str,
  trustees: List<Trustee>,
  columns: [Column],
  cell: view(Trustee, Text),
) {
  // Every row is on one page, so that a doubt's link can reach any of them.
  live query = Query { page_size: max(1, trustees.size) }
  live table = data_table.table(trustees, trustee => "{Int(trustee.id)}", columns, @query)

  <data_table.Table
    table={@table}
    label={label}
    empty="No trustees are listed yet."
    class="roll"
    cell={cell}
  />
}
