// The tables of combinations.
part of report

fn risk_table(title: Str, rows: [Row], notation: Notation) -> Text {
  var cells: List<List<Text>> = [
    ["failed", "combinations", "losing", "chance of loss", "expected amount lost"],
  ]
  for failures, row in rows {
    cells.push([
      "{failures}",
      "{row.combinations}",
      "{row.losing}",
      chance_text(row.chance(), notation, shows_fraction: true),
      amount_text(row.expected_loss()),
    ])
  }

  "\n{title}\n" + unicode.format_table(cells, [:right, :right, :right])
}

fn amount_text(amount: Fraction) -> Text {
  exact = amount.exact()
  if exact.has('/') { "{exact} = {amount.decimal()}" } else { exact }
}
