// Lays statements out as tables for a person to read.
import attendance { Statement }
import unicode { Align }

type Row = List<Text>

// A table with no rows is left out.
pub fn tables(statements: [Statement]) -> Text {
  sections: List<Text> = [
    section(
      "Closures",
      ["employee", "from", "to", "announcement", "closed"],
      [],
      statements.flat_map(statement => closure_rows(statement)),
    ),
    section(
      "Pay",
      ["employee", "from", "to", "minutes", "kind", "rate", "amount", "announcement", "booking"],
      [:left, :left, :left, :right, :left, :right, :right],
      statements.flat_map(statement => pay_rows(statement)),
    ),
    section(
      "Leave handed back",
      ["employee", "from", "to", "minutes", "kind", "announcement", "booking"],
      [:left, :left, :left, :right],
      statements.flat_map(statement => leave_rows(statement)),
    ),
    section(
      "Work outside shifts, not paid here",
      ["employee", "minutes"],
      [:left, :right],
      statements.flat_map(statement => unscheduled_rows(statement)),
    ),
  ]

  sections.filter(text => not text.is_empty()).join("\n")
}

fn section(title: Str, header: Row, alignments: [Align], rows: List<Row>) -> Text {
  if rows.is_empty() { return "" }
  "{title}\n{unicode.format_table([header] + rows, alignments)}"
}

fn closure_rows(statement: Statement) -> List<Row> {
  var rows = List<Row>()
  for closure in statement.closures {
    places = closure.places.map(place => place.name).join(", ")
    rows.push([
      statement.employee,
      "{closure.hours.from}",
      "{closure.hours.to}",
      closure.announcement,
      places,
    ])
  }

  rows
}

fn pay_rows(statement: Statement) -> List<Row> {
  var rows = List<Row>()
  for line in statement.pay_lines {
    rows.push([
      statement.employee,
      "{line.hours.from}",
      "{line.hours.to}",
      "{line.minutes}",
      line.kind.name,
      line.rate.text().without_trailing_zeros(),
      "{line.amount}",
      line.announcement else "",
      line.booking else "",
    ])
  }

  rows.push([statement.employee, "", "", "", "total", "", "{statement.total_pay}"])
  rows
}

fn leave_rows(statement: Statement) -> List<Row> {
  var rows = List<Row>()
  for refund in statement.leave_handed_back {
    for part in refund.parts {
      rows.push([
        statement.employee,
        "{part.hours.from}",
        "{part.hours.to}",
        "{part.minutes}",
        refund.kind,
        part.announcement,
        refund.booking,
      ])
    }
  }

  rows
}

fn unscheduled_rows(statement: Statement) -> List<Row> {
  if statement.unscheduled_minutes == 0 { return [] }
  [[statement.employee, "{statement.unscheduled_minutes}"]]
}
