// Writes the text of every CSV that the page downloads.
import csv

pub fn csv_text(rows: [List<Text>]) -> Text {
  require rows.all(row => row.size > 1)
  claim csv.is_written_table(result, rows, ',', true)

  var out = csv.Writer.for_people(',')
  for done, row in rows {
    spec before = out.pending_text()
    out.write_row(row)
    proof csv.written_table_grows(out.pending_text(), before, rows, done, out)
  }

  out.take_text()
}
