// Makes a record from the cells of one row.
import csv

// csv only decodes text, so the cells are written out as a table with one row.
pub fn decode<T: csv.Csv + Owned>(names: [Text], cells: [Text], allow_missing: [Str] = []) -> T {
  var writer = csv.Writer.for_programs(',')
  writer.write_row(names)
  writer.write_row(cells)
  text = writer.take_text()

  var reader = csv.named_reader(text, ',')
  _ = reader.next()
  reader.decode<T>(csv.RecordOptions { allow_missing, trim_cells: true })
}
