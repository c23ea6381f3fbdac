// Reads a recall's lines from a spreadsheet's CSV file.
import csv
import error
import ./matching { NewLine }

const range_columns: [Str] = ["lot_from", "lot_to", "date_from", "date_to"]

// Stops after `limit` lines and one more, so that the caller can tell that there are too many.
pub fn read_lines(file: [u8], limit: Int) -> List<NewLine> fails error.Error {
  text = file.utf8() else fail error.bad_request("the file isn't UTF-8 text")
  read_rows(text, limit) catch failure {
    fail match failure {
      csv.ParseError(e) => e.error()
      csv.RecordError(e) => e.error()
      error.Error(e) => e
    }
  }
}

fn read_rows(text: Str, limit: Int) -> List<NewLine> {
  var reader = csv.named_reader(text, ',', max_cells: 100)

  // If a misspelled range were ignored, its lines would recall every lot.
  if reader.names.any(name => name != "product" and not range_columns.has(name)) {
    fail error.bad_request("the columns are product, lot_from, lot_to, date_from and date_to")
  }

  options = csv.RecordOptions { allow_missing: range_columns, trim_cells: true }
  var lines = List<NewLine>()
  while lines.size <= limit and reader.next() {
    if reader.row.all(cell => cell.is_blank()) { continue }  // how a spreadsheet saves an empty row

    // allow(mass-assignment): every field of a Line is the coordinator's to set
    lines.push(reader.decode<NewLine>(options))
  }

  lines
}
