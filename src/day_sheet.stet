// A day's schedule as a spreadsheet, with a row for each job.
import csv
import ./schedule { Batch, Line }
import ./shop { Shop }

// Times are :general, so that a spreadsheet reads them as times.
table Column   | format: csv.ColumnFormat {
  batch        | :general
  status       | :words
  stock        | :words
  finishing    | :words
  changeover   | :words
  batch_starts | :general
  batch_ends   | :general
  job          | :general
  customer     | :words
  artwork      | :words
  quantity     | :general
  run_minutes  | :general
  due          | :general
  late         | :words
}

pub fn write(shop: Shop, batches: [Batch]) -> csv.Writer {
  var sheet = csv.Writer.for_people(',', Column.all.map(column => column.format))
  for column in Column.all { sheet.write_cell(column.name) }
  sheet.end_row()

  for position, batch in batches {
    for line in batch.lines {
      sheet.write_row(Column.all.map(column => cell(shop, column, position + 1, batch, line)))
    }
  }

  sheet
}

// A batch's times are on each of its rows, and its changeover is only on the first.
fn cell(shop: Shop, column: Column, batch_number: Int, batch: Batch, line: Line) -> Text {
  job = line.job
  match column {
    :batch => "{batch_number}"
    :status => batch.status.name
    :stock => batch.setup.stock
    :finishing => batch.setup.finishing.name
    :changeover => yes_or_no(batch.changes_over and line.job_id == batch.lines[0].job_id)
    :batch_starts => shop.clock_time(batch.starts)
    :batch_ends => shop.clock_time(batch.ends)
    :job => "{job.number}"
    :customer => job.order.email
    :artwork => job.artwork_name
    :quantity => "{job.order.quantity}"
    :run_minutes => "{line.minutes}"
    :due => shop.clock_time(job.order.due)
    :late => yes_or_no(batch.is_late_for(job))
  }
}

fn yes_or_no(is_so: Bool) -> Str {
  if is_so { "yes" } else { "no" }
}
