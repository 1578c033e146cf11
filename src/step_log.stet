// Tells the operator's log what each step showed.
import logging
import ./report { Report }

pub fn write(name: Str, step: Int, report: Report) {
  fields: List<(LogLine, LogLine)> = [
    ("run", "{name}"),
    ("step", "{step}"),
    ("celsius", "{report.scan.temperature}"),
  ]
  with Log = logging.ExtraFields { fields } {
    for i in 0..report.scan.peaks.size { write_peak(report, i) }

    assigned = report.assigned_count()
    match report.cell {
      some(cell) => logging.info("cell refined", [
        ("edge", "{cell.edge}"),
        ("error", "{cell.error}"),
        ("peaks", "{assigned}"),
      ])
      none => logging.warn("no cell", [("peaks", "{assigned}")])
    }

    if report.is_transition() {
      logging.warn("likely transition", [("split_lines", "{report.split_lines}")])
    }
  }
}

fn write_peak(report: Report, i: Size) {
  angle = report.scan.peaks[i]
  found = report.assignments[i] else return logging.info("peak unassigned", [("angle", "{angle}")])
  hkl = found.reflection
  logging.info("peak assigned", [
    ("angle", "{angle}"),
    ("hkl", "{hkl.h},{hkl.k},{hkl.l}"),
    ("predicted", "{found.predicted}"),
  ])
}
