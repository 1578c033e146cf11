// Tells the operator's log what each step showed.
import logging
import ./findings { Findings }
import ./run { Run, StepNumber }
import ./shift { Shift }

pub fn write(name: Str, run: Run, step: StepNumber) {
  found = run.ended[step - 1]
  report = found.sample
  fields: List<(LogLine, LogLine)> = [
    ("run", "{name}"),
    ("step", "{step}"),
    ("celsius", "{report.scan.temperature}"),
  ]
  with Log = logging.ExtraFields { fields } {
    if run.changed_tolerance(step) is some(tolerance) {
      logging.info("tolerance used", [("tolerance", "{tolerance}")])
    }

    for i in 0..found.sent().peaks.size { write_peak(found, i) }
    if found.shift() is some(measured) { write_shift(measured) }

    assigned = report.assigned_count()
    match report.cell {
      some(cell) => logging.info("cell refined", [
        ("edge", "{cell.edge}"),
        ("error", "{cell.error}"),
        ("peaks", "{assigned}"),
      ])
      none => logging.warn("no cell", [("peaks", "{assigned}")])
    }

    if report.is_transition() {
      logging.warn("likely transition", [("split_lines", "{report.split_lines}")])
    }
  }
}

fn write_peak(found: Findings, i: Size) {
  angle = found.sent().peaks[i]
  match found.verdict(i) {
    :known(taker) => logging.info("peak taken", [
      ("angle", "{angle}"),
      ("line", "{taker.number}"),
      ("position", "{taker.position}"),
    ])
    :assigned(hkl, predicted) => logging.info("peak assigned", [
      ("angle", "{angle}"),
      ("hkl", "{hkl.h},{hkl.k},{hkl.l}"),
      ("predicted", "{predicted}"),
    ])
    :unassigned => logging.info("peak unassigned", [("angle", "{angle}")])
  }
}

fn write_shift(measured: Shift) {
  count = measured.peak_count
  match measured.degrees {
    some(degrees) => logging.info("shift measured", [("shift", "{degrees}"), ("peaks", "{count}")])
    none => logging.warn("no shift", [("peaks", "{count}")])
  }
}
