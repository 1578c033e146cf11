// The whole text of a report, which the server only ever words a line at a time.
import ./protocol
import ./run { Run, StepNumber }
import ./runs { Name }

pub fn report_lines(name: Name, run: Run, step: StepNumber) -> Text {
  List
    .filled_by(protocol.line_count(run, step), at => protocol.report_line(name, run, step, at))
    .join("")
}
