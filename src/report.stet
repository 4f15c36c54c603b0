// Words a board's report.
import ./board_map { BoardMap }
import ./diagnosis { Fault }
import ./opens { Break, Trace }
import ./scan { Key }

// The verdict comes first, so that it's still there if the report is cut.
pub fn report_text(serial: Str, faults: [Fault], map: BoardMap? = none) -> Text {
  claim result.starts_with(if faults.is_empty() { "PASS {serial}\n" } else { "FAIL {serial}: " })
  claim every fault in faults { result.contains(fault_line(fault, map)) }

  // Those lines leave no room for a fault that wasn't found.
  claim result.size
    == if faults.is_empty() {
      "PASS {serial}\n".size
    } else {
      heading(serial, faults.size).size + faults.sum(fault => fault_line(fault, map).size)
    }

  if faults.is_empty() { return "PASS {serial}\n" }
  var text = heading(serial, faults.size)
  for fault in faults { text.add(fault_line(fault, map)) }
  text
}

// A report's lines on its faults, with no verdict.
pub fn explanation(faults: [Fault], map: BoardMap) -> Text {
  claim if faults.is_empty() {
    result == "no faults\n"
  } else {
    result.bytes == faults.flat_map(fault => fault_line(fault, map).bytes)
  }

  if faults.is_empty() { return "no faults\n" }
  var text = ""
  for fault in faults { text.add(fault_line(fault, map)) }
  text
}

fn heading(serial: Str, count: Size) -> Text {
  "FAIL {serial}: {count.with_noun("fault", "faults")}\n"
}

fn fault_line(fault: Fault, map: BoardMap?) -> Text { "  {describe(fault, map)}\n" }

fn describe(fault: Fault, map: BoardMap?) -> Text {
  match fault {
    :row_short(rows) => "row short: rows {numbers(rows)} are joined"
    :column_short(columns) => "column short: columns {numbers(columns)} are joined"
    :stuck([key]) => "stuck switch: {key_name(key, map)} is closed with nothing pressed"
    :stuck(keys) =>
      "stuck switch: at least one of {key_names(keys, map)}, which a short makes read alike"
    :open(:trace(trace, keys)) =>
      "open trace: {trace_name(trace)} doesn't reach {key_names(keys, map)}"
    :open(:broken(found)) => describe_break(found, map)
    :open(:key(key)) => "open trace: {key_name(key, map)} doesn't read when pressed"
    :unexplained(at) => "unexplained: {trace_name(:row(at.row))} reached {trace_name(:column(at.column))} when it shouldn't"
  }
}

fn describe_break(found: Break, map: BoardMap?) -> Text {
  near = if found.reached is some(key) { key_name(key, map) } else { "its contact" }
  place = "between {near} and {key_name(found.run[0], map)}"
  beyond = key_names(found.run, map)
  "open trace: {trace_name(found.trace)} is broken {place}, and doesn't reach {beyond}"
}

fn trace_name(trace: Trace) -> Text {
  match trace {
    :row(row) => "row {row + 1}"
    :column(column) => "column {column + 1}"
  }
}

fn numbers(traces: [Size]) -> Text { traces.map(trace => "{trace + 1}").join(", ") }

fn key_name(key: Key, map: BoardMap?) -> Text { map?.label(key) else key.name() }

fn key_names(keys: [Key], map: BoardMap?) -> Text { keys.map(key => key_name(key, map)).join(" ") }
