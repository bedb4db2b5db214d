// Charts for a terminal. They share a time axis, and have one row for each robot.
import ./heartbeat { RobotId }
import ./history { History, part_of }
import ./timeline { Timeline }
import ./clock_time { clock }

const columns = 72  // This divides history.sample_count.
const letters = "ABCDEFGHIJKLMNOPQRSTUVWXYZabcdefghijklmnopqrstuvwxyz"
const bars: [Str] = ["·", "▁", "▂", "▃", "▄", "▅", "▆", "▇", "█"]

pub fn render(names: [Text], record: History) -> Text {
  width = (names.map(name => name.size).max() else 0) + 6
  var text = "Stable leader (· none, ~ changed)\n"
  leaders = strip(record.leadership, plan => letter(plan?.candidate))
  text += "{" ".repeat(width)}{leaders}\n"

  text += "Whom each robot prefers (· it's down, ~ changed)\n"
  for id, preferences in record.preferences {
    text += "{label(names, id).pad_end(width)}{strip(preferences, letter)}\n"
  }

  rows = List.filled_by(names.size, id => new_accusations(record.samples, id))
  most = rows.flat_map(row => row).max() else 0
  text += "New accusations against each robot (· none{if most > 0 { ", █ {most}" } else { "" }})\n"
  for id, row in rows {
    text += "{label(names, id).pad_end(width)}{row.map(count => bar(count, most)).join("")}\n"
  }

  "{text}{" ".repeat(width)}{axis(record.leadership.duration())}\n"
}

fn label(names: [Text], id: RobotId) -> Text { "  {letter(id)} {names[id]}" }

// Robots beyond the alphabet share a sign.
fn letter(robot: RobotId?) -> Text {
  id = robot else return "·"
  letters.slice(id, id + 1) else "#"
}

// A column only shows a value that held all through it, so a short gap is never hidden.
fn strip<T>(values: Timeline<T>, symbol: fn(T) -> Text) -> Text {
  var text = ""
  for column in 0..columns {
    span = values.span_at(part_of(values.duration(), column, columns))
    is_steady = span.to >= part_of(values.duration(), column + 1, columns)
    text += if is_steady { symbol(span.value) } else { "~" }
  }

  text
}

// How many accusations were made against a robot in each column.
fn new_accusations(samples: [List<Int>], id: RobotId) -> List<Int> {
  totals = List.filled_by(columns, column => samples[(column + 1) * samples.size / columns - 1][id])
  List.filled_by(
    columns,
    column => totals[column] - if column > 0 { totals[column - 1] } else { 0 },
  )
}

fn bar(count: Int, most: Int) -> Text {
  bars[if count == 0 { 0 } else { (count * (bars.size - 1)).ceil_div(most) }]
}

fn axis(duration: Duration) -> Text {
  var text = ""
  for quarter in 0..4 {
    text += "|{clock(part_of(duration, quarter, 4))}".pad_end(columns / 4)
  }

  "{text}|{clock(duration)}"
}
