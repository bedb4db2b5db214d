// The charts as a picture: three panels, one above another, that share a time axis.
import markup
import ./clock_time { clock }
import ./heartbeat { RobotId }
import ./history { History, part_of }
import ./timeline { Timeline }

const plot_width = 900
const lane_height = 22
const counts_height = 240
const char_width = 8  // Generous for the font, so that a label which is thought to fit does.

// These can be told apart with most kinds of color blindness.
const palette: [Str] = ["#56b4e9", "#e69f00", "#2bb58c", "#cc79a7", "#d9c92b", "#8f8fe0", "#e07440"]
const gray = "#e4e4e4"
const dark = "#909090"

data Look { fill: Text, label: Text }

// Draws from the top down. The time axis begins at x = 0, with the robots' names to its left.
type Canvas { names: [Text], duration: Duration, shapes: List<Html> = [], y: Int = 0 }

pub fn render(names: [Text], record: History, caption: Str) -> Text {
  var canvas = Canvas { names, duration: record.leadership.duration() }
  for line in caption.lines() {
    canvas.y += 20
    canvas.text(0.0, canvas.y, line)
  }

  canvas.draw_leadership(record)
  canvas.draw_preferences(record)
  canvas.draw_counts(record.samples)

  margin = 50 + char_width * (names.map(name => name.size).max() else 0)
  width = plot_width + 2 * margin
  height = canvas.y + 20
  picture: Html = """
    <svg xmlns="http://www.w3.org/2000/svg" width="{width}" height="{height}" font-family="sans-serif" font-size="13">
    <rect width="{width}" height="{height}" fill="white"/>
    <g transform="translate({margin} 8)">{canvas.shapes}</g>
    </svg>
    """
  picture.xml()
}

fn Canvas.draw_leadership(edit self, record: History) {
  names = @names
  @heading("Stable leader (pale: none; dark gray: changing fast; tick: a term is won)")
  @lane(record.leadership, plan => Look {
    fill: color(plan?.candidate),
    label: if plan is some(stable) {
      "{names[stable.candidate]}, term {stable.term}"
    } else {
      "none"
    },
  })

  for win in record.wins { @line(@x(win.at), @y - 5, @x(win.at), @y, "black") }
  @y += lane_height
}

fn Canvas.draw_preferences(edit self, record: History) {
  names = @names
  @heading("Whom each robot prefers (pale: it's down; dark gray: changing fast)")
  for id, preferences in record.preferences {
    @text(-24.0, @y + 15, @names[id], anchor: "end")
    @swatch(-18, @y + 5, id)
    @lane(preferences, preferred => Look {
      fill: color(preferred),
      label: if preferred is some(other) { names[other] } else { "down" },
    })

    @y += lane_height
  }
}

// The scale is logarithmic, since the lowest counts decide who leads, and a silent robot's count
// would flatten them.
fn Canvas.draw_counts(edit self, samples: [List<Int>]) {
  @heading("Accusations so far against each robot, with restarts (log scale)")
  totals = samples[samples.size - 1]
  most = max(totals.max() else 0, 10)
  @y += counts_height

  var level = 0
  while level <= most {
    y = @y - height_of(level, most)
    @line(0.0, y, F64(plot_width), y, gray)
    @text(-8.0, y + 4, "{level}", anchor: "end")
    level = max(1, level * 10)
  }

  for part in 0..=10 {
    time = part_of(@duration, part, 10)
    @line(@x(time), @y - counts_height, @x(time), @y + 5, gray)
    @text(@x(time), @y + 20, clock(time), anchor: "middle")
  }

  for id in 0..@names.size {
    var points = "0,{@y}"
    for index, counts in samples {
      x = @x(part_of(@duration, index + 1, samples.size))
      points += " {x.to_fixed(2)},{@y - height_of(counts[id], most)}"
    }

    @shapes.push("""
      <polyline points="{points}" fill="none" stroke="{color(id)}" stroke-width="2"/>
      """)
  }

  // Each line is named at its end. From the top down, a name moves down if it's in another's way.
  var label_y = 0
  for id in List.filled_by(totals.size, id => id).sorted_by(id => -totals[id]) {
    label_y = max(label_y + 14, @y - height_of(totals[id], most) + 4)
    @swatch(plot_width + 6, label_y - 9, id)
    @text(F64(plot_width + 20), label_y, @names[id])
  }

  @y = max(@y + 20, label_y)
}

fn height_of(count: Int, most: Int) -> Int {
  (F64(counts_height) * F64(count + 1).ln() / F64(most + 1).ln()).to_int_clamped(0, counts_height)
}

fn color(robot: RobotId?) -> Text {
  id = robot else return gray
  if id < palette.size { palette[id] } else { "hsl({id * 137 % 360}, 55%, 65%)" }
}

fn Canvas.x(self, time: Duration) -> F64 {
  F64(plot_width) * time.float_seconds() / @duration.float_seconds()
}

fn Canvas.heading(edit self, title: Str) {
  @shapes.push("<text x=\"0\" y=\"{@y + 30}\" font-weight=\"bold\">{title}</text>\n")
  @y += 42
}

// Spans in a row that are each under a pixel wide share one bar, so the picture stays small however
// often a value changes.
fn Canvas.lane<T>(edit self, values: Timeline<T>, look_of: fn(T) -> Look) {
  spans = values.spans
  pixel = @duration / plot_width
  var first = 0
  while first < spans.size {
    narrow = spans[first..].find_where(span => span.length() >= pixel) else (spans.size - first)
    count = max(narrow, 1)
    look = if count == 1 {
      look_of(spans[first].value)
    } else {
      Look { fill: dark, label: "changing" }
    }

    @bar(spans[first].from, spans[first + count - 1].to, look)
    first += count
  }
}

// Fills part of the current lane. Its tooltip has the exact times.
fn Canvas.bar(edit self, from: Duration, to: Duration, look: Look) {
  left = @x(from)
  width = @x(to) - left
  tooltip: Html = "<title>{clock(from)} to {clock(to)}: {look.label}</title>"
  @shapes.push("""
    <rect x="{left.to_fixed(2)}" y="{@y}" width="{width.to_fixed(2)}" height="{lane_height - 2}" fill="{look.fill}">{tooltip}</rect>
    """)
  if width >= F64(char_width * (look.label.size + 1)) { @text(left + 5.0, @y + 15, look.label) }
}

fn Canvas.swatch(edit self, x: Int, y: Int, id: RobotId) {
  @shapes.push("<rect x=\"{x}\" y=\"{y}\" width=\"10\" height=\"10\" fill=\"{color(id)}\"/>\n")
}

fn Canvas.line(edit self, x1: F64, y1: Int, x2: F64, y2: Int, stroke: Str) {
  @shapes.push("""
    <line x1="{x1.to_fixed(2)}" y1="{y1}" x2="{x2.to_fixed(2)}" y2="{y2}" stroke="{stroke}"/>
    """)
}

fn Canvas.text(edit self, x: F64, y: Int, words: Str, anchor: Str = "start") {
  @shapes.push("<text x=\"{x.to_fixed(2)}\" y=\"{y}\" text-anchor=\"{anchor}\">{words}</text>\n")
}
