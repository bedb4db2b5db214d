import ./runs { parse_and_run }
import ./samples { eventful }

fn picture_of(text: Str) -> Text {
  (scenario, outcome) = parse_and_run(text)
  render(scenario.names, outcome.history, "")
}

test "a bar's place and color match its times and its robot" {
  picture = picture_of("robots a b c\nlink * -> *\nat 1m crash c\nat 6m restart c")
  expect picture.contains(
    `x="90.00" y="150" width="450.00" height="20" fill="#e4e4e4"><title>1:00 to 6:00: down<`
  )
  expect picture.contains(`width="900.00" height="20" fill="#56b4e9"><title>0:00 to 10:00: a<`)
  expect picture.count("<polyline") == 3
}

test "the count axis runs from zero to the highest count" {
  expect [0, 9, 99].map(count => height_of(count, 99)) == [0, 120, 240]
}

test "a preference that never settles doesn't make the picture grow" {
  // Two deaf robots take turns at being the least accused.
  (scenario, outcome) = parse_and_run("robots a b c\nlink * -> c\nduration 4h")
  picture = render(scenario.names, outcome.history, "")
  expect outcome.history.preferences[2].spans.size > 1000
  expect picture.count("<rect") < 30 and picture.contains(": changing<")
}

// The attributes and contents of each of the picture's elements of one kind.
fn elements(picture: Str, tag: Str) -> List<Text> {
  picture.split_text("<{tag} ").list()[1..].map(rest => copy rest.cut_text("</").0.cut_text("/>").0)
}

test "the leader's lane has each stable period and each gap, and a tick for each win" {
  picture = picture_of(eventful)

  // A second is 2.5 pixels wide.
  expect elements(picture, "rect").filter(rect => rect.contains(` y="42" `)) == [
    `x="0.00" y="42" width="19.76" height="20" fill="#e4e4e4"><title>0:00 to 0:07.905: none`,
    `x="19.76" y="42" width="130.24" height="20" fill="#56b4e9"><title>0:07.905 to 1:00: ada, term 1`,
    `x="150.00" y="42" width="33.85" height="20" fill="#e4e4e4"><title>1:00 to 1:13.540: none`,
    `x="183.85" y="42" width="266.15" height="20" fill="#e69f00"><title>1:13.540 to 3:00: bo, term 2`,
    `x="450.00" y="42" width="19.12" height="20" fill="#e4e4e4"><title>3:00 to 3:07.648: none`,
    `x="469.12" y="42" width="303.48" height="20" fill="#2bb58c"><title>3:07.648 to 5:09.040: cy, term 3`,
    `x="772.60" y="42" width="127.40" height="20" fill="#e4e4e4"><title>5:09.040 to 6:00: none`,
  ]

  ticks = elements(picture, "line").filter(line => line.contains("black"))
  expect ticks.map(tick => copy tick.cut(' ').0) == [`x1="18.51"`, `x1="182.60"`, `x1="467.87"`]
}

test "a robot's lane names the robots that it preferred" {
  bars = elements(picture_of(eventful), "rect").filter(rect => rect.contains(` y="172" `))
  expect bars.map(bar => copy bar.cut_last('=').1 else "") == [
    `"#56b4e9"><title>0:00 to 1:08.782: ada`,
    `"#e69f00"><title>1:08.782 to 3:01.540: bo`,
    `"#2bb58c"><title>3:01.540 to 4:00: cy`,
    `"#e4e4e4"><title>4:00 to 6:00: down`,
  ]
}

test "each robot's line runs through its own counts, in its own color" {
  // The counts are 0, 1 and 10 after these restarts, so the axis runs from y = 454 up to 214.
  lines = elements(
    picture_of("robots a b c\nlink * -> *\nat 5m restart b\n{"at 2m restart c\n".repeat(10)}"),
    "polyline",
  )
  expect lines[0].contains(`900.00,454" fill="none" stroke="#56b4e9"`)
  expect lines[1].contains(" 450.00,454 452.50,385 ") and lines[1].contains("#e69f00")
  expect lines[2].contains(" 180.00,454 182.50,214 ") and lines[2].contains("#2bb58c")
}

test "changes too quick to draw are never drawn as stable leadership" {
  // a leads for a few seconds at a time, and a pixel is 8s wide.
  picture = picture_of("robots a\nduration 2h\nat 10s crash a\nat 11s restart a\nat 12s crash a")
  expect elements(picture, "rect")
      .filter(rect => rect.contains(` y="42" `))
      .map(bar => copy bar.cut_last('=').1 else "")
    == [`"#909090"><title>0:00 to 0:12: changing`, `"#e4e4e4"><title>0:12 to 2:00:00: none`]
}

// The words of the labels that have this attribute, in the order that they're drawn.
fn labels(picture: Str, attribute: Str) -> List<Text> {
  elements(picture, "text")
    .filter(text => text.contains(attribute))
    .map(text => copy text.cut('>').1 else "")
}

test "the lanes, the lines and both axes have the right labels" {
  picture = picture_of(eventful)
  expect labels(picture, `x="-24.00"`) == ["ada", "bo", "cy", "di"]
  expect labels(picture, `x="920.00"`) == ["di", "ada", "cy", "bo"]  // The most accused is on top.
  expect labels(picture, `x="-8.00"`) == ["0", "1", "10"]
  expect labels(picture, `"middle"`) == List.filled_by(11, tick => clock(tick * 36s))

  swatches = elements(picture, "rect").filter(rect => rect.contains(`width="10"`))
  expect swatches.map(rect => copy rect.cut_last('=').1 else "")
    == [0, 1, 2, 3, 3, 0, 2, 1].map(id => "\"{palette[id]}\"")
}
