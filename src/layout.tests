import server/scenarios
import ./client { create_request, outcome, send, with_server }
import ./samples { layout_of, panel, sheet }

test "a layout's lines may come in any order" {
  layout = layout_of("vent out 2 1;row 4 5 0;gel 600;;row 6 7 8;inlet in 0 0;sensor mid 1 1")
  expect (layout.grid.width, layout.grid.height()) == (3, 2)
  expect layout.grid.thickness == [4, 5, 0, 6, 7, 8]
  expect layout.inlets == [Inlet { name: "in", cells: [0] }]
  expect layout.vents == [Vent { name: "out", cells: [5] }]
  expect layout.sensors == [Sensor { name: "mid", cell: 4 }]
  expect layout.gel_time == 600
}

expect layout_of("row 1;inlet a 0 0;vent b 0 0").gel_time == 14_400

test "a bad layout is refused with its reason" {
  for (extra, reason) in [
    ("row 1 1", Refusal.ragged),
    ("row 1 1 100", :bad_number),
    ("row 1 1 -1", :bad_number),
    ("gel 0", :bad_number),
    ("gel 86401", :bad_number),
    ("gel 5;gel 5", :duplicate),
    ("sensor a 1 0", :duplicate),
    ("vent a 1 0", :duplicate),
    ("inlet b 1 0", :duplicate),
    ("inlet a 1 0", :duplicate),
    ("sensor s 2 0", :no_cloth(none)),
    ("sensor s 3 0", :no_cloth(none)),
    ("sensor s 0 1", :no_cloth(none)),
    ("sensor s 0 9223372036854775807", :no_cloth(none)),
    ("sensor s! 0 0", :bad_name),
    ("sensor s 0", :bad_line),
    ("sensor s 0 0 0 0", :bad_line),
    ("inlet c", :bad_line),
    ("inlet c 0 0 2", :bad_line),
    ("vent c 0 0 2", :bad_line),
    ("vent c 0 0 2 0", :no_cloth(none)),
    ("inlet c 9 0 1 x", :bad_number),
    ("pump p 0 0", :bad_line),
  ] {
    expect refusal_of("row 1 1 0;inlet a 0 0;vent b 1 0;{extra}") == reason
  }

  expect refusal_of(each("", "row", "row 1;inlet a 0 0", "row 1;vent b 0 0")) == :incomplete
}

// Returns why a layout is refused, leaving out any place.
fn refusal_of(text: Str) -> Refusal? {
  _ = layout_of(text) catch reason {
    return if reason is :no_cloth(_) { :no_cloth(none) } else { reason }
  }

  none
}

fn refusal_place(text: Str) -> Place? {
  _ = layout_of(text) catch :no_cloth(place) { return place }
  none
}

test "the first fitting that's off the cloth is named, whatever its kind" {
  for (fittings, place) in [
    ("sensor s 1 0;vent v 2 0;inlet a 0 7", Place { fitting: "s", x: 1, y: 0 }),
    ("sensor s 0 0;vent v 2 0;inlet a 0 7", Place { fitting: "v", x: 2, y: 0 }),
    ("sensor s 0 0;vent v 0 0;inlet a 0 7", Place { fitting: "a", x: 0, y: 7 }),
  ] {
    expect refusal_place("{fittings};row 1 0") == place
  }
}

test "a line's cells are in the order of its path, and each counts the first time" {
  layout = layout_of("{sheet(3, 3)}inlet a 2 1 0 1 1 0 1 2 1 1;inlet b 0 1 1 1;vent v 0 0")
  expect layout.inlets.map(inlet => inlet.cells) == [[5, 4, 3, 1, 7], [3, 4]]
}

test "a line is refused at its first listed point off the cloth, or else the first on its path" {
  for (points, x, y) in [
    ("0 0 2 0", 1, 0),
    ("4 0 0 0", 3, 0),
    ("0 0 2 0 9 0", 9, 0),
    ("0 0 2 0 3 0 9 0", 3, 0),
    ("0 0 9223372036854775807 9223372036854775807", Int.max_value(), Int.max_value()),
  ] {
    expect refusal_place("row 2 0 2 0 2;vent v 2 0;inlet a {points}")
      == Place { fitting: "a", x, y }
  }
}

fn fitted_sheet(width: Size, height: Size) -> Text {
  "{sheet(width, height)}inlet a 0 0;vent b 0 0"
}

test "a layout may be as large as the limits, and no larger" {
  for (width, height) in [(256, 64), (64, 256)] {
    expect refusal_of(fitted_sheet(width, height)) is none
  }

  for (width, height) in [(257, 1), (1, 257), (129, 128)] {
    expect refusal_of(fitted_sheet(width, height)) == :too_big
  }

  for (kind, room) in [("inlet", 63), ("vent", 63), ("sensor", 64)] {
    full = fitted_sheet(1, 1) + List.filled_by(room, i => ";{kind} s{i} 0 0").join("")
    expect refusal_of(full) is none
    expect refusal_of(full + ";{kind} extra 0 0") == :too_big
  }

  expect refusal_of("{fitted_sheet(1, 1)};sensor {"s".repeat(32)} 0 0") is none
  expect refusal_of("{fitted_sheet(1, 1)};sensor {"s".repeat(33)} 0 0") == :bad_name
}

test "inlets and vents may cover 4,096 cells, not counting sensors or a cell that's passed again" {
  inlets = List.filled_by(15, i => "inlet in-{i} 0 0 255 0;").join("")
  full = "{sheet(256, 1, 2)}{inlets}vent out 0 0 255 0 0 0;sensor s 0 0"
  expect refusal_of(full) is none
  expect refusal_of("{full};{each("inlet", "vent")} extra 0 0") == :too_big
  expect refusal_of("{full};vent extra 0 0;sensor off 0 1") == :no_cloth(none)
}

test "a line counts once toward the 64 of its kind" {
  kind = each("inlet", "vent")
  full = fitted_sheet(9, 1) + List.filled_by(63, i => ";{kind} s{i} 0 0 8 0").join("")
  expect refusal_of(full) is none
  expect refusal_of(full + ";{kind} extra 0 0 8 0") == :too_big
}

test "a line that's malformed, leaves the cloth or is one cell too many makes no mold"
    with scenarios {
  with_server(() => {
    for (fittings, start, ending) in [
      ("inlet a 0 0 2 0", "err no_cloth ", " name=a x=1 y=0"),
      ("inlet a 0 0 2 0 9 0", "err no_cloth ", " name=a x=9 y=0"),
      ("inlet a 0 0 2", "err bad_line ", ""),
      ("inlet a 0 0;sensor s 0 0 0 0", "err bad_line ", ""),
    ] {
      reply = send("a", create_request("gap", "row 2 0 2;vent v 2 0;{fittings}"))
      expect reply.starts_with(start) and reply.ends_with(ending)
    }

    inlets = List.filled_by(15, i => "inlet in-{i} 0 0 255 0;").join("")
    full = "{sheet(256, 1, 2)}{inlets}vent out 0 0 255 0"
    expect outcome("a", create_request("over", "{full};vent extra 0 0")) == "too_big"
    expect outcome("a", create_request("full", full)) == "ok"
    expect send("a", "list") == "ok 1\nfull"
  })
}

// ## Cues

const uncued: List<Text> = [
  "row 1 1 1",
  "sensor s 1 0",
  "inlet a 0 0",
  "inlet b 1 0",
  "inlet c 1 0 2 0",
  "inlet d 2 0",
  "vent v 2 0",
  "sensor t 2 0",
]

fn cued_sensors(lines: [Text]) -> List<Sensor?> {
  layout = layout_of(lines.join(";"))
  layout.inlets.map(inlet => inlet.cue.map(sensor => layout.sensors[sensor]))
}

test "a cue may come anywhere in a layout, and inlets may share a sensor" {
  var lines = copy uncued
  lines.insert(each(0..=uncued.size), "cue d t;cue c s;cue b t")
  (s, t) = (Sensor { name: "s", cell: 1 }, Sensor { name: "t", cell: 2 })
  expect cued_sensors(lines) == [none, t, s, t]
}

expect cued_sensors(uncued) == [none, none, none, none]

test "a cue has to name a later inlet that has no other, and a sensor" {
  for (cues, reason) in [
    ("cue a s", Refusal.bad_cue),
    ("cue s b", :bad_cue),
    ("cue b c", :bad_cue),
    ("cue b! s", :bad_cue),
    ("cue b s!", :bad_cue),
    ("cue a s;cue a s", :bad_cue),
    ("cue b s;cue b nope", :bad_cue),
    ("cue b s;cue c s;cue b t", :duplicate),
    ("cue", :bad_line),
    ("cue nope s;sensor off 9 0", :no_cloth(none)),
    ("cue nope s;sensor b 0 0", :duplicate),
  ] {
    expect refusal_of("{cues};{uncued.join(";")}") == reason
  }
}

test "a cue that's misnamed, repeated or malformed makes no mold" with scenarios {
  with_server(() => {
    for (cues, reason) in [
      ("cue root thick", "bad_cue"),
      ("cue tip thick", "bad_cue"),
      ("cue nope thick", "bad_cue"),
      ("cue mid tip", "bad_cue"),
      ("cue mid nope", "bad_cue"),
      ("cue mid thick;cue mid thick", "duplicate"),
      ("cue mid", "bad_line"),
      ("cue mid thick thick", "bad_line"),
    ] {
      expect outcome("a", create_request("refused", "{panel};{cues}")) == reason
    }

    expect send("a", "list") == "ok 0"
  })
}
