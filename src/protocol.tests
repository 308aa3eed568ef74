test "every command is refused with any other number of arguments than its own" {
  commands: List<(Str, Int)> = [
    ("list", 0),
    ("create", 1),
    ("remove", 1),
    ("test", 1),
    ("auto", 1),
    ("manual", 1),
    ("open", 2),
    ("close", 2),
    ("step", 2),
    ("pace", 2),
    ("route", 2),
    ("patch", 3),
    ("leak", 4),
  ]
  for (command, own_count) in commands + Report.all.map(report => (report.name, 1)) {
    for count in 0..=5 {
      line = "{command}{" 1".repeat(count)}"
      if count == own_count {
        expect parse(line) succeeds
      } else {
        expect parse(line) fails :arguments
      }
    }
  }
}

expect parse(each("", "hello", "hello blade", "Status blade")) fails :unknown
