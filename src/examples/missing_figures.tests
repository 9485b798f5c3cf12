// How a report points out the days that have no figure.
import json
import ../event { Event }
import ../samples { aired, crime, downloads, faulty, fixed, recount, released }
import ../statement
import ./spring { march, report_on, usual_start }

// What the JSON gives as the paid spot's days without a figure, and the text's line above its
// table.
fn missing_figures(today: Int, history: [Event]) -> (Int?, Text?) {
  report = report_on(today, history)
  (_, after) = json.encode(report).cut_text(`"days_without_figure":`)
  lines = statement.text(report).lines()
  line = lines[lines.size - 3]
  (
    after.map(rest => rest.cut('}').0.to_int() else -1),
    if line.contains("figure") { copy line } else { none },
  )
}

test "a spot says how many of its days have no figure, once it has closed" {
  expect missing_figures(march(14), usual_start()) == (none, none)
  expect missing_figures(march(15), usual_start())
    == (13, "  crime/1/mid has no figure for 13 of its days.")
}

test "a 0 or a recount is a figure, and faulty days are treated alike" {
  figures = [downloads(march(2), crime("1"), 0), recount(march(20), crime("1"), march(3), 50)]
  faults: List<Event> = each([], [faulty(march(4), crime("1")), fixed(march(8), crime("1"))])
  expect missing_figures(march(20), usual_start() + figures + faults)
    == (11, "  crime/1/mid has no figure for 11 of its days.")
}

test "the text leaves out missing figures if nothing is outstanding" {
  expect missing_figures(march(20), usual_start() + [recount(march(20), crime("1"), march(3), 300)])
    == (12, none)
}

test "no figure is missing from before the release, or after the window" {
  late = aired(march(11), crime("1"), 700)
  expect missing_figures(march(15), late + [downloads(march(15), crime("1"), 1)])
    == (3, "  crime/1/mid has no figure for 3 of its days.")
  expect missing_figures(march(15), []) == (none, none)
  expect missing_figures(march(20), [released(march(each(15, 20)), crime("1"))]) == (none, none)

  rest = List.filled_by(3, n => downloads(march(12 + n), crime("1"), 1))
  expect missing_figures(march(15), late + rest) == (none, none)
}
