// These tests run the real main on a simulated machine.
import tasks
import server/scenarios { CommandResult, run_command }

const small_book = """
  \{"contracts": [\{"id": "c", "sponsor": "Acme", "terms": \{"window_days": 5, "make_good_days": 20},
    "promises": [\{"id": "p", "spot": \{"show": "crime", "episode": "1", "slot": "mid"},
      "airs_by": "2027-01-10", "downloads": 1000, "price": 50.00}]}],
   "history": [
    \{"type": "released", "date": "2027-01-10", "show": "crime", "episode": "1"},
    \{"type": "downloads", "date": "2027-01-10", "show": "crime", "episode": "1", "count": 700}]}
  """

const campaign_book = """
  \{"contracts": [\{"id": "c", "sponsor": "Acme", "terms": \{"window_days": 14, "make_good_days": 30},
    "promises": [\{"id": "p", "price": 150.00, "spots": [
      \{"spot": \{"show": "crime", "episode": "1", "slot": "mid"}, "airs_by": "2027-03-01",
        "downloads": 1000},
      \{"spot": \{"show": "crime", "episode": "2", "slot": "mid"}, "airs_by": "2027-03-08",
        "downloads": 1000, "minimum": 600},
      \{"spot": \{"show": "food", "episode": "3", "slot": "mid"}, "airs_by": "2027-03-15",
        "downloads": 1000}]}]}],
   "history": [
    \{"type": "released", "date": "2027-03-01", "show": "crime", "episode": "1"},
    \{"type": "downloads", "date": "2027-03-01", "show": "crime", "episode": "1", "count": 2500},
    \{"type": "released", "date": "2027-03-15", "show": "food", "episode": "3"},
    \{"type": "downloads", "date": "2027-03-15", "show": "food", "episode": "3", "count": 1000}]}
  """

const demo_book: [u8] = embed "../demo/book.json"
const demo_report: [u8] = embed "../demo/report.txt"

fn with_tool(scene: fn()) {
  scenarios.run(
    main,
    autostart: false,
    files: [("book.json", small_book), ("demo.json", demo_book)],
    scene,
  )
}

// Runs the command on the small book, with one piece of its text replaced.
fn run_altered(from: Str, to: Str) -> CommandResult {
  run_command("- 2027-01-15", input: small_book.replace(from, to))
}

fn run_altered_campaign(from: Str, to: Str) -> CommandResult {
  run_command("- 2027-04-28", input: campaign_book.replace(from, to))
}

fn refused(message: Str) -> CommandResult {
  CommandResult { exit_code: 1, stderr: "owed: {message}\n" }
}

test "the report as JSON" with scenarios {
  balance = `"balance":{"promised":1000,"delivered":700,"refunded":0,"waived":0,`
    + `"outstanding":300,"on_its_way":0}`
  expected = `{"date":"2027-01-15","sponsors":[{"sponsor":"Acme",`
    + balance
    + `,"refund_due":0.00,"next_refund_on":"2027-02-04"}],`
    + `"promises":[{"promise":"p","contract":"c","sponsor":"Acme","status":"short",`
    + balance
    + `,"already_refunded":0.00,"refund":{"due_on":"2027-02-04","amount":15.00},`
    + `"spots":[{"spot":{"show":"crime","episode":"1","slot":"mid"},"state":"closed",`
    + `"first_day":"2027-01-10","last_day":"2027-01-14","expected":1000,"counted":700,`
    + `"credited":700,"shortfall":{"opened_on":"2027-01-15","downloads":300},`
    + `"days_without_figure":4}]}]}`
  with_tool(() => {
    expect run_command("book.json 2027-01-15 --json") == CommandResult { stdout: expected + "\n" }
  })
}

test "the JSON gives the replacements that are left, if the contract has a limit" with scenarios {
  limit = each(0, 2)
  book = small_book.replace(`"window_days"`, "\"max_replacements\": {limit}, \"window_days\"")
  with_tool(() => {
    report = run_command("- 2027-01-15 --json", input: book).stdout
    expect report.contains(",\"replacements_left\":{limit},")
  })
}

test "a campaign's JSON says how its paid spots have done" with scenarios {
  with_tool(() => {
    report = run_command("- 2027-04-28 --json", input: campaign_book).stdout
    expect report.contains(`,"campaign":{"paid_spots":3,"closed":3,"below_minimum":600},"spots":[`)
  })
}

test "the report as text" with scenarios {
  with_tool(() => {
    expect run_command("demo.json 2027-02-15") == CommandResult { stdout: demo_report.utf8_lossy() }
    expect run_command("demo.json 2027-02-20").stdout.contains("\n  40.00 has been refunded.\n")
  })
}

test "a refund that's due is shown with its amount and its date" with scenarios {
  with_tool(() => {
    lines = run_command("book.json 2027-02-10").stdout.lines()
    expect lines[3].words().list() == ["Acme", "1,000", "300", "0", "15.00", "-"]
    expect lines[5] == "Acme, contract c, promise p: refund due"
    expect lines[7] == "  A refund of 15.00 has been due since 2027-02-04."
  })
}

test "the days without a figure are counted however long the window is" with scenarios {
  book = small_book.replace(`"window_days": 5`, `"window_days": 2000000`)
  with_tool(() => {
    expect run_command("- 9999-01-01", input: book).stdout.lines()[8]
      == "  crime/1/mid has no figure for 1,999,999 of its days."
  })
}

test "a refund of even one download is shown" with scenarios {
  refund = `{"type": "refunded", "date": "2027-01-15", "promise": "p", "downloads": 1}`
  with_tool(() => {
    expect run_altered("700}", "700}, " + refund).stdout.contains("\n  0.05 has been refunded.\n")
  })
}

test "a refund that's listed twice is named, and nothing is reported" with scenarios {
  refund = `, {"type": "refunded", "date": "2027-01-15", "promise": "p", "downloads": 150}`
  with_tool(() => {
    expect run_altered("700}", "700}" + refund + refund) == refused(
      "history[3]: the same refund or waiver is already listed, so enter two real ones as one sum"
    )
  })
}

// Postponements are below, and the demo has every other type of event.
test "a recount and a withdrawal are read from a book" with scenarios {
  spot = `"promise": "p", "spot": {"show": "crime", "episode": "2", "slot": "mid"}`
  more = [
    `"type": "recount", "show": "crime", "episode": "1", "day": "2027-01-10", "count": 650`,
    `"type": "offered", "airs_by": "2027-01-20", "downloads": 350, ` + spot,
    `"type": "withdrawn", ` + spot,
  ].map(fields => `, {"date": "2027-01-15", ` + fields + "}")

  with_tool(() => {
    report = run_altered("700}", "700}" + more.join("")).stdout
    expect report.contains("650 delivered + 0 refunded + 0 waived + 350 outstanding")
    expect report.contains("\n  0 on its way, 350 still to arrange.\n")
  })
}

// Runs the command on a book with a postponement after its other events.
fn run_postponed(book: Str, show: Str, episode: Str, date: Str, airs_by: Str) -> CommandResult {
  event = "\{\"type\": \"postponed\", \"date\": \"{date}\", \"show\": \"{show}\", "
    + "\"episode\": \"{episode}\", \"airs_by\": \"{airs_by}\"}"
  run_command("- 2027-04-28", input: book.trim_suffix("]}") + ", " + event + "]}")
}

test "an episode can't be postponed into the past, or once it's out" with scenarios {
  (book, place) =
    each((small_book.replace("01-10", "03-01"), "history[2]"), (campaign_book, "history[4]"))

  with_tool(() => {
    expect run_postponed(book, "crime", each("1", "2"), "2027-03-03", "2027-03-02") == refused(
      "{place}: an episode can't be postponed to a day before the postponement's own date"
    )
    expect run_postponed(book, "crime", "1", "2027-03-01", "2027-03-11")
      == refused("{place}: the episode is already out, so its spots can't change")
  })
}

test "postponing an episode that has no spots is taken, and changes no report" with scenarios {
  book = each(small_book, campaign_book)
  with_tool(() => {
    run = run_postponed(book, "news", "9", "2027-03-03", each("2027-03-03", "2027-03-20"))
    expect run.exit_code == 0 and run == run_command("- 2027-04-28", input: book)
  })
}

test "a name can't forge a line of the report" with scenarios {
  with_tool(() => {
    run = run_altered(each("Acme", "crime"), `x\nforged`)
    expect run.exit_code == 0
      and not run.stdout.lines().any(line => line.trim().starts_with("forged"))
  })
}

test "a mistake in the book is named, and nothing is reported" with scenarios {
  with_tool(() => {
    expect run_altered("700", "-1") == refused(`"history[1].count": can't be negative`)
    expect run_altered("700", "0.5").exit_code == 1
    expect run_altered("50.00", "50.001").exit_code == 1
    expect run_altered(`"history"`, `"histroy"`).exit_code == 1
    expect run_altered(`"make_good_days": 20`, `"make_good_days": 3000000`)
      == refused("promise p: the refund would be due after the year 9999")
    expect run_altered(`"1", "count"`, `"2", "count"`)
      == refused("history[1]: the episode hadn't been released by that day")
  })
}

test "a promise has to have one form or the other, and a campaign needs a spot" with scenarios {
  field = each(
    `"spot": {"show": "crime", "episode": "9", "slot": "mid"},`,
    `"airs_by": "2027-01-10",`,
    `"downloads": 1000,`,
  )

  single = `"spot": {"show": "crime", "episode": "1", "slot": "mid"},`
  place = `"contracts[0].promises[0]`
  with_tool(() => {
    expect run_altered_campaign(`"price"`, field + `"price"`)
      == refused(place + `": can't have a spot, airs_by or downloads as well as spots`)
    expect run_altered(field.replace("9", "1"), "")
      == refused(place + `": needs a spot, airs_by and downloads, or else spots`)
    expect run_altered(single, `"spots": [],`) == refused(place + `.spots": can't be empty`)
    expect run_altered(single, single + `"spots": null,`).exit_code == 1
  })
}

test "a minimum is from 0 up to its spot's downloads, and only a campaign has one" with scenarios {
  place = `"contracts[0].promises[0].spots[1]`
  with_tool(() => {
    expect run_altered_campaign("600", each("0", "1000")).exit_code == 0
    expect run_altered_campaign("600", "1001")
      == refused(place + `": its minimum can't be more than its downloads`)
    expect run_altered_campaign("600", "-1") == refused(place + `.minimum": can't be negative`)
    expect run_altered(`"price"`, `"minimum": 600, "price"`).exit_code == 1
  })
}

test "a refusal says which of a campaign's spots is wrong" with scenarios {
  other = `{"id": "q", "spot": {"show": "food", "episode": "3", "slot": "mid"},`
    + `"airs_by": "2027-03-15", "downloads": 1000, "price": 50.00},`
  with_tool(() => {
    expect run_altered_campaign(`"2", "slot": "mid"`, `"1", "slot": "pre"`)
      == refused("promise p, spots[1]: the campaign has another paid spot in that episode")
    expect run_altered_campaign(`"promises": [`, `"promises": [` + other)
      == refused("promise p, spots[2]: the spot is already booked")
  })
}

test "a wrong command line or a missing file exits with 2" with scenarios {
  with_tool(() => {
    expect run_command("x 2027-01-15")
      == CommandResult { exit_code: 2, stderr: "owed: \"x\": no such file or folder\n" }
    expect run_command("book.json 2027-02-30").exit_code == 2
    expect run_command("book.json").exit_code == 2
  })
}

test "a damaged book is reported on or refused, without a panic or a hang" (
  position: u16,
  new_byte: u8?,
) {
  var input = copy demo_book
  index = Int(position) % input.size
  if new_byte is some(byte) { input[index] = byte } else { input.truncate(index) }
  tasks.isolated(limits: tasks.Limits { cpu: :total(1s), memory: 1 << 28 }, () => {
    book = json.decode_strict<Book>(input) catch _ { return }
    report = reports.report(book, Date.from_day_number(30_000)) catch _ { return }
    _ = statement.text(report)
  })
}
