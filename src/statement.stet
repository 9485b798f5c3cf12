// A report as text for people to read.
import printf
import unicode
import ./balance { Money }
import ./catalog { Spot }
import ./reports { Report, SponsorTotal }
import ./standing { Campaign, SpotStanding, Standing }

pub fn text(report: Report) -> Text {
  var output = "Advertising still owed at the end of {report.date}\n\n"
  output.add(sponsor_table(report.sponsors))
  for standing in report.promises {
    // The first line has names from the book, which mustn't be able to forge another line.
    heading = "{standing.sponsor}, contract {standing.contract}, promise {standing.promise}"
    output.add("\n{printf.replace_control_chars(heading)}: {words(standing.status.name)}\n")
    for line in summary(standing) { output.add("  {line}\n") }
    for line in missing_figures(standing) { output.add("  {line}\n") }
    for line in spot_table(standing.spots).lines() { output.add("  {line}\n") }
  }

  output
}

fn sponsor_table(totals: [SponsorTotal]) -> Text {
  var rows: List<List<Text>> = [
    ["Sponsor", "Promised", "Outstanding", "On its way", "Refund due", "Next refund"],
  ]
  for total in totals {
    rows.push([
      total.sponsor,
      total.balance.promised.with_commas(),
      total.balance.outstanding.with_commas(),
      total.balance.on_its_way.with_commas(),
      money(total.refund_due),
      if total.next_refund_on is some(date) { "{date}" } else { "-" },
    ])
  }

  unicode.format_table(rows, [:left, :right, :right, :right, :right, :left])
}

fn summary(standing: Standing) -> List<Text> {
  balance = standing.balance
  parts = [
    "{balance.delivered.with_commas()} delivered",
    "{balance.refunded.with_commas()} refunded",
    "{balance.waived.with_commas()} waived",
    "{balance.outstanding.with_commas()} outstanding",
  ]

  var lines: List<Text> = ["{balance.promised.with_commas()} promised = {parts.join(" + ")}"]
  if standing.campaign is some(campaign) { lines.push(campaign_line(campaign)) }
  if balance.refunded > 0 {
    lines.push("{money(standing.already_refunded)} has been refunded.")
  }

  refund = standing.refund else return lines
  if standing.status is :refund_due {
    lines.push("A refund of {money(refund.amount)} has been due since {refund.due_on}.")
  } else {
    uncovered = balance.outstanding - balance.on_its_way
    advice = if standing.replacements_left == 0 {
      "not covered. No more replacements are allowed."
    } else {
      "still to arrange."
    }

    lines.push("{balance.on_its_way.with_commas()} on its way, {uncovered.with_commas()} {advice}")
    lines.push("If no more arrive, a refund of {money(refund.amount)} is due on {refund.due_on}.")
  }

  lines
}

fn campaign_line(campaign: Campaign) -> Text {
  closed = "{campaign.closed.with_commas()} of {campaign.paid_spots.with_commas()}"
  var line = "Campaign: {closed} paid spots closed."
  if campaign.below_minimum > 0 {
    line.add(" They lack {campaign.below_minimum.with_commas()} of their minimums.")
  }

  line
}

// A day with no figure counts as no downloads, so it may be the reason that any are outstanding.
fn missing_figures(standing: Standing) -> List<Text> {
  if standing.balance.outstanding == 0 { return [] }
  standing.spots.filter_map(line => {
    days = try line.days_without_figure
    name = printf.replace_control_chars(spot_name(line.spot))
    "{name} has no figure for {days.with_commas()} of its days."
  })
}

fn spot_table(spots: [SpotStanding]) -> Text {
  var rows: List<List<Text>> = [
    ["Spot", "From", "Through", "State", "Expected", "Counted", "Credited", "Short"],
  ]
  for line in spots {
    rows.push([
      spot_name(line.spot),
      "{line.first_day}",
      "{line.last_day}",
      words(line.state.name),
      line.expected.with_commas(),
      line.counted.with_commas(),
      line.credited.with_commas(),
      if line.shortfall is some(shortfall) { shortfall.downloads.with_commas() } else { "-" },
    ])
  }

  unicode.format_table(rows, [:left, :left, :left, :left, :right, :right, :right, :right])
}

fn spot_name(spot: Spot) -> Text { "{spot.show}/{spot.episode}/{spot.slot}" }

fn words(case_name: Str) -> Text { case_name.replace("_", " ") }

fn money(amount: Money) -> Text { amount.text().with_commas() }
