// Writes an award as a statement that a person can read.
import printf { replace_control_chars }
import ./compensation { Award, LegAward }
import ./item { Cut, Item, Kind }
import ./money { Amount }
import ./pointless { Verdict }

const label_width = 48
const amount_width = 10

table kind_label(kind: Kind) -> Str {
  :canceled         => "Canceled"
  :pointless_return => "Pointless return"
  :cabin            => "Lesser or no cabin"
  :vehicle          => "Vehicle not carried"
  :delay            => "Delay"
  :driving          => "Extra driving"
  :meals            => "Meals"
  :lodging          => "Lodging"
  :transport        => "Transport"
}

table cut_label(cut: Cut) -> Str {
  :excused      => "excused by the cause"
  :not_covered  => "not covered"
  :over_limit   => "over the limit"
  :outside_wait => "outside the wait"
}

table verdict_label(verdict: Verdict) -> Str {
  :still_useful     => ""
  :outward_canceled => ", pointless as the outward leg was canceled"
  :return_missed    => ", pointless as it was due to leave before the party arrived"
  :stay_lost        => ", pointless as too much of the stay was lost"
}

fn row(label: Str, amount: Amount) -> Text {
  padding = " ".repeat(max(label_width - label.char_count(), 1))
  "{label}{padding}{amount.text().pad_start(amount_width)}"
}

fn item_row(line: Item) -> Text {
  about = match line.about {
    :fare(fare) => "crossing {fare.crossing}, {fare.part} fare"
    :extra_km(km) => "{km} km"
    :receipt(id) => "receipt {replace_control_chars(id)}"
  }

  text = row("    {kind_label(line.kind)}: {about}", line.amount)
  if line.cut is some(cut) { "{text}  of {line.worth}, {cut_label(cut)}" } else { text }
}

fn leg_rows(title: Str, leg: LegAward, remark: Str) -> List<Text> {
  arrival = match leg.minutes_late {
    none => "not completed"
    some(0) => "on time"
    some(minutes) => "{minutes.with_noun("minute", "minutes")} late"
  }

  var rows: List<Text> = ["  {title}: {arrival}{remark}"]
  rows + leg.items.map(item_row)
}

// Ids come from outside, so their control characters are replaced. A line break could forge a row.
pub fn write(award: Award) -> Text {
  var rows: List<Text> = ["Party {replace_control_chars(award.reference)}"]
  rows += leg_rows("Outward", award.outward, "")
  if award.return_leg is some(leg) and award.return_verdict is some(verdict) {
    rows += leg_rows("Return", leg, verdict_label(verdict))
  }

  rows.push(row("  Total", award.total))
  rows.push(row("  Less vouchers accepted", award.vouchers_accepted))
  rows.push(row("  Payable", award.payable))
  rows.join("\n") + "\n"
}
