// The proofs end at the award, so these tests compare what is printed with it.
import json
import ./dated_worlds { DatedWorld }

table cut_words(cut: Cut) -> Str {
  :excused      => "excused"
  :not_covered  => "not covered"
  :over_limit   => "over the limit"
  :outside_wait => "outside the wait"
}

table verdict_words(verdict: Verdict?) -> Str {
  some(:outward_canceled) => "outward leg was canceled"
  some(:return_missed)    => "before the party arrived"
  some(:stay_lost)        => "stay was lost"
  else                    => ""
}

// The text in lower case, with one space between its words.
fn plain(text: Str) -> Text { text.words().list().join(" ").lower_ascii() }

fn states_item(text: Str, line: Item) -> Bool {
  (label, rest) = text.cut(':')
  subject = match line.about {
    :fare(fare) => "crossing {fare.crossing}, {fare.part} fare"
    :extra_km(km) => "{km} km"
    :receipt(id) => "receipt {id}"
  }

  details = (rest else "").trim()
  is_stated = match line.cut {
    some(cut) => details.starts_with("{subject} {line.amount} of {line.worth}, {cut_words(cut)}")
    none => details == "{subject} {line.amount}"
  }

  is_stated and label.contains(line.kind.name.replace("_", " "))
}

fn states_leg(rows: [Text], title: Str, leg: LegAward, remark: Str) -> Bool {
  arrival = match leg.minutes_late {
    none => "not completed"
    some(0) => "on time"
    some(minutes) => "{minutes.with_commas()} minute"
  }

  if rows.size != leg.items.size + 1 { return false }
  for at, line in leg.items {
    if not states_item(rows[at + 1], line) { return false }
  }

  rows[0].starts_with("{title}: {arrival}")
    and rows[0].ends_with(remark)
    and rows[0].contains("pointless") == (remark != "")
}

fn awards(dated: DatedWorld) -> List<Award> {
  [
    compensation.assess(dated.world.policy(), dated.world.party()),
    compensation.assess(dated.policy(), dated.party()),
  ]
}

test "a statement says all that its award does, and nothing else" (dated: DatedWorld) {
  award = awards(dated)[each(0, 1)]
  rows = write(award).lines().map(text => plain(text))
  (outward_end, totals) = (award.outward.items.size + 2, rows.size - 3)
  expect rows[0] == "party a1"
  expect states_leg(rows[1..outward_end], "outward", award.outward, "")
  if award.return_leg is some(leg) {
    expect states_leg(rows[outward_end..totals], "return", leg, verdict_words(award.return_verdict))
  } else {
    expect outward_end == totals
  }

  expect rows[totals] == "total {award.total}"
  expect rows[totals + 1] == "less vouchers accepted {award.vouchers_accepted}"
  expect rows[totals + 2] == "payable {award.payable}"
}

test "an award's JSON reads back the same" (dated: DatedWorld) {
  award = awards(dated)[each(0, 1)]
  expect json.decode_strict<Award>(json.encode(award)) == award
}
