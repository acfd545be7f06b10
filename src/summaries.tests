// An award's items as short lines, for the tests to compare.
import ./compensation { Award, LegAward, assess }
import ./journey { Leg }
import ./samples { one_way, sample_policy }

// Each item as a short line, such as "delay 1 passage 25.00".
pub fn lines(award: LegAward) -> List<Text> {
  award.items.map(item => {
    about = match item.about {
      :fare(fare) => "{fare.crossing} {fare.part}"
      :extra_km(km) => "{km} km"
      :receipt(id) => id
    }

    line = "{item.kind} {about} {item.amount}"
    if item.cut is some(cut) { "{line} of {item.worth}, {cut}" } else { line }
  })
}

pub fn items_for(leg: Leg) -> List<Text> { lines(assess(sample_policy(), one_way(leg)).outward) }

pub fn return_lines(award: Award) -> List<Text> {
  lines(award.return_leg else panic("it's a round trip"))
}
