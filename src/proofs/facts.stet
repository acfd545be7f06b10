// Lemmas that two cases have the same facts.
part of facts

pub proof fn causes_change_no_fact(case: Case, plain: Case) {
  require plain.is_blameless(case)

  claim plain.minutes_late() == case.minutes_late(), plain.is_pointless() == case.is_pointless()
  claim plain.vehicle_left_behind() == case.vehicle_left_behind(),
    plain.is_on_foot() == case.is_on_foot()
}

pub proof fn least_changes_no_fact(case: Case, raised: Case) {
  require raised.raises_least_of(case)

  claim raised.minutes_late() == case.minutes_late(), raised.is_pointless() == case.is_pointless()
  claim every kind: Kind { raised.excuses(kind) == case.excuses(kind) }
}
