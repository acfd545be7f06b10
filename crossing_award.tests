import ./src/worlds { World }

test "another project gets the awards that the proofs are about" (world: World) {
  (tables, party) = (world.policy(), world.party())
  award = compensation.assess(tables, party)
  expect assess(tables, party) == award
  expect assess_all(tables, [party]) == [award]
}
