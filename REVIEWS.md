# Reviews

## 2027-01-09, of e9b43f7
One small bug was found. The cases here use examples/policy.json, unless they say otherwise.

### Bug: a journey on the booked ships, on time, is paid for extra driving
The first crossing is booked on foot, the vehicle joins at the second, and a road lies between them.
Both sailings are as booked, and both say `"carried_vehicle": true`.

    tmp/main examples/policy.json - <<'END'
    [{"reference": "A1", "travelers": 1, "outward": {
      "booked": [
        {"from_port": "Dover", "to_port": "Calais", "passage_fare": 30,
         "departs": "2027-03-01T08:00:00Z", "arrives": "2027-03-01T09:30:00Z"},
        {"from_port": "Dunkirk", "to_port": "Rosslare", "passage_fare": 100, "vehicle_fare": 80,
         "departs": "2027-03-01T12:00:00Z", "arrives": "2027-03-02T12:00:00Z"}],
      "traveled": {"sailed": [
        {"replaces": [1], "from_port": "Dover", "to_port": "Calais", "carried_vehicle": true,
         "departs": "2027-03-01T08:00:00Z", "arrives": "2027-03-01T09:30:00Z"},
        {"replaces": [2], "from_port": "Dunkirk", "to_port": "Rosslare", "carried_vehicle": true,
         "departs": "2027-03-01T12:00:00Z", "arrives": "2027-03-02T12:00:00Z"}]}}}]
    END

- **Right answer:** 0.00, or a refusal. The line changed no ship, port or time. NOTES.md says that extra
  driving is "the road that the party drove, less the road between its booked crossings", and here both
  are Calais to Dunkirk. It makes no difference whether the first `true` is a slip or the party really
  brought its car early.
- **What it did:** it printed `Outward: on time`, `Extra driving: 45 km 13.50` and `Payable 13.50`, and
  exited with 0. With the same sailings it pays 0.00 if both crossings have a vehicle fare, or neither.

### For the owner to decide
These follow a ticket, README.md or NOTES.md, so they aren't counted as bugs. Each was run, and each
gives no warning. The parties are couples.

The line may pay too much:
1. **A slip in `replaces` refunds a whole crossing.** A party sails both of its ships on time, and the
   second is entered with `"replaces": [1]`. Crossing 2 is refunded as canceled: 200.00 with its cabin and
   car, though that ship's ports and times are crossing 2's, and it says that it provided both.
2. **A slip in a port earns transport.** A sailing on foot from `dover`, booked from `Dover` and on time,
   gets a taxi's 70.00 repaid. The policy needn't list that road.
3. **A party that never left home gets a hotel for its canceled return.** It got 480.00 under `by_date`,
   after giving up on the outward leg a week before. Without `by_date` it got the same, even with an
   `unused` outward leg.
4. **`waited_until` has no limit unless the return was sailed.** With its year mistyped as 2028, three
   nights from March 20 were repaid, 480.00, on a trip booked for March 1 to 8.
5. **One booking or receipt can still be paid twice.** `A1` is paid again if it's followed by a no-break
   space, which prints the same, or by a carriage return. Two parties each get all of one receipt. A
   booking that's in two runs is paid in both.
6. **An unfinished leg refunds the crossings already made,** since it can only be entered as `canceled`.
7. **The least refund is for each booked crossing.** At 5.00, one late ship that replaced two crossings of
   12.00 pays 20.00, where one crossing of 24.00 pays 10.00.

A party may get too little:

8. **A night stuck in port isn't covered if it falls in a booked stop.** Under `by_date`, a 16:00 ship
   with a stop booked from 20:00 to 09:00 leaves at 10:00 the next day. The hotel at the port of departure
   gets 0.00 of 150.00, "outside the wait".
9. **Meals in a booked stop use up `max_days`.** Under `by_date`, after a stop of five nights, the last ship
   is two hours late. Three days' meals in the stop are repaid, 120.00, and the meal on the day of the
   delay gets 0.00. Receipts for 0.00 use up days in the same way.
10. **The least refund stops at the fare** (the open question in NOTES.md). At 5.00, a fare of 8.00 gets
    8.00, and a free crossing gets nothing.
11. **A sailing that's mistyped as earlier is on time,** even by a year, so its delay earns nothing.
12. **A receipt's own date can be outside the wait.** A hotel that's dated by a check-in after midnight
    gets 0.00. So does a meal just after midnight in summer, when the line's clock is still on the day
    before.
13. **A party that drives in place of a canceled crossing, from where its vehicle joins, gets no
    driving.** For 200 km it got nothing, and 60.00 if the vehicle was also on the first crossing.
14. **The cabin is judged only on the longest ship.** Eight hours overnight with no cabin, and then eight
    hours and a minute by day with one, earns no `cabin` refund.

### What else was tried, with nothing found
- Reading: odd amounts, times, offsets and dates, repeated and unknown names, control characters in
  references, and files that are empty, cut short, doubled, linked, or the program's own output.
- The edges of the delay bands, the lost stay, the missed return, the least refund and `waited_until`, and
  excused causes together with cancellations, cabins and the least refund.
- 20,000 random journeys, with and without `by_date`. Other offsets changed nothing, the statements' amounts
  matched the JSON's, the totals added up, and a least refund lowered none.
- The library, from another project: parties and policies read back the same from their JSON, and editing
  a party to repeat a receipt or a voucher panics, as README.md says.
- Size: 200,000 parties took about 2 s, even with 300,000 roads in the policy. One leg of 20,000 crossings
  took 6 s. A full disk or a closed output exits with 3.
