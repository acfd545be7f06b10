# Reviews

Each review is as it was written. Since then, their three bugs and cases 1 and 8 have been fixed, and the
owner has settled cases 10 and 15 as the program answers them.

## 2027-01-09, of e9b43f7
One small bug was found. The cases here use examples/policy.json, unless they say otherwise.

### Bug: a journey on the booked ships, on time, is paid for extra driving
The first crossing is booked on foot, the vehicle joins at the second, and a road lies between them.
Both sailings are as booked, and both say `"carried_vehicle": true`.

    tmp/main examples/policy.json - <<'END'
    [{"reference": "A1", "travelers": 1, "outward": {
      "booked": [
        {"from_port": "Dover", "to_port": "Calais", "passage_fare": 30,
         "departs": "2027-03-01T08:00:00Z", "arrives": "2027-03-01T09:30:00Z"},
        {"from_port": "Dunkirk", "to_port": "Rosslare", "passage_fare": 100, "vehicle_fare": 80,
         "departs": "2027-03-01T12:00:00Z", "arrives": "2027-03-02T12:00:00Z"}],
      "traveled": {"sailed": [
        {"replaces": [1], "from_port": "Dover", "to_port": "Calais", "carried_vehicle": true,
         "departs": "2027-03-01T08:00:00Z", "arrives": "2027-03-01T09:30:00Z"},
        {"replaces": [2], "from_port": "Dunkirk", "to_port": "Rosslare", "carried_vehicle": true,
         "departs": "2027-03-01T12:00:00Z", "arrives": "2027-03-02T12:00:00Z"}]}}}]
    END

- **Right answer:** 0.00, or a refusal. The line changed no ship, port or time. NOTES.md says that extra
  driving is "the road that the party drove, less the road between its booked crossings", and here both
  are Calais to Dunkirk. It makes no difference whether the first `true` is a slip or the party really
  brought its car early.
- **What it did:** it printed `Outward: on time`, `Extra driving: 45 km 13.50` and `Payable 13.50`, and
  exited with 0. With the same sailings it pays 0.00 if both crossings have a vehicle fare, or neither.

### For the owner to decide
These follow a ticket, README.md or NOTES.md, so they aren't counted as bugs. Each was run, and each
gives no warning. The parties are couples.

The line may pay too much:
1. **A slip in `replaces` refunds a whole crossing.** A party sails both of its ships on time, and the
   second is entered with `"replaces": [1]`. Crossing 2 is refunded as canceled: 200.00 with its cabin and
   car, though that ship's ports and times are crossing 2's, and it says that it provided both.
2. **A slip in a port earns transport.** A sailing on foot from `dover`, booked from `Dover` and on time,
   gets a taxi's 70.00 repaid. The policy needn't list that road.
3. **A party that never left home gets a hotel for its canceled return.** It got 480.00 under `by_date`,
   after giving up on the outward leg a week before. Without `by_date` it got the same, even with an
   `unused` outward leg.
4. **`waited_until` has no limit unless the return was sailed.** With its year mistyped as 2028, three
   nights from March 20 were repaid, 480.00, on a trip booked for March 1 to 8.
5. **One booking or receipt can still be paid twice.** `A1` is paid again if it's followed by a no-break
   space, which prints the same, or by a carriage return. Two parties each get all of one receipt. A
   booking that's in two runs is paid in both.
6. **An unfinished leg refunds the crossings already made,** since it can only be entered as `canceled`.
7. **The least refund is for each booked crossing.** At 5.00, one late ship that replaced two crossings of
   12.00 pays 20.00, where one crossing of 24.00 pays 10.00.

A party may get too little:

8. **A night stuck in port isn't covered if it falls in a booked stop.** Under `by_date`, a 16:00 ship
   with a stop booked from 20:00 to 09:00 leaves at 10:00 the next day. The hotel at the port of departure
   gets 0.00 of 150.00, "outside the wait".
9. **Meals in a booked stop use up `max_days`.** Under `by_date`, after a stop of five nights, the last ship
   is two hours late. Three days' meals in the stop are repaid, 120.00, and the meal on the day of the
   delay gets 0.00. Receipts for 0.00 use up days in the same way.
10. **The least refund stops at the fare** (the open question in NOTES.md). At 5.00, a fare of 8.00 gets
    8.00, and a free crossing gets nothing.
11. **A sailing that's mistyped as earlier is on time,** even by a year, so its delay earns nothing.
12. **A receipt's own date can be outside the wait.** A hotel that's dated by a check-in after midnight
    gets 0.00. So does a meal just after midnight in summer, when the line's clock is still on the day
    before.
13. **A party that drives in place of a canceled crossing, from where its vehicle joins, gets no
    driving.** For 200 km it got nothing, and 60.00 if the vehicle was also on the first crossing.
14. **The cabin is judged only on the longest ship.** Eight hours overnight with no cabin, and then eight
    hours and a minute by day with one, earns no `cabin` refund.

### What else was tried, with nothing found
- Reading: odd amounts, times, offsets and dates, repeated and unknown names, control characters in
  references, and files that are empty, cut short, doubled, linked, or the program's own output.
- The edges of the delay bands, the lost stay, the missed return, the least refund and `waited_until`, and
  excused causes together with cancellations, cabins and the least refund.
- 20,000 random journeys, with and without `by_date`. Other offsets changed nothing, the statements' amounts
  matched the JSON's, the totals added up, and a least refund lowered none.
- The library, from another project: parties and policies read back the same from their JSON, and editing
  a party to repeat a receipt or a voucher panics, as README.md says.
- Size: 200,000 parties took about 2 s, even with 300,000 roads in the policy. One leg of 20,000 crossings
  took 6 s. A full disk or a closed output exits with 3.

## 2027-01-09, a second review, of 9590439
The code is the same as above, so that review's bug and cases still stand. This one looked elsewhere, and
found two more small bugs. The cases use examples/policy.json, unless they say otherwise.

### Bug: a vehicle that joins at a connection gets no driving if one ship replaces both crossings
The first crossing is booked on foot, and the car joins at Calais. The line replaces both crossings with
one ship from Dunkirk, which carries the car.

    tmp/main examples/policy.json - <<'END'
    [{"reference": "A1", "travelers": 2, "outward": {
      "booked": [
        {"from_port": "Island", "to_port": "Calais", "passage_fare": 10,
         "departs": "2027-03-01T08:00:00Z", "arrives": "2027-03-01T09:00:00Z"},
        {"from_port": "Calais", "to_port": "Dover", "passage_fare": 50, "vehicle_fare": 80,
         "departs": "2027-03-01T12:00:00Z", "arrives": "2027-03-01T14:00:00Z"}],
      "traveled": {"sailed": [
        {"replaces": [1, 2], "from_port": "Dunkirk", "to_port": "Dover", "carried_vehicle": true,
         "departs": "2027-03-01T12:00:00Z", "arrives": "2027-03-01T14:00:00Z"}]}}}]
    END

- **Right answer:** `Extra driving: 45 km 13.50`. NOTES.md says that the vehicle "waits at the port where
  it's booked to board", and that the party "drives from there to the ship that replaced that crossing".
  That's Calais to Dunkirk. This isn't case 13 above, since no crossing is canceled.
- **What it did:** it listed no item, printed `Payable 0.00`, and exited with 0. With `"replaces": [2]` it
  does pay the 13.50.
- With `Hull` for `Dunkirk`, the policy lacks the road, so rule 7 calls for an error. It printed
  `Payable 0.00` again, where `"replaces": [2]` is refused.

### Bug: a file with one letter that isn't UTF-8 is refused without saying where
One name has been saved in Latin-1, as a spreadsheet's export may do. Here it's `Rødby`:

    sed 's/IJmuiden/R\xf8dby/' examples/parties.json | tmp/main examples/policy.json -

- **Right answer:** a refusal that points to line 17, or to the party. README.md says that input which
  can't be read as parties "stops at its first fault, and says where that is". Every syntax error that was
  tried gives its line and column.
- **What it did:** it printed only `crossing-award: parties: must be JSON in UTF-8`, and exited with 1. It
  says no more in a file of 1,000 parties. A reference with `\ud800` in it is shown only as `"*"`. No
  wrong award comes of either.

### For the owner to decide
The numbers go on from the list above. Each case was run. The parties are couples, and each crossing's
passage fare is 100.00.

NOTES.md and the tests disagree:

15. **A vehicle that's sent on after the party counts as driven to its ship.** The outward ship leaves the
    car in Dover. The return is moved from Calais to Dunkirk, and carries it. NOTES.md says that the party
    is on foot "until it comes to a ship that carried the vehicle", which would repay its taxi of 60.00.
    The taxi is "not covered", and 13.50 is paid for driving. A test in src/compensation.tests asks for
    that driving, so it may be the note that's wrong.

The line may pay too much:

16. **What a storm excuses on the way out is paid on the return,** unless the cause is entered there too.
    A storm makes a party 20 hours late, so it misses its return and takes the next ship. The return's
    delay earns 50.00, and the hotel, which gets 0.00 on the outward leg, gets 150.00 if it's listed on the
    return. Likewise a car that `port_closure` kept at home has its return fare of 80.00 refunded.
17. **A return is paid for driving a car that no ship carried either way,** if the outward leg was
    `canceled` or `unused`. From Dunkirk in place of Calais, with `"carried_vehicle": false`, it got 13.50.
    That's right only if the car got abroad some other way.
18. **An arrival that's mistyped as later has no limit.** With 2028 for 2027, a two-hour crossing that left
    on time takes a year. It got 630.00: half its fare, 480.00 for a hotel, and its unused return.
19. **A cause that excuses only `canceled` still refunds the cabin and the car.** A canceled leg got 130.00
    for those, and nothing for its passage. The policy has to list `cabin` and `vehicle` as well.

A party may get too little:

20. **An earlier ship earns nothing, whatever it costs the party.** A return that's brought forward by six
    days, of a week's stay, got 0.00. Under `by_date`, so did the extra hotel night of a party that was
    sent over the evening before.
21. **A party that missed its return gets no hotel abroad** if the return is entered as `unused`. After a
    breakdown, it landed at 21:00 for a ship that left at 20:00. Under `by_date` it got 0.00 of 150.00.
22. **A canceled last crossing is "on time" if a booked stop comes before it,** and the policy has the road.
    The party is taken to have left by road as soon as it landed, two days early. It gets that fare back,
    but under `by_date` its meal and hotel on the day of the canceled ship get 0.00.
23. **A booked stop counts in the trip's length, which picks the delay band.** A crossing of 90 minutes
    that's five hours late earns 50%. As the second of two, after a stop of two nights, it earns nothing.
24. **A voucher for a meal comes off the fare's refund.** A canceled leg with one for 20.00 pays 80.00, even
    if the party lists no receipt for that meal.

The policy's faults can be hard to find:

25. **A slip in a road, a cause or a cabin's value doesn't say which one.** `"km": 45.5` is refused as
    `"roads.*.*.km": must be a whole number`, with no port and no line.

### What else was tried, with nothing found
- 2,524 routes built by following the car: up to three crossings, with ports moved, ships merged, and the
  car joining or leaving at each connection. The kilometers differed only where the car joins partway
  through the crossings that one ship replaces, as in the first bug.
- 20,000 known delays, written in six real time zones around changes of summer time, a leap day and a new
  year. Also leap seconds, long fractions of a second, and negative half-hour offsets.
- Each field of a party and of a policy, deleted or replaced by each of 36 odd values, in 3,663 runs.
  Each gave an award or a refusal of one line.
- A byte order mark, CRLF, names repeated through `\u` escapes, and references that are very long or hold
  line separators or direction marks.
- 40,000 awards, and as many refusals, into a stalled or non-blocking pipe, with none lost. Also input
  that trickles in, pipes as files, a signal during the output, and a limit on the output file's size.
- README.md's example of the library, built in another project, and an award read back from its JSON.
