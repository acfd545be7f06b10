# Notes

## Rules that must always hold
1. No part of my fare is refunded twice: I never get back more for it than I paid.
2. An excused cause takes away only the kinds of compensation that the policy lists for it.
3. My delay is the whole minutes from the arrival that I was first promised until I reached my final
   destination. Writing my journey's times with other offsets changes neither that nor my award.
4. I'm paid the sum of my items, less the vouchers that I accepted, and I never owe the line.
5. My return is refunded as pointless only if the outward leg spoiled the trip and I didn't sail back.
6. A receipt is never repaid twice, or for more than I spent or the policy allows.
7. If the tables lack something that my award depends on, I get an error and not a guess.
8. A cabin or vehicle is never refunded because someone forgot to say whether it was provided.
9. One run never pays a booking twice, or counts a party's receipt or voucher twice, in any of the
   spellings that count as the same.
10. Once the input has been read, every party that's refused is named, and no other.
11. With `by_date`, no meal or night is repaid for a date that isn't covered, and I never get more than
    one day's allowance of meals or of lodging for one date, whichever legs list the receipts.
12. Setting or raising `min_delay_refund` never lowers my award, and changes no item but the delay
    refunds of passage fares.
13. I get no delay refund for a leg whose delay earns no percentage, or is excused.
14. A booked stop never counts against my hotel while I'm waiting for a ship that replaces the crossing
    before it.
15. A journey sailed as booked earns no refund and no driving, and needs no road from the policy.

## Other rules

### Fares
- A leg that the line left unfinished is `canceled`, and the crossings already made are refunded too.
- Nothing is owed for being moved to an earlier ship, however early, and a better cabin than the booked
  one costs the party nothing.
- Where several ships replaced one crossing, the cabin is judged on the longest, and on the worst of
  equally long ones. The vehicle's fare is refunded if any of them left it behind.
- The least refund is for each booked crossing, even where one ship replaced several.
- A return is missed if the party got there any later than it was due to leave, even by seconds. The
  share of the stay that was lost is worked out in whole minutes.
- Minutes of delay aren't divided among a leg's causes.
- An excused refund uses up none of the fare, so a later kind may pay more than it would have. A
  canceled crossing's cabin and vehicle count as not provided, even if the cancellation is excused.

### Driving
- Extra driving is the road that the party drove, less the road that it was booked to drive between its
  crossings, and a leg that wasn't sailed has none. A party drives only where its vehicle is:
  - After a ship that carried the vehicle, the party drives on from where it landed.
  - A vehicle that's booked on the first crossing sets out with the party.
  - One that joins at a connection waits at the port where it's booked to board. The party goes there on
    foot, and drives to the ship that replaced that crossing. If no ship did, it counts as on foot.
  - One that joins partway through the crossings that a ship replaces is driven to that ship from the first
    port where it's booked to board, unless the ship didn't carry it, or left from the port booked for
    the first of those crossings.
  - Once a ship has left the vehicle behind, the party is on foot, on the return too. If a later ship
    carried it, it counts as driven to that ship from where it was booked to board, so that road earns
    driving and no transport. But a vehicle that catches up in the middle of a detour isn't driven to its
    ship. That's where the ship just before also replaced the first crossing that this one does, and that
    crossing has a vehicle fare. One that joins partway through this ship's crossings still is.

### Receipts
- Without `by_date`, and always for transport, each leg has its own allowance. A canceled leg gets its
  `max_days`, even a return whose party never left home, and an unused leg gets none. Transport is
  covered for one day, whatever the delay, if a ship left the party's vehicle behind or the party had a
  new road to cover without one.
- With `by_date`, a receipt is judged by the wait of the leg that lists it. Time ashore isn't added up
  across the legs, and isn't rounded to minutes. A canceled outward leg with no `waited_until` has no
  wait, so it doesn't put off the return's.
- A covered date takes one of the leg's `max_days` even if its receipts are for 0.00, or the outward
  leg used up its allowance.
- A receipt that's repaid in full shows no reason, even if it's for a date that isn't covered, as when
  it's for 0.00.

### Amounts
- Each item is rounded to the cent by itself, and half a cent goes to the traveler.
- An allowance's limit may be too large for 64 bits of cents, so a huge `max_days` means that there's no
  cap. So may the least refund, which is then the whole fare.
- A policy that leaves out `driving_per_km`, or an expense's allowance, pays nothing for it.
- An accepted voucher counts at face value against the whole award, whatever it was given for.

### Refusals
- Names of ports, grades and causes are compared exactly as they're spelled.
- The policy has to list every cause that a leg names. Unless the leg was unused, it also has to list
  the grade of each booked cabin, and of the cabins on the ships that replaced it. It has to list the
  road from the last landing and each new road that was driven, and if there was new driving, each
  road that the party was spared from driving. That holds even if the item is excused or pays nothing,
  as for a canceled cabin, a cabin of the booked grade, or driving at a rate of 0.
- A fault in reading shows the party by its position, from 0, as in `[2].return`. Under any policy, those
  faults include a date that doesn't exist, a `nights` or `waited_until` that's out of place, and a voucher
  that's listed twice though it wasn't accepted. A `null` for `date`, `nights` or `waited_until` is the same
  as leaving it out. A wrong `replaces` is reported after the leg's other faults in reading.
- Of a party's other faults, a repeated reference comes first. It's reported at each repeat, even if the
  first party with it was refused. Next is a missing `date` or `waited_until`: the outward leg's before the
  return's, and on one leg, a receipt's date first. Anything that the policy lacks comes after those.
