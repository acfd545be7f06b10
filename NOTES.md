# Notes

## Open questions about the spec
- **Is a vehicle that catches up in the middle of a detour driven to its ship?** It isn't. One that was
  left behind counts as driven to a later ship that carried it. But if the ship just before also replaced
  the first crossing that this one does, and that has a vehicle fare, the party is taken to change ships
  on foot. The ticket that settled the general rule kept the program's answers, and didn't name this case.

## Rules that must always hold
1. No part of my fare is refunded twice: I never get back more for it than I paid.
2. An excused cause takes away only the kinds of compensation that the policy lists for it.
3. My delay is the whole minutes from the arrival that I was first promised until I reached my final
   destination, whatever the time zones.
4. I'm paid the sum of my items, less the vouchers that I accepted, and I never owe the line.
5. My return is refunded as pointless only if the outward leg spoiled the trip and I didn't sail back.
6. A receipt is never repaid twice, or for more than I spent or the policy allows.
7. If the tables lack something that my award depends on, I get an error and not a guess.
8. A cabin or vehicle is never refunded because someone forgot to say whether it was provided.
9. One run never pays a booking twice, or counts a party's receipt or voucher twice, in any of the
   spellings that count as the same.
10. Once the input has been read, every party that's refused is named, and no other.
11. With `by_date`, I never get more than one day's allowance of meals or of lodging for one date,
    whichever legs list the receipts.
12. With `by_date`, no meal or night is repaid for a date that isn't covered.
13. Writing my journey's times with other offsets changes no award.
14. Setting or raising `min_delay_refund` never lowers my award, and changes no item but the delay
    refunds of passage fares.
15. I get no delay refund for a leg whose delay earns no percentage, or is excused.
16. A booked stop never counts against my hotel while I'm waiting for a ship that replaces the crossing
    before it.
17. A journey sailed as booked earns no refund and no driving, and needs no road from the policy.

## Other rules
- A booked crossing that no sailing replaced counts as canceled, even if the party got through.
- A sailing's ports are compared with a crossing's in the same direction. A wrong `replaces` is reported
  after the leg's other faults in reading.
- A leg that the line left unfinished is `canceled`, and the crossings already made are refunded too.
- Each refund of a fare is a share of what the earlier ones left. Half of a cabin's fare and then 25%
  for a delay come to 62.5%, and not 75%.
- The least refund for a delay stops at what's left of that crossing's passage fare. So a crossing that was
  free, or is already refunded as canceled, gets no delay refund.
- An excused delay's worth is what it would have paid, so its least refund stops at the fare too.
- The least refund is for each booked crossing, even where one ship replaced several.
- Nothing is owed for being moved to an earlier ship, however early, so a date that's mistyped as
  earlier also counts as on time.
- Each item is rounded to the cent by itself, and half a cent goes to the traveler.
- An amount that doesn't fit in 64 bits of cents is an error. An allowance's limit may be larger, so a
  huge `max_days` means that there's no cap. So may the least refund, which is then the whole fare.
- Where several ships replaced one crossing, the cabin is judged on the longest, and on the worst of
  equally long ones. The vehicle's fare is refunded if any of them left it behind.
- A better cabin than the booked one costs the party nothing.
- A return is pointless when the line canceled the outward leg, when the party arrived after its return
  had left, or when the delay took the share of the stay that the policy names. It isn't refunded if
  the party sailed it anyway.
- A return is missed if the party got there any later than it was due to leave, even by seconds. The
  share of the stay that was lost is worked out in whole minutes.
- A cause belongs to one leg, and a leg with no cause has nothing excused. A pointless return is the
  outward leg's doing, so only that leg's causes can excuse its refund.
- Where a leg has several causes, a kind of compensation is removed only if every cause excuses it.
  Minutes of delay aren't divided among the causes.
- An excused refund uses up none of the fare, so a later kind may pay more than it would have. A
  canceled crossing's cabin and vehicle count as lost, even if the cancellation is excused.
- Extra driving is the road that the party drove, less the road between its booked crossings. A party
  drives only where its vehicle is, and nothing is paid for driving on a leg that wasn't sailed.
- Where the party drove is inferred from the ports. A party that drives in place of a canceled
  crossing, from the connection where its vehicle joins, counts as on foot.
- A vehicle that joins at a connection waits at the port where it's booked to board. The party goes
  there on foot, and drives from there to the ship that replaced that crossing.
- Where a vehicle joins partway through the crossings that one ship replaces, the party drives to that
  ship from the first port where it's booked to board. Nobody does if the ship didn't carry it, or left
  from the port booked for the first of those crossings. A party that has just landed with its vehicle
  drives from where it landed.
- Once a ship has left the vehicle behind, the party is on foot, on the return too. If a later ship
  carried the vehicle, it counts as driven to that ship from where it was booked to board, so that road
  earns driving and no transport.
- Names of ports, grades and causes are compared exactly as they're spelled.
- The policy has to list every cause that a leg names. Unless the leg was unused, it also has to list
  the grade of each booked cabin, and of the cabins on the ships that replaced it. It has to list the
  road from the last landing and each new road that was driven, and if there was new driving, each
  road that the party was spared from driving. That holds even if the item is excused or pays nothing,
  as for a canceled cabin, a cabin of the booked grade, or driving at a rate of 0.
- Without `by_date`, and always for transport, an allowance is for one leg, and its receipts use it up
  in the order that they're listed. A canceled leg gets the allowance's `max_days`, even a return whose
  party never left home, and an unused leg gets none.
- With `by_date`, a receipt is judged by the wait of the leg that lists it. Time ashore isn't added up
  across the legs, and isn't rounded to minutes.
- A canceled outward leg with no `waited_until` has no wait, so it doesn't put off the return's.
- A covered date takes one of the leg's `max_days` even if its receipts are for 0.00, or the outward
  leg used up its allowance.
- A receipt that's repaid in full shows no reason, even if it's for a date that isn't covered, as when
  it's for 0.00. An unused leg's hotel is `outside_wait`, and its meals are `not_covered`.
- A cause that excuses the outward leg's meals or lodging leaves that date's allowance to the return,
  which may then get more than it would have.
- A missing `date` or `waited_until` is reported before anything that the policy lacks. The outward
  leg's comes first, and on one leg, a receipt's date does.
- A sailing that lacks a field is a fault in reading, like a receipt or voucher that's listed twice. So
  the command stops there, and shows the party by its position, from 0, as in `[2].return`.
- A `nights` or `waited_until` that's out of place, and a date that doesn't exist, are faults in reading
  under any policy. A `null` for one of those fields is the same as leaving it out.
- An outward `waited_until` is out of place if it's after the first ship that the party really sailed on
  its return left, even by a second. A return that's canceled or unused sets no such limit.
- Transport is covered for one day, whatever the delay, if a ship left the party's vehicle behind or
  the party had a new road to cover without one.
- A reference is reported at each repeat, whatever else is wrong with that party, and even if the first
  party with it was refused.
- Two parties may use one receipt id, to split a bill. A party can't list a voucher twice even if it
  didn't accept it.
- A party's whole journey is assessed each time. Money that the line has already paid is entered as an
  accepted voucher.
- An accepted voucher counts at face value against the whole award, whatever it was given for.
- A policy that leaves out `driving_per_km`, or an expense's allowance, pays nothing for it.
- A refund of the fare or of driving that's worth nothing isn't listed. Every receipt is.
