# Disrupted crossing compensation

A library that works out what a ferry line owes after changing a booked journey, and a small command
that drives it. It compares the journey as booked with the journey as traveled, applies the line's
tables, and gives each party an itemized award, less the vouchers that it accepted.

## The command

    stet build
    tmp/main examples/policy.json examples/parties.json

That prints [examples/statements.txt](examples/statements.txt), which begins:

    Party HX-1041
      Outward: 205 minutes late
        Delay: crossing 1, passage fare                  30.00
        Lesser or no cabin: crossing 1, cabin fare       30.00
        Delay: crossing 1, cabin fare                    15.00
        Delay: crossing 1, vehicle fare                  20.00
        Extra driving: 80 km                             24.00
        Meals: receipt R1                                40.00  of 46.80, over the limit
      Total                                             159.00
      Less vouchers accepted                             25.00
      Payable                                           134.00

`--json` prints the awards as JSON, and `-` reads the parties from standard input. It exits with 1 if
the input is refused, and then prints no award at all, with 2 for a wrong command line or a file that
can't be read, and with 3 if the awards couldn't all be written.

Each party that's refused gets one line on standard error, in the file's order, with the first of its
faults. Input that can't be read as parties stops at its first fault, and says where that is, except
for an escape like `\ud800` that's half of a character. A file that isn't UTF-8 is refused with the line of
its first bad byte.

## The library

`assess(policy, party)` returns one `Award`, and `assess_all` does that for a list, or fails at the first
party that it refuses. Neither reads a file or a clock. Another project adds this folder with
`stet add DIR ferry/crossing_award`, and gets the names in
[crossing_award.stet](crossing_award.stet):

```stet
import json
import ferry/crossing_award { Amount, Party, Policy }

pub fn owed(policy_json: [u8], party_json: [u8]) -> Amount {
  tables = json.decode_strict<Policy>(policy_json)
  party = json.decode_strict<Party>(party_json)
  crossing_award.assess(tables, party).payable
}
```

`assess` fails with `NotInPolicy` for a cause, cabin grade or road that the tables lack, with `Undated`
for a `date` or `waited_until` that a policy with `by_date` needs, and with `TooLarge` if an amount
overflows. You can also build a `Party` or a `Policy` in code. There, a sailing says that the party had
no cabin with `cabin_grade: some(none)`, and a plain `none` leaves the field out.

## The input

Amounts are in one currency, with two decimal places. Times are RFC 3339, with their offset from UTC.
Unknown fields are refused. The files in examples/ use nearly every field.

**A party** (src/journey.stet) has a `reference`, a number of `travelers`, an `outward` leg, and
perhaps a `return` leg and `vouchers`. A leg has:

| Field | What it holds |
|-|-|
| `booked` | The crossings as first promised. Each has ports, times and a `passage_fare`, and perhaps a `cabin` and a `vehicle_fare`. Fares are for the whole party. |
| `traveled` | `{"sailed": [...]}`, the ships really taken. Each `replaces` booked crossings, counted from 1. It has to give `cabin_grade` (`null` for no cabin) if any of those was booked with a cabin, and `carried_vehicle` (`true` or `false`) if any has a vehicle fare, even a fare of 0. Elsewhere they can be left out, and a `carried_vehicle` is accepted and changes nothing. |
| | Or `"canceled"`: the line didn't get the party there, or offered a change that it refused. |
| | Or `"unused"`: the party didn't take crossings that were there to take. |
| `causes` | Names from the policy's `causes`. |
| `receipts` | What was spent on `meals`, `lodging` or `transport`. Each may have a `date`, like `2027-03-01`. For lodging that's the evening of its first night, and only lodging may have `nights`, from 1 to 31, which is 1 if it's left out. |
| `waited_until` | When the party stopped waiting. Only a canceled leg may have it. The outward leg's can't be later than the departure of the first ship that the party really sailed on its return. |

A crossing that no sailing replaces is refunded as canceled. So it's a fault in reading if a sailing has
the `from_port` and `to_port` of such a crossing of its leg, unless it also has those of a crossing that
it does replace. Times play no part. **A wrong `replaces` isn't caught if the ports also changed.**

A booking can't be listed twice in a run, nor a receipt or a voucher twice in a party. Two references or
ids are the same if they differ only in the case of the letters A to Z, or in spaces or tabs at either
end. Any other difference keeps them apart, and they're printed as they were entered.

**The policy** (src/policy.stet) sets each kind of compensation. Its `causes` lists, for each cause,
the kinds that it excuses.

| Kind | What's paid | Policy fields |
|-|-|-|
| `canceled` | The fare of each crossing that no ship replaced | |
| `pointless_return` | The fare of a return that became pointless and wasn't sailed | `pointless_return` |
| `cabin` | The share of the cabin's value that was lost. From 150 down to 100 refunds a third of its fare | `cabin_values` |
| `vehicle` | The fare of a vehicle that wasn't carried | |
| `delay` | The percentage of the best band that the delay reaches. The road from another port counts as delay | `delay_bands`, `roads`, `min_delay_refund` |
| `driving` | A rate for each extra kilometer between ports | `driving_per_km`, `roads` |
| `meals`, `lodging`, `transport` | Receipts, up to a limit for each traveler and day | the same names, `by_date` |

The first five refund the fare, in that order, and each takes its share of what the earlier ones left.
[NOTES.md](NOTES.md) has the finer rules, and any open question.

**Where the party drove is inferred** from the ports, the vehicle fares and `carried_vehicle`. A vehicle that
joins at a connection is taken to wait at the port where it's booked to board, and to be driven from there
to its ship, even one that also replaces crossings on foot.

`min_delay_refund` is the least refund for a delay, as an amount for each traveler, and is 0 if it's left
out. When a leg's delay earns a percentage above 0, the delay refund of each crossing's passage fare is
raised to that amount times the travelers, **but never above what's left of that fare.** With
`"min_delay_refund": 5` and a delay that earns 25%, a couple who paid 24.00 get 10.00 and not 6.00, and a
couple who paid 8.00 get 8.00. It's still one `delay` item, which shows that worth and pays nothing if
the delay is excused. Cabin and vehicle fares get only their percentage.

Nothing checks a receipt across parties, so two parties can each claim all of one. Nothing checks a
booking across runs either: no history is kept, so a booking that's in two runs is awarded in both.

## Meals and hotels by date

A policy with `by_date` repays meals and lodging for the dates that the party really waited. One without
it ignores `date`, `nights` and `waited_until`. Transport is repaid the same way under both.

    "by_date": { "utc_offset_minutes": 60, "night_minutes": 240 }

The offset, from -840 to 840, is the line's clock, on which all dates and nights are reckoned. **That
clock has no summer time:** it's the same offset all year. `night_minutes` is from 1 to 600.

In [examples/by_date](examples/by_date), a couple's 08:00 crossing on March 1 is canceled, and they wait
until noon the next day. They have 40.00 a date for meals and 160.00 for lodging, and list these:

    { "id": "M1", "expense": "meals", "amount": 55, "date": "2027-03-01" },
    { "id": "M2", "expense": "meals", "amount": 10, "date": "2027-03-02" },
    { "id": "H1", "expense": "lodging", "amount": 220, "date": "2027-03-01", "nights": 2 }

They waited through only the first of the hotel's nights, so
`tmp/main examples/by_date/policy.json examples/by_date/parties.json` prints:

    Party CD-3310
      Outward: not completed
        Canceled: crossing 1, passage fare              100.00
        Meals: receipt M1                                40.00  of 55.00, over the limit
        Meals: receipt M2                                10.00
        Lodging: receipt H1                             110.00  of 220.00, outside the wait
      Total                                             260.00
      Less vouchers accepted                              0.00
      Payable                                           260.00

- **The wait** runs from a leg's first booked departure up to, but not including, the moment when the
  party reached its destination, road included, or else `waited_until`. An unused leg has none. The
  return's starts no earlier than the outward wait ends.
- **Meals** are covered on each date that the wait touches, if the leg was canceled or was late by their
  `min_delay_minutes`.
- **Lodging** is covered if the party waited ashore for `night_minutes` in all, from 22:00 on that date
  until 08:00. Time aboard, after the last landing or in a booked stop between two crossings doesn't
  count. Lodging's `min_delay_minutes` plays no part.
- **A booked stop** is left out only from the landing of the last ship that replaced the crossing before
  it, if that's later than the stop's start. If no ship of a sailed leg replaced that crossing, the whole
  stop is left out. **A canceled leg is taken never to have reached its stops,** so none is left out.
- **Amounts.** A hotel's receipt is divided evenly among its nights, with the odd cents going to the
  earliest. Each date has one allowance for each expense, which both legs share. Receipts use it up in
  the order listed, outward first, and an excused one uses none. A leg is repaid for at most `max_days`
  dates of each expense: the earliest covered ones that its receipts are for.
- **Reasons.** A receipt that's cut, and isn't excused, is `not_covered` if the policy has no such
  allowance, or it's a meal on a leg that doesn't qualify. Otherwise it's `outside_wait` if any of its
  dates isn't covered, and else `over_limit`.
- **Refusals.** A party is refused if a meal or hotel has no `date`, or a canceled leg has such a receipt
  and no `waited_until`, as in `party A1: receipt R1 has no date`.

## What's proved, and what's tested

The proofs begin with a `Policy` and a `Party` that have been read, and end with the `Award`. **They take
the journey as it was entered.** [REVIEWS.md](REVIEWS.md) lists slips that change an award.

Proved of every award that `assess` returns:
- **Fares.** The refunds of a crossing's passage, cabin or vehicle fare never add up to more than was
  paid for it. Each refund is worth what the table of kinds above says, to the nearest cent, or the least
  refund where that applies. A canceled leg is refunded in full unless that's excused.
- **As booked.** A journey earns no refund and no driving, and is never refused for a road, if each
  crossing was made by one ship, between its ports and at its times, with any cabin and vehicle that were
  booked. That holds whatever a ship says of a cabin or a vehicle that wasn't booked.
- **Cancellations.** No crossing is refunded as canceled if a ship of its leg sailed between its ports,
  unless that ship replaces another crossing with the same ports. That rests on a check in reading, below.
- **Delay.** A leg's delay is the whole minutes from its booked arrival to its last landing, plus the
  policy's road from there to the booked port, or 0 if that's early. A delay that earns no percentage has
  no `delay` item.
- **The least refund.** Raising `min_delay_refund` never lowers the total or what's payable. It changes
  no amount but the delay refunds of passage fares, and those never fall.
- **Driving.** Extra driving is listed once, at the policy's rate, unless it's worth nothing. Its
  kilometers are those of the roads that count as driven, less those that count as booked to be driven.
  Those roads are inferred from the ports and from `carried_vehicle`, so it isn't proved that a change
  by the line caused the driving. None is listed on the return if an outward ship left the vehicle
  behind, and no ship carried it either way.
- **Receipts.** Each is listed exactly once, with what was spent, and says why if it's cut. No leg repays
  more of an expense than its daily allowance, times the travelers, times `max_days`.
- **Receipts that don't go by date.** Unless they're excused, a leg's receipts for an expense are repaid
  in order until its limit runs out. Once the leg is late enough, the limit is a day's allowance for each
  day of delay that has begun, up to `max_days`. NOTES.md gives it for a leg that wasn't sailed, and for a
  party that was left on foot.
- **Receipts by date.** Each meal and hotel gets exactly the amount and the reason that the rules above
  give. No date gets more than one allowance of an expense, counting both legs, and nothing is repaid for
  a date that isn't covered.
- **Booked stops.** While a party is ashore in its wait, no stop counts against its night if the leg was
  canceled, or if a ship that replaces the crossing before that stop has yet to leave.
- **Causes.** An item is marked as excused, and pays nothing, exactly when its leg has a cause and every
  cause excuses its kind. For a pointless return, those are the outward leg's causes. Any other item pays
  its stated worth, unless it's a receipt that's cut.
- **A cause takes nothing else away.** An item that isn't excused pays at least what it would with no
  causes. Driving and receipts pay exactly the same, except that a return's receipt by date may get the
  allowance that an excused outward receipt left.
- **The return.** It's judged pointless exactly when the outward leg was canceled, the party got there
  after the return was due to leave, or the delay was long enough and took the policy's share of the stay.
  A pointless return that wasn't sailed is refunded in full unless that's excused. Nothing else is
  refunded as pointless.
- **The total** is the sum of the items. What's payable is that less the accepted vouchers, each counted
  once, and never below 0.

Proved of refusals:
- `assess` gives no award if the policy lacks a cause, grade or road that the journey needs (NOTES.md
  lists those), or if it has `by_date` and a `date` or `waited_until` that it needs is missing. A
  `NotInPolicy` or an `Undated` always names something that's needed and missing.
- Any other party gets its award, unless its money or its kilometers add up to more than fits in 64 bits.
- `assess_all` gives each party the award that `assess` does, in order, and never accepts a reference
  twice. It fails only for such a repeat or where `assess` fails, and then names that party and reason.
- The command's list of refusals has just the parties that repeat an earlier reference or that `assess`
  fails for, each with its reason. The command prints awards only if no party is refused.

It's also proved that no index, sum or range check in the project's own code can panic, whatever the
command is given.

Checked whenever a party is read or built, and relied on by the proofs:
- Times are in order, amounts aren't negative, and no `nights` or `waited_until` is out of place.
- A sailing says whether it provided each cabin and vehicle that was booked on the crossings it replaces,
  so neither is refunded because that field was left out.
- No sailing has the ports of a crossing that nothing replaces, unless it replaces one with those ports.
- No receipt or voucher is listed twice.

Reading a party that breaks one of those from JSON fails, and building one in code panics.

Only tested, by examples and on generated input:
- A refund of a fare is one item, and isn't listed if it's worth nothing.
- A journey that ran as booked has no receipt repaid under a policy without `by_date`.
- A `carried_vehicle` changes no award where the ship replaces no crossing with a vehicle fare.
- The check of `replaces` against ports refuses no other leg.
- Each item and error matches a separate model.
- crossing_award.stet passes its calls on unchanged.
- The statements and the JSON say what the award does, and the command prints each refusal as one line.
- The line that's given for a byte that isn't UTF-8.
- Which spellings of a reference or an id count as the same. The proofs that nothing counts twice rely on
  the code's answer to that.
- Writing a journey's times with other offsets changes no award.

Only tested, by examples alone: reading the input and its time zones, the order of the items, which of
several faults is reported, and the exit codes.

The main claims are on `assess`, `assess_all` and `refusals` in src/compensation.stet, and in
src/excuses.stet, src/dates_waited.stet, src/least_refund.stet and src/as_booked.stet, and at the end of
src/rules/waits.stet. The terms that they use are defined apart from the code, most of them in src/rules/.
