# Disrupted crossing compensation

This program works out what a ferry line owes its travelers after a storm or a breakdown has changed
their journey. You give it the line's compensation tables, which are called the policy, and each party's
journey as it was booked and as it was traveled. It gives each party an itemized award, less the vouchers
that the party has accepted. You can run it as a command, or call it as [a library](#the-library).

## Working out an award

Run `stet build` in this folder, which makes the command tmp/main. It takes a policy and a list of
parties, both in JSON.

This couple booked an outside cabin and a place for their car to Hook of Holland. After a breakdown, they
were given an inside cabin on a later ship, which landed at IJmuiden.

```sh
tmp/main examples/policy.json - <<'END'
[{
  "reference": "HX-1041",
  "travelers": 2,
  "outward": {
    "booked": [{
      "from_port": "Harwich", "to_port": "Hook of Holland",
      "departs": "2027-03-01T23:00:00Z", "arrives": "2027-03-02T08:00:00+01:00",
      "passage_fare": 120, "cabin": { "grade": "outside", "fare": 90 }, "vehicle_fare": 80
    }],
    "traveled": { "sailed": [{
      "replaces": [1], "from_port": "Harwich", "to_port": "IJmuiden",
      "departs": "2027-03-02T01:30:00Z", "arrives": "2027-03-02T10:15:00+01:00",
      "cabin_grade": "inside", "carried_vehicle": true
    }] },
    "causes": ["breakdown"],
    "receipts": [{ "id": "R1", "expense": "meals", "amount": 46.80 }]
  },
  "vouchers": [{ "id": "V1", "amount": 25, "accepted": true }]
}]
END
```

That prints their statement. The ship landed 135 minutes late, and the road to Hook of Holland takes 70 more.

```text
Party HX-1041
  Outward: 205 minutes late
    Delay: crossing 1, passage fare                  30.00
    Lesser or no cabin: crossing 1, cabin fare       30.00
    Delay: crossing 1, cabin fare                    15.00
    Delay: crossing 1, vehicle fare                  20.00
    Extra driving: 80 km                             24.00
    Meals: receipt R1                                40.00  of 46.80, over the limit
  Total                                             159.00
  Less vouchers accepted                             25.00
  Payable                                           134.00
```

The `-` reads the parties from standard input. To read them from a file, name it instead, as in
`tmp/main examples/policy.json examples/parties.json`. Add `--json` to print the awards as JSON.

If any party is refused, the command prints no award at all, and exits with 1. Each refused party gets one
line on standard error, in the file's order, with the first of its faults. Input that can't be read as
parties also exits with 1. It stops at its first fault and says where that is, except for an escape like
`\ud800` that's half of a character. A file that isn't UTF-8 is refused with the line of its first bad byte.
The command exits with 2 for a wrong command line or a file that can't be read, and with 3 if the awards
couldn't all be written.

## What you can rely on

These are proved for every policy and every journey, **as the journey was entered.**

- No part of a fare is refunded for more than was paid for it.
- The delay is the whole minutes from the booked arrival until the party reached its booked port,
  including the policy's road from any other port where it landed.
- Each refund and each receipt gets the amount that the rules below give, to the cent.
- A cause takes away only the kinds of compensation that the policy lists for it.
- A journey that was sailed as booked earns no refund and no driving.
- If the policy lacks a cause, cabin grade or road that the journey needs, you get a refusal and not a guess.
- One run never pays a booking twice, or counts a party's receipt or voucher twice. Which spellings of a
  reference or an id count as the same is only tested.
- What's payable is the sum of the items, less the accepted vouchers, and is never below 0.

Reading the files, with their time zones, and printing the statements are only tested.
[The last section](#the-proofs-and-tests-in-detail) has the rest of what's proved and what's tested.

## Slips to watch for

The program can't tell these from the truth, so each can change an award with no warning.

- **A mistyped year or date.** An arrival that's entered too early counts as on time. An arrival or a
  `waited_until` that's entered too late can earn money that isn't owed.
- **A mistyped port.** `dover` and `Dover` are different ports, so a party on foot seems to have been moved,
  and its taxi is repaid.
- **A hotel that's dated by a check-in after midnight.** Under `by_date`, that's taken for the next night, and
  may get nothing. Enter the date of the evening before. A meal's date goes by the line's clock too.
- **A cause that's entered only on the outward leg.** If the same storm changed the return, enter it there
  too, or what it excuses is paid on the return.
- **A wrong `replaces` on a ship whose ports also changed.** The crossing that's left out is refunded as
  canceled.
- **A booking or a receipt that's claimed again.** No history is kept, so a booking that's in two runs is
  awarded in both. Its whole journey is assessed each time, so enter money that has already been paid as an
  accepted voucher. Two parties can also each claim all of one receipt.
- **A cause in the policy that excuses only `canceled`.** The cabin and the vehicle are still refunded, unless
  it lists `cabin` and `vehicle` as well.

## The input

Amounts are in one currency, with two decimal places. Times are RFC 3339, with their offset from UTC.
Unknown fields are refused. The files in examples/ use nearly every field.

**A party** (src/journey.stet) has a `reference`, a number of `travelers`, an `outward` leg, and
perhaps a `return` leg and `vouchers`. A leg has:

| Field | What it holds |
|-|-|
| `booked` | The crossings as first promised. Each has ports, times and a `passage_fare`, and perhaps a `cabin` and a `vehicle_fare`. Fares are for the whole party. |
| `traveled` | `{"sailed": [...]}`, the ships really taken. Each `replaces` booked crossings, counted from 1. It has to give `cabin_grade` (`null` for no cabin) if any of those was booked with a cabin, and `carried_vehicle` (`true` or `false`) if any has a vehicle fare, even a fare of 0. Elsewhere they can be left out, and a `carried_vehicle` is accepted and changes nothing. |
| | Or `"canceled"`: the line didn't get the party there, or offered a change that it refused. |
| | Or `"unused"`: the party didn't take crossings that were there to take. |
| `causes` | Names from the policy's `causes`. |
| `receipts` | What was spent on `meals`, `lodging` or `transport`. Each may have a `date`, like `2027-03-01`. For lodging that's the evening of its first night, and only lodging may have `nights`, from 1 to 31, which is 1 if it's left out. |
| `waited_until` | When the party stopped waiting. Only a canceled leg may have it. The outward leg's can't be later than the departure of the first ship that the party really sailed on its return. |

A crossing that no sailing replaces is refunded as canceled, even if the party got through. So it's a fault
in reading if a sailing has the `from_port` and `to_port` of such a crossing of its leg, in the same
direction, unless it also has those of a crossing that it does replace. Times play no part.

A booking can't be listed twice in a run, nor a receipt or a voucher twice in a party. Two references or
ids are the same if they differ only in the case of the letters A to Z, or in spaces or tabs at either
end. Any other difference keeps them apart, even a no-break space, and they're printed as they were entered.

## What's paid

**The policy** (src/policy.stet) sets each kind of compensation. Its `causes` lists, for each cause,
the kinds that it excuses.

| Kind | What's paid | Policy fields |
|-|-|-|
| `canceled` | The fare of each crossing that no ship replaced | |
| `pointless_return` | The fare of a return that became pointless and wasn't sailed | `pointless_return` |
| `cabin` | The share of the cabin's value that was lost. From 150 down to 100 refunds a third of its fare | `cabin_values` |
| `vehicle` | The fare of a vehicle that wasn't carried | |
| `delay` | The percentage of the best band that the delay reaches. The road from another port counts as delay | `delay_bands`, `roads`, `min_delay_refund` |
| `driving` | A rate for each extra kilometer between ports | `driving_per_km`, `roads` |
| `meals`, `lodging`, `transport` | Receipts, up to a limit for each traveler and day | the same names, `by_date` |

The first five refund the fare, in that order, and each takes its share of what the earlier ones left. So
half of a cabin's fare and then 25% for a delay come to 62.5%. A refund or driving that's worth nothing isn't
listed, and every receipt is. [NOTES.md](NOTES.md) has the finer rules, such as where a party is taken to
have driven.

**A kind is excused** on a leg if that leg has a cause, and every one of its causes excuses that kind. The item
is still listed, and pays nothing. Only the outward leg's causes can excuse a pointless return.

**A return is pointless** if the outward leg was canceled, if the party got there after the return was due to
leave, or if the delay reached the policy's `min_delay_minutes` and took its `stay_lost_percent` of the stay.

**Receipts** that don't go by date use up their leg's limit in the order that they're listed. Once the leg is
late by the allowance's `min_delay_minutes`, that limit is a day's allowance for each day of delay that has
begun, up to `max_days`.

`min_delay_refund` is the least refund for a delay, as an amount for each traveler, and is 0 if it's left
out. When a leg's delay earns a percentage above 0, the delay refund of each crossing's passage fare is
raised to that amount times the travelers, **but never above what's left of that fare.** With
`"min_delay_refund": 5` and a delay that earns 25%, a couple who paid 24.00 get 10.00 and not 6.00, and a
couple who paid 8.00 get 8.00. It's still one `delay` item, which shows that worth and pays nothing if
the delay is excused. Cabin and vehicle fares get only their percentage.

## Meals and hotels by date

A policy with `by_date` repays meals and lodging for the dates that the party really waited. One without
it ignores `date`, `nights` and `waited_until`. Transport is repaid the same way under both.

    "by_date": { "utc_offset_minutes": 60, "night_minutes": 240 }

The offset, from -840 to 840, is the line's clock, on which all dates and nights are reckoned. **That
clock has no summer time:** it's the same offset all year. `night_minutes` is from 1 to 600.

In [examples/by_date](examples/by_date), a couple's 08:00 crossing on March 1 is canceled, and they wait
until noon the next day. They have 40.00 a date for meals and 160.00 for lodging, and list these:

    { "id": "M1", "expense": "meals", "amount": 55, "date": "2027-03-01" },
    { "id": "M2", "expense": "meals", "amount": 10, "date": "2027-03-02" },
    { "id": "H1", "expense": "lodging", "amount": 220, "date": "2027-03-01", "nights": 2 }

They waited through only the first of the hotel's nights, so
`tmp/main examples/by_date/policy.json examples/by_date/parties.json` prints:

    Party CD-3310
      Outward: not completed
        Canceled: crossing 1, passage fare              100.00
        Meals: receipt M1                                40.00  of 55.00, over the limit
        Meals: receipt M2                                10.00
        Lodging: receipt H1                             110.00  of 220.00, outside the wait
      Total                                             260.00
      Less vouchers accepted                              0.00
      Payable                                           260.00

- **The wait** runs from a leg's first booked departure up to, but not including, the moment when the
  party reached its destination, road included, or else `waited_until`. An unused leg has none. The
  return's starts no earlier than the outward wait ends.
- **Meals** are covered on each date that the wait touches, if the leg was canceled or was late by their
  `min_delay_minutes`.
- **Lodging** is covered if the party waited ashore for `night_minutes` in all, from 22:00 on that date
  until 08:00. Time aboard, after the last landing or in a booked stop between two crossings doesn't
  count. Lodging's `min_delay_minutes` plays no part.
- **A booked stop** is left out only from the landing of the last ship that replaced the crossing before
  it, if that's later than the stop's start. If no ship of a sailed leg replaced that crossing, the whole
  stop is left out. **A canceled leg is taken never to have reached its stops,** so none is left out.
- **Amounts.** A hotel's receipt is divided evenly among its nights, with the odd cents going to the
  earliest. Each date has one allowance for each expense, which both legs share. Receipts use it up in
  the order listed, outward first. An excused one uses none, so the return may then get more. A leg is
  repaid for at most `max_days` dates of each expense: the earliest covered ones that its receipts are for.
- **Reasons.** A receipt that's cut, and isn't excused, is `not_covered` if the policy has no such
  allowance, or it's a meal on a leg that doesn't qualify. Otherwise it's `outside_wait` if any of its
  dates isn't covered, and else `over_limit`.
- **Refusals.** A party is refused if a meal or hotel has no `date`, or a canceled leg has such a receipt
  and no `waited_until`, as in `party A1: receipt R1 has no date`.

## The library

`assess(policy, party)` returns one `Award`, and `assess_all` does that for a list, or fails at the first
party that it refuses. Neither reads a file or a clock. Another project adds this folder with
`stet add DIR ferry/crossing_award`, and gets the names in
[crossing_award.stet](crossing_award.stet):

```stet
import json
import ferry/crossing_award { Amount, Party, Policy }

pub fn owed(policy_json: [u8], party_json: [u8]) -> Amount {
  tables = json.decode_strict<Policy>(policy_json)
  party = json.decode_strict<Party>(party_json)
  crossing_award.assess(tables, party).payable
}
```

`assess` fails with `NotInPolicy` for a cause, cabin grade or road that the tables lack, with `Undated`
for a `date` or `waited_until` that a policy with `by_date` needs, and with `TooLarge` if an amount
overflows. You can also build a `Party` or a `Policy` in code. There, a sailing says that the party had
no cabin with `cabin_grade: some(none)`, and a plain `none` leaves the field out.

## The proofs and tests in detail

The proofs begin with a `Policy` and a `Party` that have been read, and end with the `Award`. The main claims
are on `assess`, `assess_all` and `refusals` in src/compensation.stet, and in src/guarantees/.

Besides [what you can rely on](#what-you-can-rely-on), these are proved:

- A canceled leg, and a pointless return that wasn't sailed, are refunded in full unless that's excused. A
  return is judged pointless exactly when the rule above says so, and nothing else is refunded as pointless.
- No crossing is refunded as canceled if a ship of its leg sailed between its ports, unless that ship replaces
  another crossing with the same ports.
- A delay that earns no percentage has no `delay` item. Raising `min_delay_refund` never lowers an award, and
  changes no item's amount but the delay refunds of passage fares.
- Extra driving is paid at the policy's rate, for the roads that count as driven, less those that were booked.
  Those roads are inferred, so it isn't proved that the line's change caused the driving. A return earns none
  if an outward ship left the vehicle behind and no ship carried it either way.
- Each receipt is listed once, and says why if it's cut. No leg repays more than `max_days` allowances of an
  expense. Under `by_date`, no date gets more than one for meals or for lodging, counting both legs, and a date
  that isn't covered gets nothing.
- While a party waits ashore, no booked stop counts against its night if the leg was canceled, or if a ship
  that replaces the crossing before that stop has yet to leave.
- An item that isn't excused pays at least what it would with no causes. Driving and receipts pay the same,
  except that a return's receipt by date may get the allowance that an excused outward one left.
- A party that has been read is refused only for a repeated reference, for something that's really needed and
  missing, or for money or kilometers that don't fit in 64 bits. The command's list of refusals has just those
  parties, and it prints awards only if there are none. A journey that was sailed as booked needs no road.
- No index, sum or range check in the project's own code can panic, whatever the command is given.

These are checked whenever a party is read or built, and the proofs rely on them. Reading a party that breaks
one fails, and building one in code panics.

- Times are in order, amounts aren't negative, and no `nights` or `waited_until` is out of place.
- A sailing says whether it provided each cabin and vehicle that was booked, so neither is refunded because
  that field was left out.
- A sailing's `replaces` fits its ports, as described above, and no receipt or voucher is listed twice.

These are only tested, by examples and on generated input:

- Each item and error matches a separate model, and crossing_award.stet passes its calls on unchanged.
- A refund of a fare is one item, and isn't listed if it's worth nothing.
- A journey that was sailed as booked has no receipt repaid under a policy without `by_date`.
- A `carried_vehicle` changes no award where the ship replaces no crossing with a vehicle fare.
- The check of `replaces` against ports refuses no other leg.
- Writing a journey's times with other offsets changes no award.
- The statements and the JSON say what the award does, each refusal is one line, and a byte that isn't UTF-8
  is reported with its line.

The order of the items, which of several faults is reported, and the exit codes are tested by examples alone.
