// One line of an award.
import json { Json }
import ./journey { CrossingNumber, Expense, Name, Part, id_key }
import ./money { Amount }

// The kinds of compensation. Those that refund a fare take their shares of it in this order.
pub type Kind =
  | canceled
  | pointless_return
  | cabin
  | vehicle
  | delay
  | driving
  | meals
  | lodging
  | transport

pub table kind_of(expense: Expense) -> Kind {
  :meals     => :meals
  :lodging   => :lodging
  :transport => :transport
}

// The claims about receipts use this table too, so they wouldn't notice a slip in it.
claim every expense: Expense { kind_of(expense).name == expense.name }

pub data FarePart { crossing: CrossingNumber, part: Part }

pub type Subject = fare(FarePart) | extra_km(Int) | receipt(Name)

// Why an item is awarded less than it's worth.
pub type Cut =
  | excused       // The cause excuses this kind of compensation.
  | not_covered   // The policy doesn't cover this expense for what happened on the leg.
  | over_limit    // The allowance for this expense ran out.
  | outside_wait  // The receipt is for a date that the party's wait doesn't cover.

// An item that's cut is still listed, so that the party can see why.
pub data Item is Json { kind: Kind, about: Subject, worth: Amount, amount: Amount, cut: Cut? }

// Awards all that the item is worth, or nothing if its kind is excused.
pub fn Item.new(kind: Kind, take about: Subject, worth: Amount, excused: [Kind]) -> Item {
  if excused.has(kind) { return Item { kind, about, worth, amount: 0, cut: :excused } }
  Item { kind, about, worth, amount: worth, cut: none }
}

// The cents that these items refund of one part of one crossing's fare.
pub spec fn refunded(items: [Item], crossing: Int, part: Part) -> Int {
  items.sum(
    item => if item.about is :fare(fare) and fare.crossing == crossing and fare.part == part {
      item.amount.units
    } else {
      0
    }
  )
}

pub spec fn refunds_no_fare(items: [Item]) -> Bool {
  every item in items { item.about is not :fare(_) }
}

// The items that are about one part of one crossing's fare.
pub spec fn on_fare(items: [Item], crossing: Int, part: Part) -> [Item] {
  items.filter(
    item => item.about is :fare(fare) and fare.crossing == crossing and fare.part == part
  )
}

pub spec fn on_driving(items: [Item]) -> [Item] { items.filter(item => item.about is :extra_km(_)) }

pub spec fn on_receipts(items: [Item]) -> [Item] { items.filter(item => item.about is :receipt(_)) }

pub spec fn on_expense(items: [Item], expense: Expense) -> [Item] {
  items.filter(item => item.kind == kind_of(expense))
}

pub spec fn times_listed(items: [Item], id: Name) -> Int {
  items.count(item => item.about is :receipt(listed) and id_key(listed) == id_key(id))
}

// The cents that the items of one kind are worth, whether or not they're paid.
pub spec fn worth_of(items: [Item], kind: Kind) -> Int {
  items.sum(item => if item.kind == kind { item.worth.units } else { 0 })
}

pub spec fn paid_in_all(items: [Item]) -> Int { items.sum(item => item.amount.units) }

pub spec fn paid_for(items: [Item], kind: Kind) -> Int {
  items.sum(item => if item.kind == kind { item.amount.units } else { 0 })
}

// The cents that are paid for the kinds that come before this one.
pub spec fn paid_before(items: [Item], kind: Kind) -> Int {
  items.sum(item => if Int(item.kind) < Int(kind) { item.amount.units } else { 0 })
}

// An excused item pays nothing and says why. Any other pays all that it's worth, unless it's a
// receipt that the policy's allowance cuts.
pub spec fn Item.follows_excuse(self, is_excused: Bool) -> Bool {
  match @cut {
    some(:excused) => is_excused and @amount == 0
    some(_) => not is_excused and @about is :receipt(_) and @amount < @worth
    none => not is_excused and @amount == @worth
  }
}

pub spec fn follow_excuses(items: [Item], excused: [Kind]) -> Bool {
  every item in items { item.follows_excuse(excused.has(item.kind)) }
}

pub spec fn has_kind(items: [Item], kind: Kind) -> Bool {
  any item in items { item.kind == kind }
}

// Joining a leg's three groups of items leaves each subject with the items that it had.
pub proof fn stay_apart(fares: [Item], driving: [Item], expenses: [Item]) {
  require every item in fares { item.about is :fare(_) }
  require every item in driving { item.about is :extra_km(_) }
  require every item in expenses { item.about is :receipt(_) }

  spec items = fares + driving + expenses
  claim every crossing: Int, part: Part {
    identical(on_fare(items, crossing, part), on_fare(fares, crossing, part))
  }

  claim every crossing: Int, part: Part {
    refunded(items, crossing, part) == refunded(fares, crossing, part)
  }

  claim identical(on_driving(items), on_driving(driving))
  claim identical(on_receipts(items), expenses)
}
