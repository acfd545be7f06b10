// A lemma about a limit that was too large to work out.
part of leg_limit

// The limit is the one that's due, or a lower one that still covers all the receipts.
spec fn cuts_alike(limit: Int?, due: Int?, receipts: [Receipt]) -> Bool {
  limit == due or (limit is some(lower) and due is some(most) and spent(receipts) <= lower <= most)
}

proof fn same_cuts(items: [Item], receipts: [Receipt], limit: Int?, due: Int?) {
  require share_limit(items, receipts, limit), cuts_alike(limit, due, receipts)

  claim share_limit(items, receipts, due)
}
