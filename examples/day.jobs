# Keeps up the totals that average.jobs reads.
batch day

job pay-ann
  add 30 to paid
  add 1 to payments

job pay-bob
  add 11 to paid
  add 1 to payments

job no-refunds
  set refunded = 0
  set refunds = 0
