batch average

job payments
  let each = paid / payments
  set report.paid = "Average payment: {each}"

job refunds
  set average.refund = refunded / refunds
