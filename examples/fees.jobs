batch fees

job letters
  set letter.ann = "You hold {balance.ann}."
  set letter.bob = "You hold {balance.bob}."

job pay-ann
  set balance.ann = balance.ann - 32
  add 2 to fees
  raise largest to 30

job pay-bob
  set balance.bob = balance.bob - 11
  add 1 to fees
  raise largest to 10
