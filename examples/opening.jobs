# The first batch creates the records.
batch opening

job open-accounts
  set name.ann = "Ann"
  set name.bob = "Bob"
  set balance.ann = 100
  set balance.bob = 20
  set savings.ann = 5000
