batch 2027-01-07

job transfer
  give up if balance.ann < 30
  set balance.ann = balance.ann - 30
  set balance.bob = balance.bob + 30

job report
  let total = balance.ann
  let total = total + balance.bob
  let total = total + savings.ann
  set report = "We hold {total}."

job interest
  let earned = savings.ann * 2 / 100
  set savings.ann = savings.ann + earned
  set letter.ann = "Dear {name.ann},\nyour savings earned {earned}."

job reminder
  set letter.bob = "Dear {name.bob},\nyou are overdrawn."
  give up if balance.bob >= 0
