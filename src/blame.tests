test "loads and their accesses go by net, highest first, and ties in program order" {
  var blame = Blame(5)
  blame.charge(load: 3, access: 4, Charge { bus: 5 })
  blame.charge(load: 3, access: 0, Charge { crowding: 5 })
  blame.charge(load: 0, access: 0, Charge { saved: 1 })
  blame.charge(load: 1, access: 1, Charge { saved: 7 })
  blame.charge(load: 1, access: 1, Charge { bus: 7 })
  blame.charge(load: 1, access: 2, Charge { crowding: 10 })

  order = blame.accounts().map(account => {
    "{account.load}: {account.by_access.map(((access, _)) => access)}"
  })

  expect order == ["1: [2, 1]", "3: [0, 4]", "0: [0]"]
}
