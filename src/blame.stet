// Keeps account of whose guesses saved or cost each access its cycles.

// Cycles by which guessing changed a stall. "Plain" is what would have happened with no guessing.
pub data Charge {
  saved: Int = 0,     // A plain miss was a hit, or was shorter.
  crowding: Int = 0,  // A plain hit was a miss.
  bus: Int = 0,       // A plain miss was longer, since a guess had just taken the bus.
}

pub inline fn Charge.of(stall: Int, plain_stall: Int) -> Charge {
  if plain_stall == 0 {
    Charge { crowding: stall }
  } else if stall <= plain_stall {
    Charge { saved: plain_stall - stall }
  } else {
    Charge { bus: stall - plain_stall }
  }
}

pub inline fn Charge.add(edit self, other: Charge) {
  @saved += other.saved
  @crowding += other.crowding
  @bus += other.bus
}

pub fn Charge.net(self) -> Int { @crowding + @bus - @saved }

// For each site, what it was saved or cost by each load. A load that did neither has no entry.
pub type Blame { pub readonly by_access: List<Map<Size, Charge>> }

// These add up what all loads are charged for an access.
pub spec fn Blame.saved_at(self, access: Int) -> Int {
  @by_access[access].values().sum(charge => charge.saved)
}

pub spec fn Blame.crowding_at(self, access: Int) -> Int {
  @by_access[access].values().sum(charge => charge.crowding)
}

pub spec fn Blame.bus_at(self, access: Int) -> Int {
  @by_access[access].values().sum(charge => charge.bus)
}

pub spec fn Blame.spares(self, load: Size) -> Bool {
  every charges in @by_access { not charges.has(load) }
}

pub fn Blame.new(sites: Size) -> Blame {
  Blame { by_access: List.filled(sites, Map<Size, Charge>()) }
}

pub fn Blame.charge(edit self, load: Size, access: Size, charge: Charge) {
  claim @by_access.size == old @by_access.size
  claim every other: Size {
    if other != load and (old self).spares(other) { @spares(other) }
  }

  claim every at in 0..@by_access.size {
    @saved_at(at) == (old self).saved_at(at) + (if at == access { charge.saved } else { 0 })
  }

  claim every at in 0..@by_access.size {
    @crowding_at(at)
      == (old self).crowding_at(at) + (if at == access { charge.crowding } else { 0 })
  }

  claim every at in 0..@by_access.size {
    @bus_at(at) == (old self).bus_at(at) + (if at == access { charge.bus } else { 0 })
  }

  @by_access[access].get_or_insert(load, Charge {}).add(charge)
}

// What one load's guesses did, in all and to each access.
pub data Account { load: Size, total: Charge = Charge {}, by_access: List<(Size, Charge)> = [] }

// Returns an account for each load that's charged anything. Loads and their accesses go by net,
// highest first. Sorts are stable, so ties stay in program order.
pub fn Blame.accounts(self) -> List<Account> {
  var accounts = List.filled_by(@by_access.size, load => Account { load })
  for access, charges in @by_access {
    for load, charge in charges {
      accounts[load].total.add(charge)
      accounts[load].by_access.push((access, charge))
    }
  }

  accounts.retain(account => not account.by_access.is_empty())
  accounts.sort_by(account => -account.total.net())
  for edit account in accounts { account.by_access.sort_by(((_, charge)) => -charge.net()) }
  accounts
}
