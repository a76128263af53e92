// The battery that feeds the magnet. One tick of the magnet costs as many units as its strength.

pub const full_strength = 20

pub type Strength = Int where 0 <= it <= full_strength

// Every unit is either still in the battery, or has been spent on the magnet.
pub type Battery {
  pub readonly capacity: Size,
  pub readonly charge: Size,
  pub readonly spent: Size,
}
  claim @charge + @spent == @capacity

pub fn Battery.new(capacity: Size) -> Battery {
  claim result.capacity == capacity and result.charge == capacity

  Battery { capacity, charge: capacity, spent: 0 }
}

// Pays for one tick of the magnet, and returns the strength that was paid for. That's less than was
// wanted only when it takes the last of the charge.
pub fn Battery.pay(edit self, wanted: Strength) -> Strength {
  claim result == min(wanted, old @charge)
  claim @charge == old @charge - result and @spent == old @spent + result

  paid = min(wanted, @charge)
  @charge -= paid
  @spent += paid
  paid
}
