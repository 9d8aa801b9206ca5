// Rotates who hears first.
//
// Each tender has different suppliers, so stepping round a fixed ring wouldn't be fair. They line
// up by how long it is since each was first.
import ./interest { Supplier }

pub type Rotation { rounds: Size, last_led: Map<Supplier, Size> }
  claim every _, round in @last_led { round <= @rounds }

pub fn Rotation.new() -> Rotation { Rotation { rounds: 0, last_led: Map() } }

// Returns the suppliers in the order that they should hear, and sends the first to the back of
// later lines.
pub fn Rotation.line_up(edit self, suppliers: [Supplier]) -> List<Supplier> {
  claim is_permutation(result, suppliers)

  // Nobody in the line has waited longer to be first, and now nobody has been first as recently.
  claim every other in suppliers {
    (old self).last_round_led(result[0]) <= (old self).last_round_led(other)
  }

  claim every later in 0..result.size {
    every earlier in 0..later {
      (old self).last_round_led(result[earlier]) <= (old self).last_round_led(result[later])
    }
  }

  claim every other: Supplier {
    if result.size > 1 and other != result[0] {
      @last_round_led(other) < @last_round_led(result[0])
    }
  }

  claim every other: Supplier {
    (result.size > 1 and other == result[0])
      or @last_round_led(other) == (old self).last_round_led(other)
  }

  claim every any_supplier: Supplier {
    @last_round_led(any_supplier) >= (old self).last_round_led(any_supplier)
  }

  line = suppliers.sorted_by(supplier => @last_round_led(supplier))

  // Being the only one to hear isn't a head start, so it doesn't use up a turn.
  if line.size > 1 {
    @rounds += 1
    @last_led[line[0]] = @rounds
  }

  line
}

// Rounds count from 1, so someone who has never led comes before everyone who has.
pub fn Rotation.last_round_led(self, supplier: Supplier) -> Size { @last_led.get(supplier) else 0 }
