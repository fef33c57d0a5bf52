// Chooses the lots that a batch draws on. It's never given a lot's code.
import sql { Row }
import ./names { BinCode }
import ./recipe { Grams }

// A lot that isn't held, and isn't empty.
pub data OpenLot is Row { id: Int, remaining_grams: Grams }

// A batch's weight of one stocked ingredient, with that ingredient's open lots, oldest first.
pub data Need { bin: BinCode, grams: Int, lots: List<OpenLot> }

pub data Draw is Row { lot_id: Int, grams: Int }

// This has no amount, since floor staff are told.
pub data Short { bin: BinCode }

spec fn Need.is_covered(self) -> Bool { @grams <= @lots.sum(lot => lot.remaining_grams) }

// The draws come to exactly the weight. They take the lots in order, none gives more than it has,
// and each is emptied before the next is begun.
spec fn Need.is_met_by(self, draws: [Draw]) -> Bool {
  draws.sum(draw => draw.grams) == @grams
    and draws.size <= @lots.size
    and every i in 0..draws.size {
      draws[i].lot_id == @lots[i].id
        and 1 <= draws[i].grams <= @lots[i].remaining_grams
        and (draws[i].grams == @lots[i].remaining_grams or i == draws.size - 1)
    }
}

// Returns the draws for each need, in the same order.
pub fn draws_for(needs: [Need]) -> List<List<Draw>> {
  require needs.all(need => need.grams >= 1)
  claim succeeds == needs.all(need => need.is_covered())
  claim if succeeds {
    result.size == needs.size and every i in 0..needs.size { needs[i].is_met_by(result[i]) }
  }

  claim if fails Short(short) {
    needs.first_where(need => not need.is_covered()) is some(first) and short.bin == first.bin
  }

  var draws = List<List<Draw>>()
  for need in needs { draws.push(need.draws() else fail Short { bin: need.bin }) }
  draws
}

fn Need.draws(self) -> List<Draw>? {
  require @grams >= 1
  claim if result is some(draws) { @is_covered() and @is_met_by(draws) } else { not @is_covered() }

  var draws = List<Draw>(), wanted = @grams
  for lot in @lots {
    grams = min(wanted, lot.remaining_grams)
    draws.push(Draw { lot_id: lot.id, grams })
    wanted -= grams
    if wanted == 0 { return draws }
  }

  none
}
