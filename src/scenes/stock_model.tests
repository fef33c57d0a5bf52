// Lots, draws, moves and warnings against a plain model. The model is written from README.md and
// NOTES.md. It keeps no balance, and draws one gram at a time.
import server/scenarios { Reply, TestClient }
import ./helpers {
  Turn, add_blend, add_ingredient, add_lot, add_version, bins, cancel, draws_of, expect_every_gram,
  hire, hold, ids_in, is_short, is_stale, is_taken, move_to, remaining, start_batch, stored_rows,
  too_small, totals_in, warnings_json, with_key, with_server, write_off,
}
import ./weighing_model { Amount, Share, first_bins, model_amounts, model_steps, teas }

with scenarios

data ModelLot { tea: Int, grams: Int, written_off: Int = 0, held: Bool = false }

// `bins` has each tea's when the batch started, and `sources` has a lot's id for each gram drawn.
data Drawing {
  worker: Int,
  amounts: List<Amount>,
  bins: List<Text>,
  sources: List<Int>,
  canceled: Bool = false,
}

data ModelHold { lot_id: Int, held: Bool, body: Text }

// `bins` has each tea's, in order of id.
data Stockroom {
  bins: List<Text>,
  lots: List<ModelLot> = [],
  batches: List<Drawing> = [],
  holds: List<ModelHold> = [],
}

fn Stockroom.left_in(self, lot_id: Int) -> Int {
  lot = @lots[lot_id - 1]
  live = @batches.filter(batch => not batch.canceled)
  lot.grams - lot.written_off - live.sum(batch => batch.sources.count(id => id == lot_id))
}

// Returns the bin that's short, if the batch is refused.
fn Stockroom.start(edit self, worker: Int, amounts: [Amount]) -> Text? {
  var sources = List<Int>(), left = List.filled_by(@lots.size, at => @left_in(at + 1))
  for amount in amounts.sorted_by(each => @bins[each.id - 1][..]) {
    if not @lots.any(lot => lot.tea == amount.id) { continue }
    usable = List
      .filled_by(@lots.size, at => at)
      .filter(at => @lots[at].tea == amount.id and not @lots[at].held)
    for _ in 0..amount.grams {
      at = usable.first_where(each => left[each] > 0) else return @bins[amount.id - 1]
      left[at] -= 1
      sources.push(at + 1)
    }
  }

  @batches.push(Drawing { worker, amounts, bins: @bins, sources })
  none
}

type Tea = Int where 1 <= it <= 3
type Worker = Int where 0 <= it <= 1
type FewGrams = Int where 1 <= it <= 60

// A turn picks one of the lots or batches that there are by then.
type Chore =
  | deliver(Tea, FewGrams)
  | hold(Turn, Bool)
  | write_off(Turn, FewGrams)
  | cancel(Worker, Turn)

// A shelf picks one of `first_bins`, two of which are spare.
type Shelf = Int where 0 <= it <= 4

// Two chores, perhaps a move, and then a batch.
data Shift { chores: [Chore; 2], move: (Tea, Shelf)?, worker: Worker, size: FewGrams }

fn Stockroom.move(edit self, tea: Int, bin: Str, blender: TestClient) {
  reply = move_to(blender, tea, bin)
  if @bins.find_where(each => each == bin) is some(at) and at + 1 != tea {
    expect is_taken(reply)
  } else {
    @bins[tea - 1] = bin
    expect reply.status() == 200 and reply.text_at("bin") == bin
  }

  expect bins(blender) == @bins
}

fn Stockroom.do_chore(edit self, chore: Chore, blender: TestClient, workers: [TestClient]) {
  match chore {
    :deliver(tea, grams) => {
      @lots.push(ModelLot { tea, grams })
      expect add_lot(blender, tea, "A", grams).int_at("id") == @lots.size
    }
    :hold(turn, held) => {
      id = turn % @lots.size + 1
      @lots[id - 1].held = held
      reply = hold(with_key(blender, "key {@holds.size}"), id, held)
      expect reply.status() == 200
      @holds.push(ModelHold { lot_id: id, held, body: reply.body })
    }
    :write_off(turn, grams) => {
      id = turn % @lots.size + 1
      is_there = grams <= @left_in(id)
      if is_there { @lots[id - 1].written_off += grams }
      expect write_off(blender, id, grams).status() == if is_there { 200 } else { 409 }
    }
    :cancel(worker, turn) => {
      id = turn % (@batches.size + 1) + 1
      is_own = id <= @batches.size and @batches[id - 1].worker == worker
      if is_own { @batches[id - 1].canceled = true }
      expect cancel(workers[worker], id).status() == if is_own { 200 } else { 404 }
    }
  }
}

test "bins, lots, draws and traces follow the model, and every gram is accounted for" (
  first_lots: [(Tea, FewGrams); 3],
  shifts: [Shift; 10],
) {
  set_time_limit(5m)
  with_server(() => {
    (bea, workers) = (hire("bea", :blender), [hire("flo", :floor), hire("fay", :floor)])
    for (name, region, bin) in teas[..3] { _ = add_ingredient(bea, name, region, bin) }
    _ = add_version(bea, add_blend(bea, "Breakfast"), [(1, "20"), (2, "30"), (3, "50")])
    shares = [
      Share { id: 1, units: 200_000 },
      Share { id: 2, units: 300_000 },
      Share { id: 3, units: 500_000 },
    ]

    var room = Stockroom { bins: copy first_bins[..3] }
    for (tea, grams) in first_lots { room.do_chore(:deliver(tea, grams), bea, workers) }
    for shift in shifts {
      for chore in shift.chores { room.do_chore(chore, bea, workers) }
      if shift.move is some((tea, shelf)) { room.move(tea, first_bins[shelf], bea) }
      room.expect_repeats(bea)
      room.expect_opened(workers)
      reply = start_batch(workers[shift.worker], 1, shift.size)
      amounts = model_amounts(shares, 0, shift.size) else {
        expect reply.body == too_small
        continue
      }

      if room.start(shift.worker, amounts) is some(bin) {
        expect is_short(reply, bin)
      } else {
        expect reply.int_at("id") == room.batches.size
        expect reply.json_at("steps") == model_steps(amounts, room.bins)
      }
    }

    room.expect_opened(workers)
    room.expect_shown(bea)
    expect_every_gram(bea)
  })
}

// Sends every hold and release so far again.
fn Stockroom.expect_repeats(self, blender: TestClient) {
  rows = stored_rows()
  for at, first in @holds {
    reply = hold(with_key(blender, "key {at}"), first.lot_id, first.held)
    if @lots[first.lot_id - 1].held == first.held {
      expect reply.status() == 200 and reply.body == first.body
    } else {
      expect is_stale(reply)
    }
  }

  expect stored_rows() == rows
}

// Follows each batch's steps as the floor would, and looks at each gram's lot and each bin as
// they are by now.
fn Stockroom.expect_opened(self, workers: [TestClient]) {
  for at, batch in @batches {
    var warnings = List<Text>()
    for amount in batch.amounts.sorted_by(each => batch.bins[each.id - 1][..]) {
      bin = batch.bins[amount.id - 1]
      lots = batch.sources.map(id => @lots[id - 1])
      if lots.any(lot => lot.tea == amount.id and lot.held) { warnings.push("{bin} held") }
      if @bins.find(bin) != amount.id - 1 { warnings.push("{bin} moved") }
    }

    opened = workers[batch.worker].get("/batches/{at + 1}")
    expect opened.json_at("steps") == model_steps(batch.amounts, batch.bins)
    expect opened.json_at("warnings") == warnings_json(warnings.join(", "))
  }
}

fn Stockroom.expect_shown(self, blender: TestClient) {
  lot_ids = List.filled_by(@lots.size, at => at + 1)
  expect remaining(blender) == lot_ids.map(id => @left_in(id))
  for at, batch in @batches {
    expect draws_of(blender, at + 1)
      == lot_ids
        .filter(id => batch.sources.has(id))
        .map(id => "{batch.sources.count(each => each == id)} g of lot {id}")
        .join(", ")
  }

  for id in lot_ids {
    @expect_traced(
      blender.get("/lots/{id}/batches"),
      batch => batch.sources.count(each => each == id),
    )
  }

  for tea in 1..=3 {
    @expect_traced(
      blender.get("/ingredients/{tea}/batches"),
      batch => batch.amounts.filter(each => each.id == tea).sum(each => each.grams),
    )
  }
}

fn Stockroom.expect_traced(self, found: Reply, grams_of: fn(Drawing) -> Int) {
  ids = List.filled_by(@batches.size, at => at + 1).filter(id => grams_of(@batches[id - 1]) > 0)
  expect ids_in(found, "batch_id") == ids
  for at, id in ids {
    expect found.int_at("items.{at}.grams") == grams_of(@batches[id - 1])
    expect found.json_at("items.{at}.canceled") == "{@batches[id - 1].canceled}"
  }

  expect totals_in(found) == (ids.size, @batches.filter(batch => not batch.canceled).sum(grams_of))
}
