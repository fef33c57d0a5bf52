// Weights, steps and traces against a plain model. The model is written from SPEC.md, README.md and
// NOTES.md, and shares no code with the server.
import json
import server/scenarios { Reply, TestClient }
import ../recipe
import ./helpers {
  add_blend, add_ingredient, add_version, as_opened, hire, start_batch, too_small, with_server,
}

with scenarios

// ## The model
// stock_model.tests builds on this part.

// These get the ids 1 to 5. Their bins are in another order.
pub const teas: List<(Text, Text, Text)> = [
  ("Halmari Gold", "Assam", "C-3"),
  ("Uva Highlands", "Ceylon", "A-10"),
  ("Mangalam Tips", "ASSAM", "A-9"),
  ("Sencha", "Uji", "7"),
  ("Dikom Gold", " assam", "B-2"),
]

pub const first_bins: List<Text> = teas.map(tea => tea.2)

// `units` are millionths of the blend.
pub data Share { id: Int, units: Int }
pub data Amount { id: Int, grams: Int }

fn is_assam(id: Int) -> Bool { id % 2 == 1 }

// Returns none if the batch is refused.
pub fn model_amounts(shares: [Share], assam_units: Int, size: Int) -> List<Amount>? {
  queue = shares.sorted_by(share => (-(size * share.units % 1_000_000), share.id))
  var amounts = queue.map(share => Amount { id: share.id, grams: size * share.units / 1_000_000 })
  var served = Set<Int>()
  for at, share in queue {
    from_assam = amounts.filter(each => is_assam(each.id)).sum(each => each.grams)
    if is_assam(share.id) and from_assam * 1_000_000 < size * assam_units {
      amounts[at].grams += 1
      served.add(share.id)
    }
  }

  for at, share in queue {
    if not served.has(share.id) and amounts.sum(each => each.grams) < size {
      amounts[at].grams += 1
    }
  }

  if amounts.any(each => each.grams == 0) { none } else { amounts }
}

pub fn model_steps(amounts: [Amount], tea_bins: [Text]) -> Text {
  steps = amounts.map(each => (tea_bins[each.id - 1], each.grams)).sorted()
  "["
    + steps
      .map(((bin, grams)) => json.object().text("bin", bin).int("grams", grams).finish())
      .join(",")
    + "]"
}

// ## Generated versions and batches

type Parts = Int where 0 <= it <= 200
type SmallGrams = Int where 1 <= it <= 500
type Promise = no_claim | half_of_it | all_of_it

// A new version, and then three batches of it. Equal parts make for ties.
data Round {
  is_second_blend: Bool,
  parts: [Parts; 5],
  is_sent_backward: Bool,
  promise: Promise,
  small_sizes: [SmallGrams; 2],
  any_size: recipe.Grams,
}

fn Round.shares(self) -> List<Share> {
  total = @parts.sum(part => Int(part))
  if total == 0 { return [Share { id: 1, units: 1_000_000 }] }

  var shares =
    List.filled_by(5, at => Share { id: at + 1, units: @parts[at] * (1_000_000 / total) })
  shares.retain(share => share.units > 0)
  shares[0].units += 1_000_000 % total
  if @is_sent_backward { shares.reversed() } else { shares }
}

fn Round.assam_units(self) -> Int {
  units = @shares().filter(share => is_assam(share.id)).sum(share => share.units)
  match @promise {
    :no_claim => 0
    :half_of_it => units / 2
    :all_of_it => units
  }
}

fn percent_of(units: Int) -> Text { "{units / 10_000}.{(units % 10_000).zero_pad(4)}" }

fn Round.send(self, blender: TestClient, blend_id: Int) -> Reply {
  percents = @shares().map(share => (share.id, percent_of(share.units)))
  lines = List.filled_by(percents.size, at => (percents[at].0, percents[at].1[..]))
  if @assam_units() == 0 { return add_version(blender, blend_id, lines) }
  add_version(blender, blend_id, lines, ("Assam", percent_of(@assam_units())))
}

data ModelBatch { id: Int, worker: Int, body: Text, amounts: List<Amount> }

// Each body that the floor gets is compared whole, so it has no room for anything of the recipe.
test "the floor is told just the model's bins and grams, and a trace finds those" (
  rounds: [Round; 3],
) {
  set_time_limit(5m)
  with_server(() => {
    (bea, workers) = (hire("bea", :blender), [hire("flo", :floor), hire("fay", :floor)])
    for (name, region, bin) in teas {
      expect add_ingredient(bea, name, region, bin).status() == 201
    }

    blend_ids = [add_blend(bea, "Halmari Breakfast"), add_blend(bea, "Sencha Afternoon")]
    var batches = List<ModelBatch>()
    for turn, round in rounds {
      blend_id = blend_ids[Int(round.is_second_blend)]
      number = rounds[..turn + 1].count(each => each.is_second_blend == round.is_second_blend)
      expect round.send(bea, blend_id).int_at("number") == number
      for size in [Int(round.small_sizes[0]), round.small_sizes[1], round.any_size] {
        (id, worker) = (batches.size + 1, size % 2)
        reply = start_batch(workers[worker], blend_id, size)
        amounts = model_amounts(round.shares(), round.assam_units(), size) else {
          expect reply.status() == 422 and reply.body == too_small
          continue
        }

        body = json.object()
          .int("id", id)
          .int("blend_id", blend_id)
          .int("version_number", number)
          .int("grams", size)
          .text("started_at", reply.text_at("started_at"))
          .put("canceled", false)
          .finish()
        expect reply.status() == 201 and reply.body == with_steps(body, amounts)
        batches.push(ModelBatch { id, worker, body, amounts })
      }
    }

    for worker, client in workers { expect_own_batches(client, worker, batches) }
    for id in 1..=teas.size { expect_trace(bea, id, batches) }
  })
}

fn with_steps(batch_body: Str, amounts: [Amount]) -> Text {
  batch_body.trim_suffix("}") + `,"steps":` + model_steps(amounts, first_bins) + "}"
}

fn expect_own_batches(client: TestClient, worker: Int, batches: [ModelBatch]) {
  own = batches.filter(batch => batch.worker == worker).reversed()
  expect client.get("/batches").body == `{"items":[` + own.map(batch => batch.body).join(",") + "]}"
  missing = client.get("/batches/{batches.size + 1}")
  for batch in batches {
    reply = client.get("/batches/{batch.id}")
    if batch.worker == worker {
      expect reply.body == as_opened(with_steps(batch.body, batch.amounts))
    } else {
      expect reply.status() == 404 and reply.body == missing.body
    }
  }
}

fn expect_trace(blender: TestClient, ingredient_id: Int, batches: [ModelBatch]) {
  expected = batches.filter_map(batch => {
    (batch.id, (try batch.amounts.first_where(each => each.id == ingredient_id)).grams)
  })

  var found = List<(Int, Int)>(), query = "limit=4"
  loop {
    page = blender.get("/ingredients/{ingredient_id}/batches?{query}")
    expect page.int_at("batch_count") == expected.size
    expect page.int_at("total_grams") == expected.sum(((_, grams)) => grams)
    for at in 0..page.int_at("items.size") {
      found.push((page.int_at("items.{at}.batch_id"), page.int_at("items.{at}.grams")))
    }

    if not page.contains(`"next"`) { break }
    query = "limit=4&after={page.text_at("next")}"
  }

  expect found == expected
}
