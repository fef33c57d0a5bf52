// Where an ingredient or a lot went. The two models compare traces too.
import server/scenarios
import ./helpers {
  add_blend, add_lot, add_version, hire, ids_in, set_up_breakfast, start_batch, with_server,
}

with scenarios

test "an ingredient is traced across blends, versions and staff" {
  with_server(() => {
    (bea, flo, fay) = (set_up_breakfast(), hire("flo", :floor), hire("fay", :floor))
    expect bea.get("/ingredients/2/batches").body == `{"batch_count":0,"total_grams":0,"items":[]}`

    _ = start_batch(flo, 1, 100)
    _ = add_version(bea, 1, [(1, "100")])
    _ = start_batch(flo, 1, 700)  // This one has none of it.
    _ = add_version(bea, 1, [(1, "90"), (2, "10")])
    _ = start_batch(fay, 1, 2000)
    _ = add_version(bea, add_blend(bea, "Afternoon"), [(2, "100")])
    _ = start_batch(fay, 2, 30)

    found = bea.get("/ingredients/2/batches")
    expect found.int_at("batch_count") == 3 and found.int_at("total_grams") == 279
    fields = ["batch_id", "blend_id", "version_number", "batch_grams", "grams", "started_by"]
    rows = List.filled_by(
      found.int_at("items.size"),
      i => fields.map(field => found.int_at("items.{i}.{field}")),
    )
    expect "{rows}" == "[[1, 1, 1, 100, 49, 3], [3, 1, 3, 2000, 200, 4], [4, 2, 1, 30, 30, 4]]"
    expect found.text_at("items.2.blend_name") == "Afternoon"

    next = bea.get("/ingredients/2/batches?limit=2").text_at("next")
    last = bea.get("/ingredients/2/batches?after={next}")
    expect last.int_at("total_grams") == 279
      and last.json_at("items") == "[{found.json_at("items.2")}]"

    expect bea.get("/ingredients/9/batches").status() == 404
    expect flo.get("/ingredients/2/batches").status() == 403
  })
}

test "a lot is traced to just the batches that drew on it, and a batch to its lots" {
  with_server(() => {
    (bea, flo, fay) = (set_up_breakfast(), hire("flo", :floor), hire("fay", :floor))
    _ = start_batch(flo, 1, 100)
    _ = [
      add_lot(bea, 2, "UVA-1", 60),
      add_lot(bea, 1, "GOLD-1", 500),
      add_lot(bea, 2, "UVA-2", 500),
    ]
    expect bea.get("/lots/1/batches").body == `{"batch_count":0,"total_grams":0,"items":[]}`
    for worker in [flo, fay, flo] { expect start_batch(worker, 1, 100).status() == 201 }

    // Batch 2 had all of its ingredient 2 from this lot, so the two traces show it alike.
    first = bea.get("/lots/1/batches?limit=1")
    expect first.json_at("items") == "[{bea.get("/ingredients/2/batches").json_at("items.1")}]"
    last = bea.get("/lots/1/batches?after={first.text_at("next")}")
    expect ids_in(last, "batch_id") == [3] and last.int_at("items.0.grams") == 11
    for page in [first, last] {
      expect page.int_at("batch_count") == 2 and page.int_at("total_grams") == 60
    }

    drawn = bea.get("/batches/3/lots?limit=2")
    expect drawn.json_at("items")
      == `[{"lot_id":1,"ingredient_id":2,"code":"UVA-1","grams":11},`
        + `{"lot_id":2,"ingredient_id":1,"code":"GOLD-1","grams":25}]`
    expect bea.get("/batches/3/lots?after={drawn.text_at("next")}").body
      == `{"items":[{"lot_id":3,"ingredient_id":2,"code":"UVA-2","grams":38}]}`
    expect bea.get("/batches/1/lots").body == `{"items":[]}`

    expect bea.get("/lots/4/batches").status() == 404
    expect bea.get("/batches/5/lots").status() == 404
  })
}
