// Paging through a list while rows are being added to it.
import tasks
import server/scenarios { Reply, TestClient }
import ./helpers {
  add_ingredient, add_version, admin, after, hire, ids_in, set_up_breakfast, start_batch,
  with_retry, with_server,
}

with scenarios

table Listing | path: Str                | key: Str {
  accounts    | "/accounts"              | "id"
  ingredients | "/ingredients"           | "id"
  blends      | "/blends"                | "id"
  versions    | "/blends/1/versions"     | "number"
  trace       | "/ingredients/2/batches" | "batch_id"
  own_batches | "/batches"               | "id"
}

fn Listing.add(self, blender: TestClient, worker: TestClient, bin: Str) -> Reply {
  match self {
    :accounts => admin().post("/accounts", `{"name":"Fern","role":"floor"}`)
    :ingredients => add_ingredient(blender, "Sencha", "Uji", bin)
    :blends => blender.post("/blends", `{"name":"Afternoon"}`)
    :versions => add_version(blender, 1, [(2, "100")])
    :trace | :own_batches => start_batch(worker, 1, 100)
  }
}

// A page's `next` is the last number on it, so a row that turned up behind that would be missed.
test "a list never gains a row behind one that it has shown" {
  set_time_limit(5m)
  listing = each(Listing.all)
  with_server(() => {
    (bea, ben) = (set_up_breakfast(), hire("ben", :blender))
    (flo, fay) = (hire("flo", :floor), hire("fay", :floor))
    (reader, second_worker) = match listing {
      :accounts => (admin(), fay)
      :own_batches => (flo, flo)
      else => (bea, fay)
    }

    (first, second, meanwhile) = simulate(
      only: [:slow],
      () => tasks.all(
        () => with_retry(() => listing.add(bea, flo, "D-4")),
        () => after(100ms, () => with_retry(() => listing.add(ben, second_worker, "E-5"))),
        () => after(300ms, () => with_retry(() => reader.get(listing.path))),
      ),
    )

    expect first.status() == 201 and second.status() == 201
    shown = ids_in(meanwhile, listing.key).sorted()
    expect ids_in(reader.get(listing.path), listing.key).sorted().first_items(shown.size) == shown
  })
}

// This runs many times, and holds up a different one of the server's calls each time.
test "a trace's pages have every batch that it counts, even one that was slow to save" {
  set_time_limit(5m)
  with_server(() => {
    (bea, flo, fay) = (set_up_breakfast(), hire("flo", :floor), hire("fay", :floor))
    (_, _, first) = simulate(
      only: [:slow],
      () => tasks.all(
        () => start_batch(flo, 1, 100),
        () => after(100ms, () => [start_batch(fay, 1, 100), start_batch(fay, 1, 100)]),
        () => after(300ms, () => with_retry(() => bea.get("/ingredients/2/batches?limit=1"))),
      ),
    )

    var page = first, found = ids_in(first, "batch_id")
    if first.contains(`"next"`) {
      page = bea.get("/ingredients/2/batches?after={first.text_at("next")}")
      found += ids_in(page, "batch_id")
    }

    expect found.size == page.int_at("batch_count")
  })
}
