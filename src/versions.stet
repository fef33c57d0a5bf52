// Blenders add and read the versions of a blend's recipe. No route changes or removes one.
import error
import format
import json { Json }
import sql { Row }
import server/db { Page, Tx }
import server/http { Created }
import server/owned
import server/row
import server/verbs { Verbs }
import ./access { Blender, ClaimColumns }
import ./blends { Blend }
import ./names { Name }
import ./recipe { Flaw, Line, OriginClaim, Percent, Recipe }

pub fn add_routes(edit router: http.Router<access.Bearer>) {
  router.change("POST /blends/:blend_id/versions", add_version)
  router.query("GET /blends/:blend_id/versions", list_versions)
  router.query("GET /blends/:blend_id/versions/:number", show_version)
}

data NewLine is Json { ingredient_id: Int, percent: Percent }
data NewClaim is Json { region: Name, min_percent: Percent }
data NewVersion is Json { lines: List<NewLine>, origin_claim: NewClaim? }

data Version is Json, Row { blend_id: Int, number: Int, created_by: Int, created_at: Moment }
data LineRow is Row { version_id: Int, ingredient_id: Int, percent: Percent }

fn add_version(blender: Blender, edit tx: Tx, blend_id: Int, new: NewVersion) -> Created<Version> {
  _ = error.found(tx.find<Blend>(access.blends(blender), blend_id))

  lines = with_regions(blender, edit tx, new.lines)
  origin_claim = new.origin_claim.map(sent => {
    OriginClaim { region: names.region_key(sent.region), min_percent: sent.min_percent }
  })

  _ = Recipe(lines, origin_claim) catch flaw { fail refusal(flaw) }

  // Writes take turns, so no other can take this number.
  versions = access.versions(blender)
  number = row.required(
    tx.one<Int>("select coalesce(max(number), 0) + 1 from {versions} where blend_id = {blend_id}")
  )
  stored = row.required(tx.execute_one<StoredVersion>("""
    insert into {versions} (blend_id, number, created_by, claim_region, claim_percent)
    values ({blend_id}, {number}, {blender.account_id}, {origin_claim?.region}, {origin_claim?.min_percent})
    returning *
    """))
  _ = tx.insert_all(
    access.lines(blender),
    lines.map(line => {
      LineRow { version_id: stored.id, ingredient_id: line.ingredient_id, percent: line.percent }
    }),
  )

  Created(stored.version)
}

data IngredientRegion is Row { id: Int, region: Text }

fn with_regions(blender: Blender, edit tx: Tx, lines: [NewLine]) -> List<Line> {
  ids = lines.map(line => line.ingredient_id)
  found = tx.all<IngredientRegion>(
    "select id, region from {access.ingredients(blender)} where id = any({ids})"
  )
  regions = Map.of(found, each => (each.id, each.region))
  lines.map(line => {
    region = regions.get(line.ingredient_id) else fail error.new(
      422,
      "there's no ingredient {line.ingredient_id}",
      code: "unknown_ingredient",
    )
    Line { ingredient_id: line.ingredient_id, region, percent: line.percent }
  })
}

// An error's message is logged, so these have nothing of the recipe in them.
fn refusal(flaw: Flaw) -> error.Error {
  match flaw {
    :too_many_lines =>
      error.new(422, "a recipe has up to {recipe.max_lines} lines", code: "too_many_lines")
    :repeated_ingredient =>
      error.new(422, "an ingredient is listed twice", code: "repeated_ingredient")
    :wrong_total => error.new(422, "the percentages must total exactly 100", code: "wrong_total")
    :claim_not_met =>
      error.new(422, "too little comes from the claimed region", code: "claim_not_met")
  }
}

fn list_versions(
  blender: Blender,
  edit tx: Tx,
  blend_id: Int,
  paging: owned.Wanted<100>,
) -> Page<Version> {
  _ = error.found(tx.find<Blend>(access.blends(blender), blend_id))
  tx.page<Version>(access.versions(blender).where("blend_id = {blend_id}"), "number", paging.page())
}

data StoredVersion is Row { id: Int, version: Version, claim_columns: ClaimColumns }
data ShownLine is Json, Row { ingredient_id: Int, name: Text, region: Text, percent: Percent }

data ShownVersion is Json {
  version: format.Flat<Version>,
  origin_claim: OriginClaim?,
  lines: List<ShownLine>,
}

fn show_version(blender: Blender, edit tx: Tx, blend_id: Int, number: Int) -> ShownVersion {
  stored = error.found(
    tx.one<StoredVersion>(
      "select * from {access.versions(blender)} where blend_id = {blend_id} and number = {number}"
    )
  )
  lines = tx.all<ShownLine>("""
    select ingredient_id, name, region, percent
    from {access.lines(blender)} join {access.ingredients(blender)} on ingredient.id = ingredient_id
    where version_id = {stored.id} order by ingredient_id
    """)
  ShownVersion {
    version: format.Flat(stored.version),
    origin_claim: stored.claim_columns.origin_claim(),
    lines,
  }
}
