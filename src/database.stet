// The tables. `stet test` checks every statement in the program against them.
import server/db
import server/db_rules
import server/idempotency_sql

pub type Migrations {}

// At startup the server runs any of these that it hasn't run before. To change a table, add a step
// at the end, and never edit one that has run. For a rule that spans rows, such as a total, add a
// step from server/db_rules (`stet doc SQL-RULES.checked`).
pub Migrations is db.Schema {
  steps = [
    // Another app has another id, so neither starts on the other's database. Only change it if you
    // copy this project to begin a new app.
    db.app_id("7b618d0b5e10e7e3"),
    idempotency_sql.create_table,
    db.step(
      "create_account",
      """
        create table account (
          id bigserial primary key,
          name text not null,
          role text not null check (role in ('floor', 'blender', 'admin')),
          token_hash bytea unique);
        insert into account (name, role) values ('admin', 'admin')
        """,
    ),
    db.step(
      "create_ingredient",
      """
        create table ingredient (
          id bigserial primary key,
          name text not null,
          region text not null,
          bin text not null unique)
        """,
    ),
    db.step("create_blend", "create table blend (id bigserial primary key, name text not null)"),
    db.step(
      "create_version",
      """
        create table version (
          id bigserial primary key,
          blend_id bigint not null references blend,
          number bigint not null check (number >= 1),
          claim_region text,
          claim_percent numeric(7, 4) check (claim_percent > 0 and claim_percent <= 100),
          created_by bigint not null references account,
          created_at timestamptz not null default now(),
          unique (blend_id, number),
          check ((claim_region is null) = (claim_percent is null)));
        create table line (
          version_id bigint not null references version,
          ingredient_id bigint not null references ingredient,
          percent numeric(7, 4) not null check (percent > 0 and percent <= 100),
          primary key (version_id, ingredient_id));
        create index line_by_ingredient on line (ingredient_id)
        """,
    ),

    // These hold for any writer, even one that isn't this program. A line can't be added to a
    // version later either, since its total would pass 100.
    db_rules.always(
      "version_totals_100",
      "version",
      "(select sum(percent) from line where line.version_id = version.id) = 100",
    ),
    db_rules.always(
      "version_meets_claim",
      "version",
      """
        claim_region is null or claim_percent <= (
          select sum(line.percent) from line join ingredient on ingredient.id = line.ingredient_id
          where line.version_id = version.id and ingredient.region = version.claim_region)
        """,
    ),
    db_rules.on_update("version_is_final", "version", "false"),
    db_rules.on_delete("version_is_kept", "version", "false"),
    db_rules.on_update("line_is_final", "line", "false"),
    db_rules.on_delete("line_is_kept", "line", "false"),
    db_rules.on_update("origin_is_final", "ingredient", "new.region = old.region"),

    db.step(
      "create_batch",
      """
        create table batch (
          id bigserial primary key,
          blend_id bigint not null,
          version_number bigint not null,
          grams bigint not null check (grams >= 1),
          started_by bigint not null references account,
          started_at timestamptz not null default now(),
          foreign key (blend_id, version_number) references version (blend_id, number));
        create index batch_by_starter on batch (started_by, id);
        create index batch_by_version on batch (blend_id, version_number);
        create table weight (
          batch_id bigint not null references batch,
          ingredient_id bigint not null references ingredient,
          grams bigint not null check (grams >= 1),
          primary key (batch_id, ingredient_id));
        create index weight_by_ingredient on weight (ingredient_id, batch_id)
        """,
    ),
    db_rules.always(
      "batch_adds_up",
      "batch",
      "grams = (select sum(weight.grams) from weight where weight.batch_id = batch.id)",
    ),
    db_rules.always(
      "batch_meets_claim",
      "batch",
      """
        exists (
          select 1 from version
          where version.blend_id = batch.blend_id and version.number = batch.version_number
            and (version.claim_region is null or version.claim_percent * batch.grams <= 100 * (
              select sum(weight.grams) from weight join ingredient on ingredient.id = weight.ingredient_id
              where weight.batch_id = batch.id and ingredient.region = version.claim_region)))
        """,
    ),

    // batch_is_final is dropped below, where batch_is_final_but_for_a_cancel takes over.
    db_rules.on_update("batch_is_final", "batch", "false"),
    db_rules.on_delete("batch_is_kept", "batch", "false"),
    db_rules.on_update("weight_is_final", "weight", "false"),
    db_rules.on_delete("weight_is_kept", "weight", "false"),

    // A version is shown with its ingredients' names, so an ingredient and its name have to stay.
    // ingredient_is_final also fixed the bin. It's dropped below, where
    // ingredient_is_final_but_for_a_move takes over and lets the bin change.
    db_rules.on_update(
      "ingredient_is_final",
      "ingredient",
      "new.id = old.id and new.name = old.name and new.bin = old.bin",
    ),
    db_rules.on_delete("ingredient_is_kept", "ingredient", "false"),

    // Each line of a batch's version has a weight that's less than a gram from its exact share.
    // Checking a new batch is enough, since the rules above let nothing that this reads change.
    // `always` would check the whole batch again for each of its weights.
    db_rules.on_insert(
      "batch_weighs_each_line",
      "batch",
      """
        not exists (
          select 1 from version join line on line.version_id = version.id
          where version.blend_id = new.blend_id and version.number = new.version_number
            and not exists (
              select 1 from weight
              where weight.batch_id = new.id and weight.ingredient_id = line.ingredient_id
                and abs(100 * weight.grams - line.percent * new.grams) < 100))
        """,
    ),

    // Given that, a weight of any other ingredient would be one too many.
    db_rules.on_insert(
      "batch_weighs_nothing_else",
      "batch",
      """
        (select count(*) from weight where weight.batch_id = new.id) <= (
          select count(*) from version join line on line.version_id = version.id
          where version.blend_id = new.blend_id and version.number = new.version_number)
        """,
    ),

    // This is names.BinCode, for any other writer.
    db.step(
      "bin_is_a_code",
      """
        alter table ingredient add constraint bin_is_a_code
          check (length(bin) <= 20 and bin ~ '^[A-Z0-9-]*[0-9][A-Z0-9-]*$' and bin !~ '[A-Z][A-Z][A-Z]')
        """,
    ),

    // A stored token for the first admin would go on working after ADMIN_TOKEN was changed.
    db.step(
      "first_admin_has_no_stored_token",
      """
        update account set token_hash = null where id = 1;
        alter table account add constraint first_admin_has_no_stored_token
          check (id <> 1 or token_hash is null)
        """,
    ),

    // These describe the token whose hash is origin_of. accounts.origin_is_known says when they
    // count.
    db.step(
      "add_token_origin",
      """
        alter table account
          add column origin_of bytea,
          add column issued_by bigint,
          add column from_admins bigint[] not null default array[]::bigint[],
          add column from_every_admin boolean not null default true
        """,
    ),

    db.step(
      "create_lot",
      """
        create table lot (
          id bigserial primary key,
          ingredient_id bigint not null references ingredient,
          code text not null,
          grams bigint not null check (grams >= 1),
          remaining_grams bigint not null,
          written_off_grams bigint not null default 0 check (written_off_grams >= 0),
          held boolean not null default false,
          constraint lot_is_not_overdrawn check (remaining_grams >= 0),
          constraint lot_is_not_overfilled check (remaining_grams + written_off_grams <= grams));
        create index lot_by_ingredient on lot (ingredient_id, id)
        """,
    ),
    db_rules.on_update(
      "delivery_is_final",
      "lot",
      """
        new.id = old.id and new.ingredient_id = old.ingredient_id and new.code = old.code
          and new.grams = old.grams
        """,
    ),
    db_rules.on_delete("lot_is_kept", "lot", "false"),

    db.step(
      "create_draw",
      """
        create table draw (
          batch_id bigint not null references batch,
          lot_id bigint not null references lot,
          grams bigint not null check (grams >= 1),
          primary key (batch_id, lot_id));
        create index draw_by_lot on draw (lot_id, batch_id);
        create index open_lot_by_ingredient on lot (ingredient_id, id)
          where not held and remaining_grams > 0
        """,
    ),

    // This also stops a build from before there were lots from weighing out stock unrecorded.
    db_rules.on_insert(
      "batch_draws_its_weights",
      "batch",
      """
        not exists (
          select weight.ingredient_id, weight.grams from weight
          where weight.batch_id = new.id
            and exists (select 1 from lot where lot.ingredient_id = weight.ingredient_id)
          except
          select lot.ingredient_id, sum(draw.grams) from draw join lot on lot.id = draw.lot_id
          where draw.batch_id = new.id group by lot.ingredient_id)
        """,
    ),
    db_rules.on_insert(
      "draw_is_of_a_usable_lot",
      "draw",
      """
        exists (
          select 1 from lot join weight on weight.ingredient_id = lot.ingredient_id
          where lot.id = new.lot_id and weight.batch_id = new.batch_id and not lot.held)
        """,
    ),
    db_rules.on_update("draw_is_final", "draw", "false"),
    db_rules.on_delete("draw_is_kept", "draw", "false"),

    db.step(
      "add_batch_canceled",
      "alter table batch add column canceled boolean not null default false",
    ),
    db.step(
      "index_canceled_batches",
      "create index concurrently if not exists canceled_batch on batch (id) where canceled",
    ),

    // This takes over from batch_is_final.
    db_rules.on_update(
      "batch_is_final_but_for_a_cancel",
      "batch",
      """
        new.canceled and not old.canceled
          and new.id = old.id and new.blend_id = old.blend_id
          and new.version_number = old.version_number and new.grams = old.grams
          and new.started_by = old.started_by and new.started_at = old.started_at
        """,
    ),
    db_rules.drop("batch_is_final"),

    // A step's bin is its weight's from_bin. A weight from an older build has none, and came from
    // its ingredient's first bin, which first_bin keeps once the ingredient has moved. So no stored
    // weight has to be rewritten.
    db.step("add_weight_from_bin", "alter table weight add column from_bin text"),
    db.step("add_ingredient_first_bin", "alter table ingredient add column first_bin text"),

    // This also stops an older build from starting a batch whose steps would read back wrong.
    db_rules.on_insert(
      "batch_names_current_bins",
      "batch",
      """
        not exists (
          select 1 from weight join ingredient on ingredient.id = weight.ingredient_id
          where weight.batch_id = new.id
            and coalesce(weight.from_bin, ingredient.first_bin, ingredient.bin) <> ingredient.bin)
        """,
    ),

    // This takes over from ingredient_is_final. An older build would show an old batch with its
    // ingredients' new bins, so it must not start.
    db_rules.on_update(
      "ingredient_is_final_but_for_a_move",
      "ingredient",
      """
        new.id = old.id and new.name = old.name
          and coalesce(new.first_bin, new.bin) = coalesce(old.first_bin, old.bin)
        """,
    ),
    db_rules.drop("ingredient_is_final").block_rollback(),
  ]
}
