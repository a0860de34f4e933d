// The tables.
import server/db

pub type Migrations {}

// At startup the server runs any of these that it hasn't run before. To change a table, add a step
// at the end, and never edit one that has run.
pub Migrations is db.Schema {
  steps = [
    // Another app has another id, so neither starts on the other's database.
    db.app_id("1fd212cd36d1d79c"),
    db.step("create_region", "create table region (name text primary key)"),
    db.step(
      "create_account",
      """
        create table account (
          id bigserial primary key,
          name text not null unique,
          role text not null,
          token_hash bytea unique);
        insert into account (name, role) values ('admin', 'admin')
        """,
    ),
    db.step(
      "create_stage",
      """
        create table stage (
          region text not null references region,
          stage integer not null,
          threshold_mhz integer not null,
          min_bp integer not null,
          max_bp integer not null,
          primary key (region, stage),
          check (0 <= min_bp and min_bp <= max_bp and max_bp <= 10000))
        """,
    ),
  ]
}
