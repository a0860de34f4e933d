// The tables.
import server/db

pub type Migrations {}

// At startup the server runs any of these that it hasn't run before. To change a table, add a step
// at the end, and never edit one that has run.
pub Migrations is db.Schema {
  steps = [
    // Another app has another id, so neither starts on the other's database.
    db.app_id("1fd212cd36d1d79c"),
    db.step("create_region", "create table region (name text primary key)"),
    db.step(
      "create_account",
      """
        create table account (
          id bigserial primary key,
          name text not null unique,
          role text not null,
          token_hash bytea unique);
        insert into account (name, role) values ('admin', 'admin')
        """,
    ),
    db.step(
      "create_stage",
      """
        create table stage (
          region text not null references region,
          stage integer not null,
          threshold_mhz integer not null,
          min_bp integer not null,
          max_bp integer not null,
          primary key (region, stage),
          check (0 <= min_bp and min_bp <= max_bp and max_bp <= 10000))
        """,
    ),
    // A trip's stage is checked at the commit, so that a region's stages can be replaced.
    db.step(
      "create_event",
      """
        create table event (
          id bigserial primary key,
          region text not null references region,
          started_at timestamptz not null,
          served_kw bigint not null check (served_kw > 0),
          trace_at_ms integer[] not null,
          trace_mhz integer[] not null,
          unique (region, started_at),
          unique (id, region),
          check (cardinality(trace_at_ms) = cardinality(trace_mhz)));
        create table trip (
          event_id bigint not null,
          region text not null,
          stage integer not null,
          at_ms integer not null,
          shed_kw bigint not null check (shed_kw >= 0),
          primary key (event_id, stage),
          foreign key (event_id, region) references event (id, region) on delete cascade,
          foreign key (region, stage) references stage deferrable initially deferred);
        create index trip_by_stage on trip (region, stage)
        """,
    ),
    // A grade refers to the very settings that it was graded against. So a transaction that changes
    // them can't commit while it leaves a stale grade.
    db.step(
      "create_grade",
      """
        alter table stage add unique (region, stage, threshold_mhz, min_bp, max_bp);
        create table grade (
          event_id bigint not null,
          region text not null,
          stage integer not null,
          threshold_mhz integer not null,
          min_bp integer not null,
          max_bp integer not null,
          reached_at_ms integer,
          tripped_at_ms integer,
          shed_kw bigint not null,
          share_bp integer not null,
          verdict text not null,
          flagged boolean not null,
          primary key (event_id, stage),
          foreign key (event_id, region) references event (id, region) on delete cascade,
          constraint grade_is_current foreign key (region, stage, threshold_mhz, min_bp, max_bp)
            references stage (region, stage, threshold_mhz, min_bp, max_bp)
            deferrable initially deferred);
        create index grade_by_stage on grade (region, stage)
        """,
    ),
    db.step("index_event_by_start", "create index event_by_start on event (started_at, id)"),
  ]
}
