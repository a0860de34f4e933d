// The tables, and the migrations that make them. This comment describes them as they are once every
// step has run, so keep it true when you add one. Each table's key is in brackets, and the names of
// its rules are those of the steps or constraints below.
//
// account [id]: name, role, token_hash
//   Names and hashes are unique. The first admin's row is always there, and has no hash.
//
// region [name]
//   Every table below has a region, and a write locks this row first.
//
// stage [region, scheme_from, stage]: threshold_mhz, min_bp, max_bp
//   A scheme is the stages that share a region and a date. A first scheme's date is -infinity.
//
// event [id]: region, started_at, served_kw, trace_at_ms, trace_mhz
//   The events that aren't withdrawn. No two in a region have the same start.
//   - event_is_graded_by_scheme: it has a grade for just each stage of the scheme in force at its
//     start. Each of its trips has a grade, and each grade agrees with its trip.
//   - added_event_stands_apart: it's added a second or more from any other in its region.
//   - added_event_is_not_withdrawn: it isn't added while withdrawn_event has it.
//   - deleted_event_is_kept: it's only deleted if withdrawn_event has a copy.
//
// trip [event_id, stage]: region, at_ms, shed_kw
//   It's deleted with its event. No key ties it to a stage, since it has no scheme of its own.
//
// grade [event_id, stage]: region, scheme_from, threshold_mhz, min_bp, max_bp, reached_at_ms,
//     tripped_at_ms, shed_kw, share_bp, verdict, flagged
//   It's deleted with its event.
//   - grade_is_current: its stage still has the very settings that it was graded against.
//   - flag_fits_times and verdict_fits_share: those two follow from its other columns.
//
// withdrawn_event [id]: event's columns, and its trips as JSON
//   - withdrawing_has_its_entry and restoring_has_its_entry: it only comes or goes with an entry.
//   - kept_event_is_never_altered and kept_event_comes_back_whole.
//
// scheme_change [id]: region, at, by, scheme_from, reason, before, after, total_before,
//     total_after, failures_removed, failures_added
//   The records of changes to schemes. Here a first scheme's date is null.
//   - record_is_never_altered and record_is_never_removed.
//   - record_accounts_for_failures: a new one has counts, and they explain its totals.
//
// withdrawal [id]: region, event_id, action, at, by, event, reason
//   The entries for withdrawals and restorings.
//   - entry_is_never_altered and entry_is_never_removed.
import server/db
import server/db_rules

pub type Migrations {}

// At startup the server runs any of these that it hasn't run before. To change a table, add a step
// at the end, and never edit one that has run.
pub Migrations is db.Schema {
  steps = [
    // Another app has another id, so neither starts on the other's database.
    db.app_id("1fd212cd36d1d79c"),
    db.step("create_region", "create table region (name text primary key)"),
    db.step(
      "create_account",
      """
        create table account (
          id bigserial primary key,
          name text not null unique,
          role text not null,
          token_hash bytea unique);
        insert into account (name, role) values ('admin', 'admin')
        """,
    ),
    // key_stage_by_scheme replaces the primary key.
    db.step(
      "create_stage",
      """
        create table stage (
          region text not null references region,
          stage integer not null,
          threshold_mhz integer not null,
          min_bp integer not null,
          max_bp integer not null,
          primary key (region, stage),
          check (0 <= min_bp and min_bp <= max_bp and max_bp <= 10000))
        """,
    ),
    // drop_trip_stage_key drops the key from a trip to its stage.
    db.step(
      "create_event",
      """
        create table event (
          id bigserial primary key,
          region text not null references region,
          started_at timestamptz not null,
          served_kw bigint not null check (served_kw > 0),
          trace_at_ms integer[] not null,
          trace_mhz integer[] not null,
          unique (region, started_at),
          unique (id, region),
          check (cardinality(trace_at_ms) = cardinality(trace_mhz)));
        create table trip (
          event_id bigint not null,
          region text not null,
          stage integer not null,
          at_ms integer not null,
          shed_kw bigint not null check (shed_kw >= 0),
          primary key (event_id, stage),
          foreign key (event_id, region) references event (id, region) on delete cascade,
          foreign key (region, stage) references stage deferrable initially deferred);
        create index trip_by_stage on trip (region, stage)
        """,
    ),
    // key_stage_by_scheme replaces grade_is_current, and the unique key that it refers to.
    db.step(
      "create_grade",
      """
        alter table stage add unique (region, stage, threshold_mhz, min_bp, max_bp);
        create table grade (
          event_id bigint not null,
          region text not null,
          stage integer not null,
          threshold_mhz integer not null,
          min_bp integer not null,
          max_bp integer not null,
          reached_at_ms integer,
          tripped_at_ms integer,
          shed_kw bigint not null,
          share_bp integer not null,
          verdict text not null,
          flagged boolean not null,
          primary key (event_id, stage),
          foreign key (event_id, region) references event (id, region) on delete cascade,
          constraint grade_is_current foreign key (region, stage, threshold_mhz, min_bp, max_bp)
            references stage (region, stage, threshold_mhz, min_bp, max_bp)
            deferrable initially deferred);
        create index grade_by_stage on grade (region, stage)
        """,
    ),
    db.step("index_event_by_start", "create index event_by_start on event (started_at, id)"),
    // Reports read only the stored grades, so these checks and event_is_graded_by_scheme hold each
    // one to what was recorded. They work it out apart from grading.stet.
    db.step(
      "check_grade",
      """
        alter table grade
          add constraint flag_fits_times check (
            flagged = (tripped_at_ms is not null and (reached_at_ms <= tripped_at_ms) is not true)
          ) not valid,
          add constraint verdict_fits_share check (
            verdict = case
              when tripped_at_ms is null and reached_at_ms is null then 'not_required'
              when tripped_at_ms is not null and share_bp between min_bp and max_bp then 'passed'
              else 'failed' end
          ) not valid
        """,
    ).ignorable(),
    db.step(
      "validate_grade",
      """
        alter table grade validate constraint flag_fits_times, validate constraint verdict_fits_share
        """,
    ).ignorable(),
    // Without these, Postgres may read all of a region's rows to check one event, and uploads then
    // get slower as the region grows.
    db.step(
      "index_trip_by_event",
      "create index concurrently if not exists trip_by_event on trip (event_id, region)",
    ),
    db.step(
      "index_grade_by_event",
      "create index concurrently if not exists grade_by_event on grade (event_id, region)",
    ),
    // This rule is dropped below, where event_is_graded_by_scheme takes its place.
    db_rules.always(
      "event_is_graded",
      "event",
      """
        (select count(*) from stage where stage.region = event.region) = (
          select count(*) filter (where
            graded.tripped_at_ms is not distinct from tripped.at_ms
            and graded.shed_kw = coalesce(tripped.shed_kw, 0)
            and graded.share_bp = case
              when graded.shed_kw * 10000 > graded.max_bp * event.served_kw
                then (graded.shed_kw * 10000 + event.served_kw - 1) / event.served_kw
              else graded.shed_kw * 10000 / event.served_kw end)
          from (
            select grade.stage, grade.max_bp, grade.tripped_at_ms, grade.shed_kw, grade.share_bp
            from grade where grade.event_id = event.id and grade.region = event.region
          ) graded full join (
            select trip.stage, trip.at_ms, trip.shed_kw
            from trip where trip.event_id = event.id and trip.region = event.region
          ) tripped on tripped.stage = graded.stage)
        """,
    ).ignorable(),
    // A scheme is the stages that share a region and a date. A first scheme's date is -infinity,
    // since a foreign key doesn't check a null. An older build would mix a region's schemes up, so
    // it can't start, and with no default, one that's still running can't save stages.
    db.step(
      "add_stage_scheme",
      """
        alter table stage add column scheme_from date not null default '-infinity';
        alter table stage alter column scheme_from drop default
        """,
    ).block_rollback(),
    db.step(
      "add_grade_scheme",
      "alter table grade add column scheme_from date not null default '-infinity'",
    ),
    // An event's grades are all from the scheme in force at its start, and as many of them match
    // its trips as that scheme has stages, so there's one for each. It also refuses a trip that has
    // no grade, since a foreign key couldn't say which scheme has a trip's stage.
    // - Every table is tied to the region, or commits to different regions would take turns.
    // - A full join can't be run as a nested loop, which is several times as slow here.
    // - It doesn't check reached_at_ms, since reading each trace tripled the time to re-grade.
    db_rules.always(
      "event_is_graded_by_scheme",
      "event",
      """
        (select (min(scheme_from), max(scheme_from), count(*), count(*)) from stage
          where stage.region = event.region and stage.scheme_from = (
            select max(begun.scheme_from) from stage begun
            where begun.region = event.region
              and begun.scheme_from <= (event.started_at at time zone 'UTC')::date)
        ) = (
          select (min(graded.scheme_from), max(graded.scheme_from), count(*), count(*) filter (where
            graded.tripped_at_ms is not distinct from tripped.at_ms
            and graded.shed_kw = coalesce(tripped.shed_kw, 0)
            and graded.share_bp = case
              when graded.shed_kw * 10000 > graded.max_bp * event.served_kw
                then (graded.shed_kw * 10000 + event.served_kw - 1) / event.served_kw
              else graded.shed_kw * 10000 / event.served_kw end))
          from (
            select grade.scheme_from, grade.stage, grade.max_bp, grade.tripped_at_ms, grade.shed_kw,
              grade.share_bp
            from grade where grade.event_id = event.id and grade.region = event.region
          ) graded full join (
            select trip.stage, trip.at_ms, trip.shed_kw
            from trip where trip.event_id = event.id and trip.region = event.region
          ) tripped on tripped.stage = graded.stage)
        """,
    ),
    db_rules.drop("event_is_graded"),
    db.step("drop_trip_stage_key", "alter table trip drop constraint trip_region_stage_fkey"),
    // A grade refers to the very settings that it was graded against. So a transaction that changes
    // them can't commit while it leaves a stale grade.
    db.step(
      "key_stage_by_scheme",
      """
        alter table grade drop constraint grade_is_current;
        alter table stage
          drop constraint stage_pkey,
          drop constraint stage_region_stage_threshold_mhz_min_bp_max_bp_key,
          add constraint stage_pkey primary key (region, scheme_from, stage),
          add unique (region, scheme_from, stage, threshold_mhz, min_bp, max_bp);
        alter table grade add constraint grade_is_current
          foreign key (region, scheme_from, stage, threshold_mhz, min_bp, max_bp)
          references stage (region, scheme_from, stage, threshold_mhz, min_bp, max_bp)
          deferrable initially deferred not valid
        """,
    ),
    db.step("validate_grade_scheme", "alter table grade validate constraint grade_is_current"),
    // Here a first scheme's date is null, as it is in a reply.
    db.step(
      "create_scheme_change",
      """
        create table scheme_change (
          id bigserial primary key,
          region text not null references region,
          at timestamptz not null,
          by text not null,
          scheme_from date,
          reason text,
          before jsonb,
          after jsonb,
          total_before jsonb not null,
          total_after jsonb not null,
          check (before is distinct from after));
        create index scheme_change_by_region on scheme_change (region, id)
        """,
    ).block_rollback(),
    db_rules.on_update("record_is_never_altered", "scheme_change", "false"),
    db_rules.on_delete("record_is_never_removed", "scheme_change", "false"),
    // An entry's event is the text that was shown, which jsonb would reorder. An older build would
    // withdraw events with no entry, so it can't start.
    db.step(
      "create_withdrawal",
      """
        create table withdrawal (
          id bigserial primary key,
          region text not null references region,
          event_id bigint not null,
          action text not null check (action in ('withdrawn', 'restored')),
          at timestamptz not null,
          by text not null,
          event text not null);
        create index withdrawal_by_region on withdrawal (region, id);
        create index withdrawal_by_event on withdrawal (event_id, id)
        """,
    ).block_rollback(),
    db_rules.on_update("entry_is_never_altered", "withdrawal", "false"),
    db_rules.on_delete("entry_is_never_removed", "withdrawal", "false"),
    // An event moves here while it's withdrawn, so no search, re-grading or unique key sees it. It
    // has no grades, since its scheme may change meanwhile.
    db.step(
      "create_withdrawn_event",
      """
        create table withdrawn_event (
          id bigint primary key,
          region text not null references region,
          started_at timestamptz not null,
          served_kw bigint not null,
          trace_at_ms integer[] not null,
          trace_mhz integer[] not null,
          trips jsonb not null)
        """,
    ),
    // An event can only leave or come back whole, and with its entry. So an older build that's
    // still running can't withdraw one. Its trips are gone by the commit, so they're only compared
    // on its return.
    db_rules.on_delete(
      "deleted_event_is_kept",
      "event",
      """
        exists (
          select 1 from withdrawn_event kept
          where kept.id = old.id and kept.region = old.region and kept.started_at = old.started_at
            and kept.served_kw = old.served_kw
            and kept.trace_at_ms = old.trace_at_ms and kept.trace_mhz = old.trace_mhz)
        """,
    ),
    db_rules.on_insert(
      "added_event_is_not_withdrawn",
      "event",
      "not exists (select 1 from withdrawn_event where id = new.id and region = new.region)",
    ),
    db_rules.on_update("kept_event_is_never_altered", "withdrawn_event", "false"),
    db_rules.on_delete(
      "kept_event_comes_back_whole",
      "withdrawn_event",
      """
        exists (
          select 1 from event
          where event.id = old.id and event.region = old.region
            and event.started_at = old.started_at and event.served_kw = old.served_kw
            and event.trace_at_ms = old.trace_at_ms and event.trace_mhz = old.trace_mhz)
        and old.trips = (
          select coalesce(
            jsonb_agg(
              jsonb_build_object('stage', trip.stage, 'at_ms', trip.at_ms, 'shed_kw', trip.shed_kw)
              order by trip.stage),
            '[]')
          from trip where trip.event_id = old.id and trip.region = old.region)
        """,
    ),
    db_rules.on_insert(
      "withdrawing_has_its_entry",
      "withdrawn_event",
      """
        'withdrawn' = (
          select action from withdrawal where event_id = new.id and region = new.region
          order by id desc limit 1)
        """,
    ),
    db_rules.on_delete(
      "restoring_has_its_entry",
      "withdrawn_event",
      """
        'restored' = (
          select action from withdrawal where event_id = old.id and region = old.region
          order by id desc limit 1)
        """,
    ),
    // Older events may be closer, so this only checks those that are uploaded or restored.
    db_rules.on_insert(
      "added_event_stands_apart",
      "event",
      """
        not exists (
          select 1 from event other
          where other.region = new.region and other.id <> new.id
            and other.started_at > new.started_at - interval '1 second'
            and other.started_at < new.started_at + interval '1 second')
        """,
    ),
    // Older records have no counts. An older build would write more of those, so it can't start,
    // and the rule stops one that's still running.
    db.step(
      "add_change_failure_counts",
      """
        alter table scheme_change
          add column failures_removed bigint, add column failures_added bigint
        """,
    ).block_rollback(),
    db_rules.on_insert(
      "record_accounts_for_failures",
      "scheme_change",
      """
        (new.total_before ->> 'failed')::bigint - new.failures_removed + new.failures_added
          = (new.total_after ->> 'failed')::bigint
        """,
    ),
    db.step("add_withdrawal_reason", "alter table withdrawal add column reason text"),
  ]
}
