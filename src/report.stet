// What a report says, worked out from grades. Only this module can set a total.
import json { Json }
import sql { Row }
import time { Date }
import ./grading { Grade, ServedKilowatts, StageNumber }

pub data Heading is Row { id: Int, region: Text, started_at: Moment, served_kw: ServedKilowatts }

pub type GradedEvent {
  pub readonly id: Int,
  pub readonly region: Text,
  pub readonly started_at: Moment,
  pub readonly served_kw: ServedKilowatts,
  pub readonly scheme_from: Date?,
  pub readonly total_shed_kw: Int,
  pub readonly stages: List<Grade>,
}
  claim @total_shed_kw == @stages.sum(grade => grade.shed_kw)

pub GradedEvent is Json { writes_null = true }

pub fn GradedEvent.new(
  heading: Heading,
  scheme_from: Date?,
  take stages: List<Grade>,
) -> GradedEvent {
  claim result.id == heading.id and result.region == heading.region
  claim result.started_at == heading.started_at and result.served_kw == heading.served_kw
  claim result.scheme_from == scheme_from and result.stages == old stages

  Heading { id, region, started_at, served_kw } = heading
  total_shed_kw = stages.sum(grade => Int(grade.shed_kw))
  GradedEvent { id, region, started_at, served_kw, scheme_from, total_shed_kw, stages }
}

// Counts grades, and adds up their loads. A flagged grade is also counted under its verdict.
pub data Tally {
  passed: Int = 0,
  failed: Int = 0,
  not_required: Int = 0,
  flagged: Int = 0,
  shed_kw: Int = 0,
}

pub Tally is Json
pub Tally is Row

fn Tally.of(grades: [Grade]) -> Tally {
  claim is_tally_of(result, grades)

  Tally {
    passed: grades.count(grade => grade.verdict == :passed),
    failed: grades.count(grade => grade.verdict == :failed),
    not_required: grades.count(grade => grade.verdict == :not_required),
    flagged: grades.count(grade => grade.flagged),
    shed_kw: grades.sum(grade => Int(grade.shed_kw)),
  }
}

// How one stage of one region did, over all of a report's events.
pub data StageSummary { region: Text, stage: StageNumber, total: Tally }

pub type Report {
  pub readonly total: Tally,
  pub readonly by_stage: List<StageSummary>,
  pub readonly events: List<GradedEvent>,
}
  // The total is the sum of the loads of the stages that are listed, and the summaries agree.
  claim @total.shed_kw == @events.sum(event => event.stages.sum(grade => grade.shed_kw))
  claim @total.shed_kw == @by_stage.sum(summary => summary.total.shed_kw)

  // No verdict or flag is left out of the count, or counted twice.
  claim @total.passed == @events.sum(event => event.stages.count(grade => grade.verdict == :passed))
  claim @total.failed == @events.sum(event => event.stages.count(grade => grade.verdict == :failed))
  claim @total.not_required
    == @events.sum(event => event.stages.count(grade => grade.verdict == :not_required))
  claim @total.flagged == @events.sum(event => event.stages.count(grade => grade.flagged))

  // No load or verdict moves from one stage or region to another.
  // allow(slow-guard): a report is only written, and never read.
  claim are_summaries_of(@by_stage, @events)

pub Report is Json

pub fn Report.new(take events: List<GradedEvent>) -> Report {
  claim result.events == old events

  total = Tally.of(events.flat_map(event => event.stages))
  prove total.shed_kw == events.sum(event => event.stages.sum(grade => grade.shed_kw))
  prove total.shed_kw == shed_in(events)
  Report { total, by_stage: summarize(events), events }
}

// Returns a summary for each stage that the events have, in order of region and stage.
fn summarize(events: [GradedEvent]) -> List<StageSummary> {
  claim result.sum(summary => summary.total.shed_kw) == shed_in(events)
  claim are_summaries_of(result, events)

  groups = group_by_stage(events)
  var summaries =
    groups.map(((region, stage), group) => StageSummary { region, stage, total: Tally.of(group) })
  prove summaries.sum(summary => summary.total.shed_kw) == shed_in(events)
  prove every summary in summaries { is_summary_of(summary, events) }
  summaries.sort_by(summary => (summary.region[..], summary.stage))
  prove every summary in summaries { is_summary_of(summary, events) }
  prove every (region, stage), _ in groups { has_summary(summaries, region, stage) }
  prove is_in_order(summaries)
  summaries
}

fn group_by_stage(events: [GradedEvent]) -> Map<(Text, StageNumber), List<Grade>> {
  claim result.values().sum(group => shed_by(group)) == shed_in(events)
  claim every (region, stage), group in result {
    group.size > 0 and group == grades_of(events, region, stage)
  }

  claim every event in events {
    every grade in event.stages { result.has((event.region, grade.stage)) }
  }

  var groups = Map<(Text, StageNumber), List<Grade>>()
  for at, event in events {
    invariant groups.values().sum(group => shed_by(group)) == shed_in(events[..at])
    invariant every _, group in groups { group.size > 0 }
    invariant every region: Text, stage: StageNumber {
      (groups.get((region, stage)) else []) == grades_of(events[..at], region, stage)
    }

    invariant every done in events[..at] {
      every its in done.stages { groups.has((done.region, its.stage)) }
    }

    for stage_at, grade in event.stages {
      invariant groups.values().sum(group => shed_by(group))
        == shed_in(events[..at]) + shed_by(event.stages[..stage_at])
      invariant every _, group in groups { group.size > 0 }
      invariant every region: Text, stage: StageNumber {
        (groups.get((region, stage)) else [])
          == grades_of(events[..at], region, stage)
            + event.stages[..stage_at].filter(its => event.region == region and its.stage == stage)
      }

      invariant every done in events[..at] {
        every its in done.stages { groups.has((done.region, its.stage)) }
      }

      invariant every its in event.stages[..stage_at] { groups.has((event.region, its.stage)) }

      groups.get_or_insert((event.region, grade.stage), []).push(grade)
    }
  }

  groups
}

// ## For proofs

// Each stage of each region that `events` have gets one summary, in order, and nothing else does.
spec fn are_summaries_of(summaries: [StageSummary], events: [GradedEvent]) -> Bool {
  opaque

  summaries.all(summary => is_summary_of(summary, events))
    and events.all(
      event => event.stages.all(grade => has_summary(summaries, event.region, grade.stage))
    )
    and is_in_order(summaries)
}

spec fn is_tally_of(tally: Tally, grades: [Grade]) -> Bool {
  tally.passed == grades.count(grade => grade.verdict == :passed)
    and tally.failed == grades.count(grade => grade.verdict == :failed)
    and tally.not_required == grades.count(grade => grade.verdict == :not_required)
    and tally.flagged == grades.count(grade => grade.flagged)
    and tally.shed_kw == shed_by(grades)
}

// The grades that one stage of one region has in `events`.
spec fn grades_of(events: [GradedEvent], region: Str, stage: Int) -> [Grade] {
  events.flat_map(
    event => event.stages.filter(grade => event.region == region and grade.stage == stage)
  )
}

spec fn is_summary_of(summary: StageSummary, events: [GradedEvent]) -> Bool {
  grades = grades_of(events, summary.region, summary.stage)
  grades.size > 0 and is_tally_of(summary.total, grades)
}

spec fn has_summary(summaries: [StageSummary], region: Str, stage: Int) -> Bool {
  any summary in summaries { summary.region == region and summary.stage == stage }
}

spec fn is_in_order(summaries: [StageSummary]) -> Bool {
  every at in 0..summaries.size {
    every later in at + 1..summaries.size {
      (summaries[at].region[..], summaries[at].stage)
        < (summaries[later].region[..], summaries[later].stage)
    }
  }
}

spec fn shed_by(grades: [Grade]) -> Int { grades.sum(grade => grade.shed_kw) }
spec fn shed_in(events: [GradedEvent]) -> Int { events.sum(event => event.total_shed_kw) }
