// What a report says, worked out from grades. Only this module can set a total.
import json { Json }
import sql { Row }
import ./grading { Grade, ServedKilowatts, StageNumber }

pub data Heading is Row { id: Int, region: Text, started_at: Moment, served_kw: ServedKilowatts }

pub type GradedEvent {
  pub readonly id: Int,
  pub readonly region: Text,
  pub readonly started_at: Moment,
  pub readonly served_kw: ServedKilowatts,
  pub readonly total_shed_kw: Int,
  pub readonly stages: List<Grade>,
}
  claim @total_shed_kw == @stages.sum(grade => grade.shed_kw)

pub GradedEvent is Json

pub fn GradedEvent.new(heading: Heading, take stages: List<Grade>) -> GradedEvent {
  claim result.stages == old stages

  Heading { id, region, started_at, served_kw } = heading
  total_shed_kw = stages.sum(grade => Int(grade.shed_kw))
  GradedEvent { id, region, started_at, served_kw, total_shed_kw, stages }
}

// Counts grades, and adds up their loads. A flagged grade is also counted under its verdict.
pub data Tally {
  passed: Int = 0,
  failed: Int = 0,
  not_required: Int = 0,
  flagged: Int = 0,
  shed_kw: Int = 0,
}

fn Tally.of(grades: [Grade]) -> Tally {
  Tally {
    passed: grades.count(grade => grade.verdict == :passed),
    failed: grades.count(grade => grade.verdict == :failed),
    not_required: grades.count(grade => grade.verdict == :not_required),
    flagged: grades.count(grade => grade.flagged),
    shed_kw: grades.sum(grade => Int(grade.shed_kw)),
  }
}

// How one stage of one region did, over all of a report's events.
pub data StageSummary { region: Text, stage: StageNumber, total: Tally }

pub type Report {
  pub readonly total: Tally,
  pub readonly by_stage: List<StageSummary>,
  pub readonly events: List<GradedEvent>,
}
  // The total is the sum of the loads of the stages that are listed, and the summaries agree.
  claim @total.shed_kw == @events.sum(event => event.stages.sum(grade => grade.shed_kw))
  claim @total.shed_kw == @by_stage.sum(summary => summary.total.shed_kw)

  // No failure or flag is left out of the count.
  claim @total.failed == @events.sum(event => event.stages.count(grade => grade.verdict == :failed))
  claim @total.flagged == @events.sum(event => event.stages.count(grade => grade.flagged))

pub Report is Json

pub fn Report.new(take events: List<GradedEvent>) -> Report {
  claim result.events == old events

  total = Tally.of(events.flat_map(event => event.stages))
  Report { total, by_stage: summarize(events), events }
}

// Returns a summary for each stage that the events have, in order of region and stage.
fn summarize(events: [GradedEvent]) -> List<StageSummary> {
  claim result.sum(summary => summary.total.shed_kw) == shed_in(events)

  var groups = Map<(Text, StageNumber), List<Grade>>()
  for at, event in events {
    invariant groups.values().sum(group => shed_by(group)) == shed_in(events[..at])

    for stage_at, grade in event.stages {
      invariant groups.values().sum(group => shed_by(group))
        == shed_in(events[..at]) + shed_by(event.stages[..stage_at])

      groups.get_or_insert((event.region, grade.stage), []).push(grade)
    }
  }

  var summaries =
    groups.map(((region, stage), group) => StageSummary { region, stage, total: Tally.of(group) })
  summaries.sort_by(summary => (summary.region[..], summary.stage))
  summaries
}

spec fn shed_by(grades: [Grade]) -> Int { grades.sum(grade => grade.shed_kw) }
spec fn shed_in(events: [GradedEvent]) -> Int { events.sum(event => event.total_shed_kw) }
