// What a report says, worked out from grades. Only this module can set a total.
import json { Json }
import sql { Row }
import ./grading { Grade, ServedKilowatts }

pub data Heading is Row { id: Int, region: Text, started_at: Moment, served_kw: ServedKilowatts }

pub type GradedEvent {
  pub readonly id: Int,
  pub readonly region: Text,
  pub readonly started_at: Moment,
  pub readonly served_kw: ServedKilowatts,
  pub readonly total_shed_kw: Int,
  pub readonly stages: List<Grade>,
}
  claim @total_shed_kw == @stages.sum(grade => grade.shed_kw)

pub GradedEvent is Json

pub fn GradedEvent.new(heading: Heading, take stages: List<Grade>) -> GradedEvent {
  claim result.stages == old stages

  Heading { id, region, started_at, served_kw } = heading
  total_shed_kw = stages.sum(grade => Int(grade.shed_kw))
  GradedEvent { id, region, started_at, served_kw, total_shed_kw, stages }
}
