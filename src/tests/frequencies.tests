// Samples and thresholds have to be from 40 to 100 Hz.
import json
import ../main
import ./helpers {
  SentEvent, admin, configure, dip, dropout, expect_refused, graded, list_json, out_of_range,
  stage_json, trace_of, upload, with_unlike_regions,
}

with main

test "a recorder's dropout is refused, so it can't hide an early trip" {
  with_unlike_regions(() => {
    expect_refused(400, field: "trace[1].frequency_mhz", message: out_of_range, () => {
      upload(dropout())
    })

    expect admin().get("/report").int_at("events.size") == 0

    reply = upload(dip("2027-01-05T10:00:00Z", low_mhz: 49_900))
    expect reply.status() == 201
      and graded(reply.int_at("id")) == "first: 1 passed!, 2 not_required"
  })
}

test "a trace in hertz is refused, and the lowest sample that's accepted is 40 Hz" {
  with_unlike_regions(() => {
    in_hertz = SentEvent { trace: trace_of([(0, 50), (200, 49)]) }
    expect_refused(400, field: "trace[0].frequency_mhz", message: out_of_range, () => {
      upload(in_hertz)
    })

    too_low = dip("2027-01-05T10:02:00Z", low_mhz: 39_999)
    expect_refused(400, field: "trace[1].frequency_mhz", message: out_of_range, () => {
      upload(too_low)
    })

    reply = upload(dip(too_low.started_at, low_mhz: 40_000))
    expect reply.status() == 201 and graded(reply.int_at("id")) == "first: 1 passed, 2 failed"
    for at in 0..2 { expect reply.int_at("stages.{at}.reached_at_ms") == 100 }
  })
}

test "a threshold in hertz is refused, and the lowest that's accepted is 40 Hz" {
  with_unlike_regions(() => {
    expect upload(SentEvent {}).status() == 201
    too_low = [stage_json(1, 49_000), stage_json(2, 39_999)]
    expect_refused(400, field: "stages[1].threshold_mhz", message: out_of_range, () => {
      configure("north", too_low)
    })

    expect_refused(400, field: "stages[0].threshold_mhz", message: out_of_range, () => {
      configure("east", [stage_json(1, 49)])
    })

    expect admin().get("/regions/east").status() == 404
    expect configure("east", [stage_json(1, 40_000)]).status() == 200
  })
}

// The ends of the range have cases of their own, so that they're drawn often.
type SentFrequency = lowest | highest | between(Possible) | just_under | just_over | other(Int)
type Possible = Int where 40_000 <= it <= 100_000
type SentFrequencies = List<SentFrequency> where 1 <= it.size <= 4

fn SentFrequency.mhz(self) -> Int {
  match self {
    :lowest => 40_000
    :highest => 100_000
    :between(mhz) => mhz
    :just_under => 39_999
    :just_over => 100_001
    :other(mhz) => mhz
  }
}

test "samples and thresholds are saved just if all are 40 to 100 Hz, or else the first is named" (
  sent: SentFrequencies,
) {
  set_time_limit(2m)
  values = sent.map(its => its.mhz())

  // Times and stages count down, so that a place in the request isn't a place once it's sorted.
  trace = trace_of(List.filled_by(values.size, at => (values.size - at, values[at])))
  stages = List.filled_by(values.size, at => stage_json(values.size - at, values[at]))
  event = SentEvent { trace, trips: [] }
  with_unlike_regions(() => {
    if values.find_where(mhz => mhz < 40_000 or mhz > 100_000) is some(at) {
      expect_refused(400, field: "trace[{at}].frequency_mhz", message: out_of_range, () => {
        upload(event)
      })

      for region in ["north", "east"] {
        expect_refused(400, field: "stages[{at}].threshold_mhz", message: out_of_range, () => {
          configure(region, stages)
        })
      }
    } else {
      expect upload(event).status() == 201 and configure("north", stages).status() == 200
      expect admin().get("/events/1/recording").body == json.encode(event)
      expect admin().get("/regions/north").json_at("stages") == list_json(stages.reversed())
    }
  })
}
