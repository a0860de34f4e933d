// Setting up a region that has one scheme.
import tasks
import ../main { with_server }
import ./helpers { add_account, admin, configure, expect_refused, stage_json, stages_up_to }

with main

test "an admin sets a region's stages, and can replace them" {
  with_server(() => {
    (one, two) = (stage_json(1, 49_000), stage_json(2, 48_800, 0, 10_000))
    expect configure("north", [two, one]).status() == 200
    expect configure("south", [one]).status() == 200
    expect admin().get("/regions/north").json_at("stages") == "[{one},{two}]"

    expect configure("north", [two]).status() == 200
    expect admin().get("/regions/north").json_at("stages") == "[{two}]"
    expect admin().get("/regions/south").json_at("stages") == "[{one}]"
    expect admin().get("/regions").json_at("items") == `[{"name":"north"},{"name":"south"}]`
    expect admin().get("/regions/west").status() == 404
  })
}

test "bad settings are refused, and so is anyone but an admin" {
  with_server(() => {
    good = stage_json(1, 49_000, 500, 500)
    expect configure("north", []).status() == 400
    expect configure("north", [good, good]).status() == 400
    expect configure("north", [stage_json(0, 49_000)]).status() == 400
    expect configure("north", [stage_json(1, 49_000, 501, 500)]).status() == 400
    expect configure("north", [stage_json(1, 49_000, 500, 10_001)]).status() == 400
    expect configure("North", [good]).status() == 400
    expect configure("north", [good], client: add_account("eli", "engineer")).status() == 403
    expect admin().get("/regions").int_at("items.size") == 0
  })
}

test "a region's name has up to 64 letters" {
  with_server(() => {
    expect configure("a".repeat(64), stages_up_to(3)).status() == 200
    expect_refused(400, () => configure("a".repeat(65), stages_up_to(3)))
  })
}

test "when two admins set up a region at once, it has the stages of just one" {
  with_server(() => {
    replies = tasks.map_index(2, i => configure("north", [stage_json(i + 1, 49_000)]))
    expect replies.all(reply => reply.status() == 200)
    expect admin().get("/regions/north").int_at("stages.size") == 1
  })
}
