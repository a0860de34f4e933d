// Every list is paged by `limit` and `after`. The pages of events, records and entries are also
// tested with those subjects.
import json
import ../main { with_server }
import ./helpers { add_account, admin, configure, stages_up_to, with_failing_event }

with main

test "accounts are paged by id" {
  with_server(() => {
    _ = add_account("ann", "auditor")
    first = admin().get("/accounts?limit=1")
    expect first.json_at("items") == `[{"id":1,"name":"admin","role":"admin"}]`

    second = admin().get("/accounts?limit=1&after={first.text_at("next")}")
    expect second.json_at("items") == `[{"id":2,"name":"ann","role":"auditor"}]`
    expect json.parse(second.body).at("next").opt_text() is none
  })
}

test "regions are paged by name" {
  with_server(() => {
    longest = "a".repeat(64)
    for name in ["north", "{longest}"] { expect configure(name, stages_up_to(3)).status() == 200 }
    first = admin().get("/regions?limit=1")
    expect first.int_at("items.size") == 1 and first.text_at("items.0.name") == longest

    second = admin().get("/regions?limit=1&after={first.text_at("next")}")
    expect second.json_at("items") == `[{"name":"north"}]`
  })
}

test "every list refuses a limit that isn't 1 to 100, and an after that it didn't give" {
  with_failing_event(() => {
    for path in [
      "/accounts", "/regions", "/events", "/regions/north/changes", "/regions/north/withdrawals",
    ] {
      for query in ["limit=0", "limit=101", "after=x"] {
        expect admin().get("{path}?{query}").status() == 400
      }
    }
  })
}
