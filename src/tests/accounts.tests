// Adding accounts. roles.tests has who may do that, and tokens.tests has how a token ends.
import ../main { with_server }
import ./helpers { expect_refused, send_account }

with main

test "an account needs a role, and a name of its own with 1 to 100 characters" {
  with_server(() => {
    longest = "é".repeat(100)
    reply = send_account(longest, "auditor")
    expect reply.status() == 201 and reply.int_at("id") == 2

    for name in ["{longest}é", ""] { expect_refused(400, () => send_account(name, "auditor")) }
    expect_refused(400, () => send_account("ann", "owner"))
    expect_refused(409, "name_taken", () => send_account("admin", "auditor"))
  })
}
