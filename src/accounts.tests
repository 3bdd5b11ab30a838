// Sessions. The rest of accounts.stet is tested in joining.tests and leaving.tests.
import server/scenarios
import ./scenes { sign_up, with_server }

with scenarios

test "signing out ends that session, and not the member's others" {
  with_server(() => {
    (first, second) = (sign_up("ann"), scenes.log_in("ann"))
    expect first.post("/logout", "").status() == 204
    expect first.get("/sites").status() == 401 and second.get("/sites").status() == 200
  })
}
