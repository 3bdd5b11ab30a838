import server/scenarios { TestClient, anonymous }
import ./scenes { add_site, sign_up, with_server }

with scenarios

fn can_sign_in(name: Str) -> Bool {
  anonymous().post("/login", "name={name}&password={name}+password", :form).status() == 200
}

test "a member who has only just joined needs their password to leave" {
  with_server(() => {
    ann = sign_up("ann")
    site = add_site(ann)

    expect ann.call("DELETE", "/me", `{"password":"not the password"}`).status() == 403
    expect ann.delete("/me").status() == 403
    expect ann.get("/sites/{site}").status() == 200

    expect ann.call("DELETE", "/me", `{"password":"ann password"}`).status() == 204
    expect not can_sign_in("ann")
  })
}
