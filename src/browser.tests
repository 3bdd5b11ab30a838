import server/scenarios { BrowserClient, anonymous }
import ./scenes { add_list, add_site, greenwich, plan_query, sign_up, with_server }

with scenarios

fn new_browser() -> BrowserClient {
  anonymous().with_header("accept", "text/html,*/*").with_cookies()
}

test "a member signs in, chooses a plan, and signs out" {
  with_server(() => {
    ann = sign_up("ann")
    (site, list) = (add_site(ann), add_list(ann))
    plan_path = "/plan?{plan_query(site, list)}"

    var tab = new_browser()
    stranger = tab.get(plan_path)
    expect stranger.status() == 401 and stranger.body.contains(`action="/login"`)
    expect not stranger.body.contains("don't match")
    expect tab.post("/login", "name=ann&password=guess").body.contains("don't match")

    home = tab.post("/login", "name=ann&password=ann+password")
    expect tab.path == "/"
    expect home.body.contains("value=\"{site}\">Greenwich<")
    expect home.body.contains("value=\"{list}\">Showpieces<")
    expect tab.get(plan_path).body.contains("<td>M42</td>")

    expect tab.post_cross_site("/logout", "").status() == 403
    expect tab.post("/logout", "").body.contains(`action="/login"`)
    expect tab.get(plan_path).status() == 401
  })
}

test "a browser is told in a page what's missing or wrong, and a program in JSON" {
  with_server(() => {
    ann = sign_up("ann")
    var tab = new_browser()
    expect tab.post("/login", "name=ann&password=ann+password").body
      .contains("needs a site and a list")

    path = "/plan?{plan_query(add_site(ann), add_list(ann), "1066-10-14")}"
    refused = tab.get(path)
    expect refused.status() == 400 and refused.body.starts_with("<!doctype html>")
    expect refused.body.contains("1900 to 2200")
    expect ann.get(path).text_at("field") == "night"
  })
}

test "in the home page's menu, a site's name can't be markup" {
  with_server(() => {
    ann = sign_up("ann")
    _ = (add_site(ann, greenwich.replace("Greenwich", "<b>Roof</b> & yard")), add_list(ann))
    expect ann.get("/").body.contains(">&lt;b&gt;Roof&lt;/b&gt; &amp; yard</option>")
  })
}
