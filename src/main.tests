// These tests run the real server on a simulated network, disk and clock.
import server/scenarios { anonymous, as_user }

with scenarios

test "a tender needs a title and a signed-in caller" {
  scenarios.run(main, () => {
    joined = anonymous().post("/join", "name=ann&password=ann+password", :form)
    ann = as_user("ann").with_login(joined)
    expect ann.post("/tenders", `{"title":"Ring road"}`).text_at("title") == "Ring road"
    expect ann.post("/tenders", `{"title":" "}`).status() == 400
    expect anonymous().post("/tenders", `{"title":"Ring road"}`).status() == 401
  })
}
