// Publishers, shops and titles.
import keys
import server/scenarios { anonymous }
import ../main { server_keys, with_server }
import ./helpers/requests { add_publisher, add_shop, add_title, admin, isbn_of, named, post_title }

with scenarios
with Keys, keys.KeyChecks = server_keys()

test "staff add a publisher once" {
  with_server(() => {
    expect anonymous().post("/publishers", named("Alder")).status() == 401
    expect admin().post("/publishers", named("Alder")).text_at("name") == "Alder"
    expect admin().post("/publishers", named("Alder")).text_at("code") == "name_taken"
    expect admin().post("/publishers", named(" ")).status() == 400
  })
}

test "a shop's name has at most 200 characters, and is its own" {
  with_server(() => {
    expect admin().post("/shops", named("é".repeat(201))).status() == 400
    expect admin().post("/shops", named("é".repeat(200))).status() == 201

    second = admin().post("/shops", named("é".repeat(200)))
    expect second.status() == 409 and second.text_at("code") == "name_taken"
  })
}

test "staff see every shop, and a shop only itself" {
  with_server(() => {
    (corner, _) = (add_shop("Corner"), add_shop("Station"))
    expect admin().get("/shops").int_at("items.size") == 2
    expect corner.client.get("/shops").json_at("items") == `[{"id":1,"name":"Corner"}]`
    expect add_publisher("Alder").client.get("/shops").status() == 403
    expect admin().get("/publishers").text_at("items.0.name") == "Alder"
  })
}

test "a title needs a valid ISBN of its own, and a category in one spelling" {
  with_server(() => {
    alder = add_publisher("Alder")
    expect post_title(alder, "9780306406157", "One", "crime").status() == 201
    expect post_title(alder, "9780306406157", "Two", "crime").text_at("code") == "isbn_taken"
    expect post_title(alder, "9780306406158", "Two", "crime").text_at("field") == "isbn"
    expect post_title(alder, isbn_of(2), "Two", "Crime").text_at("field") == "category"
  })
}

test "a publisher sees and changes only its own titles, and not their category" {
  with_server(() => {
    (alder, birch) = (add_publisher("Alder"), add_publisher("Birch"))
    path = "/titles/{add_title(alder)}"
    expect alder.client.patch(path, `{"lead_weeks":8}`).status() == 200
    expect alder.client.patch(path, `{"category":"poetry"}`).status() == 403
    expect admin().patch(path, `{"category":"poetry"}`).text_at("category") == "poetry"
    expect alder.client.get(path).int_at("lead_weeks") == 8

    expect birch.client.get("/titles").int_at("items.size") == 0
    expect birch.client.get(path).status() == 404
    expect birch.client.patch(path, `{"lead_weeks":1}`).status() == 404
    expect add_shop("Corner").client.get(path).status() == 403
  })
}
