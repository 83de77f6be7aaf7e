import server/scenarios { anonymous }
import ./regatta { Regatta, operator, with_server }

test "only an operator creates and lists series" with scenarios {
  with_server(() => {
    spring = Regatta("Spring")
    expect spring.jury.get(spring.path).text_at("name") == "Spring"
    expect operator().get("/series").text_at("items.0.name") == "Spring"

    expect operator().post("/series", `{"name":""}`).status() == 400
    expect anonymous().post("/series", `{"name":"Fall"}`).status() == 401
    expect spring.organizer.post("/series", `{"name":"Fall"}`).status() == 403
    expect spring.organizer.get("/series").status() == 403
  })
}
