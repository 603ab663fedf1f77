import server/scenarios
import ./scenes { admin, agent, with_server }

test "only an admin sets the required fields, and there has to be one" with scenarios {
  with_server(() => {
    ann = agent("ann")
    list = `{"fields":[{"field":"/unit","kind":"text","one_of":["kg"]}]}`
    expect ann.get("/required-fields").body == `{"fields":[]}`
    expect ann.put("/required-fields", list).status() == 403
    expect admin().put("/required-fields", `{"fields":[]}`).status() == 400
    expect admin().put("/required-fields", list.replace("text", "number")).status() == 400
    expect admin().put("/required-fields", `{"fields":[{"field":"/a"}]}`).status() == 200
    expect admin().put("/required-fields", list).status() == 200
    expect ann.get("/required-fields").body == list
  })
}
