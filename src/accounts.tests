import server/scenarios
import ./scenes { sign_up, valley, with_server }

test "an admin appoints and dismisses staff, but can't appoint a grower" with scenarios {
  with_server(() => {
    (auction, citra) = (valley(60).0, sign_up("citra"))
    (admin, corridor) = (auction.fund, "{auction.path}/corridor")
    expect admin.put("/staff/ani", "").text_at("error") == "grower_is_staff"
    expect admin.delete("/staff/fund").status() == 409

    expect admin.put("/staff/citra", "").status() == 204
    expect citra.get(corridor).status() == 200 and citra.delete("/staff/citra").status() == 403
    expect admin.delete("/staff/citra").status() == 204
    expect citra.get(corridor).status() == 403
  })
}
