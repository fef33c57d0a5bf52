// Adding and listing ingredients.
import server/scenarios { anonymous }
import ./helpers { add_ingredient, admin, hire, stock_shelves, with_server }

with scenarios

test "only a blender adds an ingredient, and a bin holds just one" {
  with_server(() => {
    bea = hire("bea", :blender)
    expect add_ingredient(anonymous(), "Keemun", "Anhui", "A-1").status() == 401
    expect add_ingredient(hire("flo", :floor), "Keemun", "Anhui", "A-1").status() == 403
    expect add_ingredient(admin(), "Keemun", "Anhui", "A-1").status() == 403
    expect add_ingredient(bea, "Keemun", " Anhui", "A-1").body
      == `{"id":1,"name":"Keemun","region":"anhui","bin":"A-1"}`
    expect add_ingredient(bea, "Sencha", "Uji", "A-1").text_at("code") == "bin_taken"
  })
}

test "an ingredient needs a name, a region and a bin code that isn't a word" {
  with_server(() => {
    bea = hire("bea", :blender)
    expect add_ingredient(bea, " ", "Anhui", "A-1").status() == 400
    expect add_ingredient(bea, "Kee\u{0}mun", "Anhui", "A-1").status() == 400
    expect add_ingredient(bea, "Keemun", "", "A-1").status() == 400
    expect add_ingredient(bea, "Keemun", "Anhui", "KEEMUN-1").status() == 400
  })
}

test "blenders share one list of ingredients, a page at a time" {
  with_server(() => {
    stock_shelves(hire("bea", :blender))
    ben = hire("ben", :blender)
    first = ben.get("/ingredients?limit=2")
    expect first.int_at("items.size") == 2
    expect ben.get("/ingredients?after={first.text_at("next")}").json_at("items")
      == `[{"id":3,"name":"Mangalam Tips","region":"assam","bin":"B-2"}]`
    expect hire("flo", :floor).get("/ingredients").status() == 403
  })
}
