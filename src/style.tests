test "a style suits a boutique that carries its category at its price" {
  coat = Style { name: "Coat", category: "coats", price: 500 }
  shop = Profile { name: "Shop", latitude: 0.0, longitude: 0.0, categories: ["hats", "coats"] }
  expect coat.suits(shop) and coat.suits(Profile { ..shop, min_price: 500, max_price: 500 })
  expect not coat.suits(Profile { ..shop, categories: ["hats"] })
  expect not coat.suits(Profile { ..shop, min_price: 501 })
  expect not coat.suits(Profile { ..shop, max_price: 499 })
}
