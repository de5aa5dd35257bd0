// The example's products, for the other tests to share.
import json
import ./products { Catalog, Product }

pub const catalog_json: [u8] = embed "../example/products.json"

pub fn product(name: Str) -> Product {
  catalog = json.decode_strict<Catalog>(catalog_json) catch e { panic("a bad example: {e}") }
  catalog.find(name) else panic("the example has no such product")
}
