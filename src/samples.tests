// The example's products, for the other tests to share.
import json
import ./batches { Batch }
import ./products { Catalog, Product }
import ./statistics { Reading }

pub const catalog_json: [u8] = embed "../example/products.json"

pub fn product(name: Str) -> Product {
  catalog = json.decode_strict<Catalog>(catalog_json) catch e { panic("a bad example: {e}") }
  catalog.find(name) else panic("the example has no such product")
}

// A batch with these results for its assay, and none for its water.
pub fn tablets(assay: [Reading]) -> Batch {
  var batch = Batch(product("tablets"))
  for index, value in assay { _ = batch.record("assay", index, :measured(value)) }
  batch
}
