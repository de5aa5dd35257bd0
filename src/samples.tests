// The example's products, for the other tests to share.
import json
import ./batches { Batch }
import ./measurements { Value }
import ./products { Catalog, Product }
import ./statistics { Reading }

pub const catalog_json: [u8] = embed "../example/products.json"

pub fn product(name: Str) -> Product {
  catalog = json.decode_strict<Catalog>(catalog_json) catch e { panic("a bad example: {e}") }
  catalog.find(name) else panic("the example has no such product")
}

pub fn numbers(readings: [Reading]) -> List<Value> { readings.map(reading => :number(reading)) }

// A batch with these results for its assay, and none for its water.
pub fn tablets(assay: [Reading]) -> Batch {
  var batch = Batch(product("tablets"))
  for index, value in assay { _ = batch.record("assay", index, :measured(:number(value))) }
  batch
}
