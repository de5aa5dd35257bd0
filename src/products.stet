// The team's specifications, which the server reads from a file as it starts.
must only panic explicitly

import json { Json }
import ./names { Name }
import ./stages { Test }

// Saving a result rewrites its batch, so a batch has to stay a modest size.
const max_samples = 2_000

pub data Product { name: Name, tests: List<Test> }
  where not tests.is_empty(), "a product needs a test",
    are_distinct(tests.map(test => test.name)), "two tests have the same name",
    tests.sum(test => i128(test.most_samples())) <= max_samples,
    "a product can have at most 2,000 samples"

pub data Catalog is Json { products: List<Product> }
  where are_distinct(products.map(product => product.name)), "two products have the same name"

fn are_distinct(names: [Name]) -> Bool { Set.of(names).size == names.size }

pub fn Catalog.find(self, name: Str) -> read Product? {
  @products.first_where(product => product.name == name)
}
