// A batch: a sheet for each of its product's tests, and the verdict that they add up to.
must only panic explicitly

part batch_proofs, batch_order_proofs

import server/store
import ./names { Name }
import ./products { Product }
import ./sheets { Receipt, Reply, Sheet }
import ./stages { Result }

// The sheets have their own copy of the tests, so new specifications apply only to new batches.
pub type Batch {
  pub readonly product: Name,
  pub readonly sheets: List<Sheet>,
  pub readonly revision: Int = 0,  // counts the replies, so that an open call can notice one
}

pub Batch is store.Row

pub type Verdict = pass | reject | hold

// One sample of one test. Both are counted from 0.
pub data Sample { sheet: Size, index: Size }

pub fn Batch.new(product: Product) -> Batch {
  claim result.is_new(product)

  Batch { product: product.name, sheets: product.tests.map(test => Sheet(test)) }
}

// None of the product's tests is left out, and none starts with a result.
pub spec fn Batch.is_new(self, product: Product) -> Bool {
  @product == product.name
    and @sheets.size == product.tests.size
    and every position, sheet in @sheets {
      sheet.test == product.tests[position] and sheet.is_blank()
    }
}

pub fn Batch.sheet_of(self, sample: Sample) -> read Sheet {
  @sheets.get(sample.sheet) else panic("the sample came from this batch")
}

pub fn Batch.is_tested(self) -> Bool { @sheets.any(sheet => sheet.is_tested()) }

pub fn Batch.verdict(self) -> Verdict {
  if @sheets.any(sheet => sheet.decision() is :fail) { return :reject }
  if @sheets.all(sheet => sheet.decision() is :pass and sheet.disputes.is_empty()) { return :pass }
  :hold
}

// The samples to ask the laboratory for.
pub fn Batch.wanted(self) -> List<Sample> {
  claim every sample: Sample {
    result.has(sample) == (@verdict() is not :reject and @lacks(sample))
  }

  if @verdict() is :reject { return [] }

  var samples = List<Sample>()
  for position, sheet in @sheets {
    for index in sheet.missing() { samples.push(Sample { sheet: position, index }) }
  }

  samples
}

pub spec fn Batch.lacks(self, sample: Sample) -> Bool {
  @sheets.get(sample.sheet) is some(sheet)
    and sample.index < sheet.required().size
    and sheet.results[sample.index] is none
}

pub spec fn Batch.place(self, sample: Sample) -> Result? {
  @sheets.get(sample.sheet)?.results.get(sample.index)
}

pub spec fn Batch.failures(self, sample: Sample) -> Int {
  @sheets.get(sample.sheet)?.failures.get(sample.index)?.count else 0
}

// A rejected batch still takes replies, since they may have been on their way.
pub fn Batch.record(edit self, test: Str, index: Size, reply: Reply) -> Receipt {
  // The second claim covers this one. It stays because it's the store's own rule, which has to hold
  // however `has_filed` is changed.
  claim @keeps(old self)

  claim @has_filed(old self, test, index, reply, result)

  position = @sheets.find_where(sheet => sheet.test.name == test) else return :not_requested
  receipt = @sheets[position].record(index, reply)
  if receipt is not :not_requested { @revision += 1 }
  receipt
}

// The reply went to the sheet of the test that it names, and to no other. If it was taken, open
// calls can tell by the revision.
pub spec fn Batch.has_filed(
  self,
  earlier: Batch,
  test: Str,
  index: Size,
  reply: Reply,
  receipt: Receipt,
) -> Bool {
  named = earlier.sheets.find_where(sheet => sheet.test.name == test)
  @product == earlier.product
    and @sheets.size == earlier.sheets.size
    and (@revision == earlier.revision) == (receipt is :not_requested)
    and @revision >= earlier.revision
    and (named is not none or receipt is :not_requested)
    and every position, sheet in @sheets {
      if named == position {
        sheet.has_filed(earlier.sheets[position], index, reply, receipt)
      } else {
        identical(sheet, earlier.sheets[position])
      }
    }
}

pub fn Batch.keeps(self, earlier: Batch) -> Bool {
  @product == earlier.product
    and @sheets.size == earlier.sheets.size
    and every position, sheet in @sheets { sheet.keeps(earlier.sheets[position]) }
}
