// The lines that ask the laboratory for a sample, and that call such a request off.
import json { Json }
import ./batches { Batch, Sample }
import ./measurements
import ./names { BatchId, Name, SampleName }
import ./rpc
import ./statistics { spell }

data MeasureParams is Json {
  batch: BatchId,
  product: Name,
  test: Name,
  unit: Text,
  stage: Int,
  sample: Int,
  reporting_limit: Text?,
  answers: List<Text>?,
}

data CancelParams is Json { id: Text }

pub fn measure(id: BatchId, batch: Batch, sample: Sample) -> Text {
  name = name_of(id, batch, sample)
  test = batch.sheet_of(sample).test
  rpc.request(name.text(), "measure", MeasureParams {
    batch: id,
    product: batch.product,
    test: test.name,
    unit: test.unit,
    stage: test.stages.count(stage => stage.sample_size < name.number()) + 1,
    sample: name.number(),
    reporting_limit: test.reporting_limit.map(limit => spell(limit)),
    answers: if test.is_qualitative() {
      measurements.compliance_values.map(each => each.text())
    } else {
      none
    },
  })
}

pub fn cancel(id: BatchId, batch: Batch, sample: Sample) -> Text {
  rpc.notification("cancel", CancelParams { id: name_of(id, batch, sample).text() })
}

fn name_of(id: BatchId, batch: Batch, sample: Sample) -> SampleName {
  SampleName { batch: id, test: batch.sheet_of(sample).test.name, index: sample.index }
}
