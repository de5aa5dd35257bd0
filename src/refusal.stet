// Why a message wasn't carried out. The negative codes are JSON-RPC's own.
pub table Reason  | code: Int {
  parse_error     | -32700
  invalid_request | -32600
  unknown_method  | -32601
  invalid_params  | -32602
  not_signed_in   | 1
  unknown_product | 2
  unknown_batch   | 3
  wrong_product   | 4
  already_open    | 5
  too_many_calls  | 6
  try_later       | 7
  not_saved       | 8
  already_tested  | 9
}

pub data Refusal { reason: Reason, message: Text }

pub fn Refusal.new(reason: Reason, take message: Text) -> Refusal { Refusal { reason, message } }
