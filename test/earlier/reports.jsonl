{"batch": "A1", "product": "tablets", "verdict": "hold", "reasons": ["water is missing 1 result", "water has a disputed result"], "tests": [{"name": "assay", "unit": "% of label", "decision": "pass", "results": ["100", "100"], "incidents": [], "stages": [{"stage": 1, "sample_size": 2, "received": 2, "sum": "200", "sum_of_squares": "20000", "pass_if": [{"limit": "mean at least 98 and at most 102", "status": "met", "arithmetic": ["mean = 200 / 2 = 100", "sum = 200 > 2 * 98 = 196", "sum = 200 < 2 * 102 = 204"]}, {"limit": "range at most 2", "status": "met", "arithmetic": ["range = 100 - 100 = 0 < 2"]}], "widen_if": [{"limit": "mean at least 97 and at most 103", "status": "met", "arithmetic": ["mean = 200 / 2 = 100", "sum = 200 > 2 * 97 = 194", "sum = 200 < 2 * 103 = 206"]}], "out_of_reach": [], "decision": "pass"}]}, {"name": "water", "unit": "%", "decision": "wait", "results": [null], "incidents": ["sample 1 had 1 failed attempt: unreadable result", "sample 1 has the disputed value \"ND\""], "stages": [{"stage": 1, "sample_size": 1, "received": 0, "sum": "0", "sum_of_squares": "0", "pass_if": [{"limit": "each at most 0.5", "status": "undecided", "arithmetic": []}], "widen_if": [], "out_of_reach": [], "decision": "wait"}]}]}
{"batch": "A2", "product": "tablets", "verdict": "pass", "reasons": [], "tests": [{"name": "assay", "unit": "% of label", "decision": "pass", "results": ["97", "98", "99", "100"], "incidents": [], "stages": [{"stage": 1, "sample_size": 2, "received": 2, "sum": "195", "sum_of_squares": "19013", "pass_if": [{"limit": "mean at least 98 and at most 102", "status": "broken", "arithmetic": ["mean = 195 / 2 = 97.5", "sum = 195 < 2 * 98 = 196", "sum = 195 < 2 * 102 = 204"]}, {"limit": "range at most 2", "status": "met", "arithmetic": ["range = 98 - 97 = 1 < 2"]}], "widen_if": [{"limit": "mean at least 97 and at most 103", "status": "met", "arithmetic": ["mean = 195 / 2 = 97.5", "sum = 195 > 2 * 97 = 194", "sum = 195 < 2 * 103 = 206"]}], "out_of_reach": [], "decision": "widen"}, {"stage": 2, "sample_size": 4, "received": 4, "sum": "394", "sum_of_squares": "38814", "pass_if": [{"limit": "mean at least 98 and at most 102", "status": "met", "arithmetic": ["mean = 394 / 4 = 98.5", "sum = 394 > 4 * 98 = 392", "sum = 394 < 4 * 102 = 408"]}, {"limit": "rsd at most 2%", "status": "met", "arithmetic": ["rsd = 1.310654262...%", "100^2 * 4 * (4 * sum_of_squares - sum^2) = 800000 < 2^2 * sum^2 * 3 = 1862832"]}, {"limit": "each at least 95 and at most 105", "status": "met", "arithmetic": ["outside = []", "0 outside = 0 allowed"]}], "widen_if": [], "out_of_reach": [], "decision": "pass"}]}, {"name": "water", "unit": "%", "decision": "pass", "results": ["0.2"], "incidents": [], "stages": [{"stage": 1, "sample_size": 1, "received": 1, "sum": "0.2", "sum_of_squares": "0.04", "pass_if": [{"limit": "each at most 0.5", "status": "met", "arithmetic": ["outside = []", "0 outside = 0 allowed"]}], "widen_if": [], "out_of_reach": [], "decision": "pass"}]}]}
{"batch": "A3", "product": "tablets", "verdict": "reject", "reasons": ["water failed at stage 1", "water has a disputed result"], "tests": [{"name": "assay", "unit": "% of label", "decision": "wait", "results": ["100", null], "incidents": ["sample 2 had 1 failed attempt: no such sample"], "stages": [{"stage": 1, "sample_size": 2, "received": 1, "sum": "100", "sum_of_squares": "10000", "pass_if": [{"limit": "mean at least 98 and at most 102", "status": "undecided", "arithmetic": []}, {"limit": "range at most 2", "status": "undecided", "arithmetic": []}], "widen_if": [{"limit": "mean at least 97 and at most 103", "status": "undecided", "arithmetic": []}], "out_of_reach": [], "decision": "wait"}]}, {"name": "water", "unit": "%", "decision": "fail", "results": ["0.6"], "incidents": ["sample 1 has the disputed value 0.2"], "stages": [{"stage": 1, "sample_size": 1, "received": 1, "sum": "0.6", "sum_of_squares": "0.36", "pass_if": [{"limit": "each at most 0.5", "status": "broken", "arithmetic": ["outside = [0.6]", "1 outside > 0 allowed"]}], "widen_if": [], "out_of_reach": [], "decision": "fail"}]}]}
