// Starting and stopping, on a simulated network, disk and clock. The other scenes are in scenes/.
import server/scenarios { checkpoint, send_sigterm }
import ./samples
import ./scenes/helpers { release, send, token, with_server }

with scenarios

fn expect_no_start(products: [u8], complaint: Str = "isn't allowed here") {
  scenarios.run(
    main,
    autostart: false,
    settings: ["TOKENS=lab:{token}", "STET_UNKNOWN_KEYS=warn"],
    files: [("products.json", products)],
    () => {
      since = checkpoint()
      server = scenarios.start_command("--listen 127.0.0.1:8090 --products products.json")
      expect server.wait_for_exit(5s) == 2
      expect since.was_logged(complaint) and not since.output().contains("listening")
    },
  )
}

test "the server won't start on a misspelled limit, even if it's told only to warn" {
  (before, after) = samples.catalog_json.cut_bytes(`"max": 102`)
  expect_no_start(concat([before, `"mx": 102`, after else panic("the example has that limit")]))
}

test "the server won't start with an unknown field in any object of the products file" {
  example = samples.catalog_json
  starts = List.filled_by(example.size, at => at + 1).filter(at => example[at - 1] == '{')
  at = each(starts)
  expect_no_start(concat([example[..at], `"mx": 102,`, example[at..]]))
}

test "the server won't start on a coated tablet that breaks a rule, and says which" {
  (from, to, complaint) = each(
    (`"mean", "max": 0.1`, `"mean", "min": 0, "max": 0.1`, "with no min"),
    (`"reporting_limit": 0.05`, `"reporting_limit": 0.15`, "lower than the reporting_limit"),
    (`"reporting_limit": 0.05`, `"reporting_limit": 0`, "reporting_limit has to be above 0"),
    (`"mean", "max": 0.1`, `"sd", "max": 0.1`, "has to be a mean or an individual"),
    (`"complies", "allowed_outside": 2`, `"mean", "max": 2`, "can have no other kind"),
    (`"complies"}]}]`, `"complies", "allowed_outside": 1}]}]`, "too small to break"),
    (`98.5, "max": 101.5`, "98.5", "reference.max"),
    (`"each_within": 25`, `"each_within": 101`, "each_within has to be from 0 to 100"),
    (`"sample_size": 10`, `"sample_size": 1`, "needs a sample of 2 or more"),
  )
  expect_no_start(samples.catalog_json.replace(from, to), complaint)
}

test "a shutdown doesn't wait for an open call, however long it may run" {
  with_server(() => {
    expect send("lab", release("A1", timeout_seconds: Int.max_value())).size == 3
    since = checkpoint()
    send_sigterm()
    expect since.exit_codes() == [0] and checkpoint().at - since.at < 1000
    expect send("lab", "") == ["error 7", "closed"]
  })
}
