// What's kept when the power or the disk fails. withdrawals.tests has the same for a withdrawal.
import server/scenarios { power_loss, set_disk_fault }
import ./helpers { connect, good_assays, release, report, restart_after, result, send, with_server }

with scenarios

test "a batch keeps its product and its results through a power failure" {
  with_server(() => {
    _ = send("lab", release("A1") + result("A1/assay/1", "90"))
    restart_after(power_loss)
    expect send("lab", release("A1", "capsules")) == ["error 4"]
    expect send("lab", release("A1")) == ["measure A1/assay/2", "measure A1/water/1"]
    expect send("lab", result("A1/assay/2", "106")).last() == "A1: reject"
  })
}

test "a reply that can't be saved ends the connection, and is asked for again" {
  with_server(() => {
    _ = send("lab", release("A1") + good_assays("A1"))
    set_disk_fault(:full)
    expect send("lab", result("A1/water/1", "0.1")) == ["error 8", "closed"]
    set_disk_fault(:ok)
    connect("after")
    expect send("after", release("A1")) == ["measure A1/water/1"]
  })
}

test "whatever fails, a result that got its receipt is kept" {
  with_server(() => {
    _ = send("lab", release("A1"))
    heard = simulate(() => send("lab", result("A1/water/1", "0.9")))

    connect("after")
    standing = send("after", report("A1"))
    expect standing == ["A1: reject"] or (standing == ["A1: hold"] and not heard.has("recorded"))
  })
}

test "whatever fails, a verdict that another connection was given still stands" {
  with_server(() => {
    _ = send("lab", release("A1") + good_assays("A1"))
    connect("other")
    heard = simulate(() => {
      _ = send("other", result("A1/water/1", "0.1"))
      send("lab", "")
    })

    connect("after")
    standing = send("after", report("A1"))
    expect standing == ["A1: pass"] or (standing == ["A1: hold"] and not heard.has("A1: pass"))
    expect not heard.has("A1: hold") and not heard.has("A1: reject")
  })
}
