// Runs in which sessions get in each other's way.
import server/scenarios
import ./helpers { replied, run_script, with_store }

test "sessions are rolled back by a deadlock, a cancel and the end of the script" with scenarios {
  deadlock = "begin a; begin b; begin b; get a stock; get b stock; put a stock 4; put b stock 3"
  cancel = "begin c; put c note 1; get c stock; commit c; show locks; cancel c"
  left_open = "begin d; put d stock 9"
  with_store(() => {
    expect run_script("{deadlock}; commit b; {cancel}; commit a; {left_open}") == replied(1, [
      "a: begun",
      "b: begun",
      "b: refused: a transaction is open",
      "a: stock is absent",
      "b: stock is absent",
      "a: waits for stock, held by b",
      "b: refused: waiting for stock would deadlock; rolled back",
      "a: resumed",
      "a: wrote stock",
      "b: refused: no transaction is open",
      "c: begun",
      "c: wrote note",
      "c: waits for stock, held by a",
      "c: queued",
      "locks: 2",
      "  note: exclusive, held by c",
      "  stock: exclusive, held by a",
      "c: canceled, with 2 stalled statements",
      "a: committed",
      "d: begun",
      "d: wrote stock",
      "d: refused: the script has ended; rolled back",
    ])

    expect run_script("show values") == replied(0, ["values: 1", "  stock = 4"])
  })
}
