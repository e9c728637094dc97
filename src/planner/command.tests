import error

// Exit code 3 promises that the register is as it was.
test "only a save that may have happened is reported as unconfirmed" {
  cause = error.other("the disk failed")
  expect finish(() => fail StoreError.maybe_saved(cause)) == 4
  expect finish(() => fail StoreError.not_saved(cause)) == 3
  expect finish(() => fail StoreError.not_opened(cause)) == 3
  expect finish(() => fail each(StoreError.emptied, StoreError.breaks_rules, StoreError.unsettled))
    == 3
  expect finish(() => fail each(StoreError.lost_end(1, 2), StoreError.no_receipt(1))) == 3
  expect finish(() => fail StoreError.changed) == 3
  expect finish(() => fail StoreError.history_lost(1)) == 3
}
