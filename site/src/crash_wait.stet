// What a crash took is put back a moment after the page opens, unless its key is written first. So
// nothing may be saved until then.

// If the disk is slower than this, the page goes ahead without it.
const longest_wait = 2s

// `on.restored` runs once storage has put everything back, which may be after the wait is over.
pub helper crash_wait(key_prefix: Str, on.restored) {
  pub var is_over = false

  // Nothing says when the restore has ended, but a call for files waits its turn behind it.
  task wait_for_restore {
    _ = await Storage.files(key_prefix)
    on.restored()
    @is_over = true
  }

  task give_up_waiting {
    await sleep(longest_wait)
    @is_over = true
  }
}
