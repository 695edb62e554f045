// The terms that the claims in batching.stet use. They call none of the code that they judge.
part of batching

spec fn is_soon_enough(entry: Entry, ends: Int) -> Bool {
  if entry.plain_end <= entry.job.due { ends <= entry.job.due } else { ends <= entry.plain_end }
}

spec fn changeover_time(press: Press, loaded: Setup?, wanted: Setup) -> Int {
  if loaded == wanted { 0 } else { press.changeover_minutes }
}

// Plain due-time order

spec fn plain_loaded_before(press: Press, plain: [Entry], at: Int) -> Setup? {
  if 0 < at <= plain.size { plain[at - 1].job.setup } else { press.loaded }
}

spec fn plain_free_before(press: Press, plain: [Entry], at: Int) -> Int {
  if 0 < at <= plain.size { plain[at - 1].plain_end } else { press.free_at }
}

spec fn is_timed_entry(press: Press, plain: [Entry], at: Int) -> Bool {
  0 <= at < plain.size
    and plain[at].plain_end
      == plain_free_before(press, plain, at)
        + changeover_time(press, plain_loaded_before(press, plain, at), plain[at].job.setup)
        + plain[at].job.minutes
}

spec fn changeovers(press: Press, plain: [Entry]) -> Int {
  last = plain.last() else return 0
  changes_over = plain_loaded_before(press, plain, plain.size - 1) != last.job.setup
  changeovers(press, plain[..plain.size - 1]) + if changes_over { 1 } else { 0 }
}

// The running order

spec fn slot_loaded_before(press: Press, slots: [Slot], at: Int) -> Setup? {
  if 0 < at <= slots.size { slots[at - 1].entry.job.setup } else { press.loaded }
}

spec fn slot_free_before(press: Press, slots: [Slot], at: Int) -> Int {
  if 0 < at <= slots.size { slots[at - 1].ends } else { press.free_at }
}

spec fn are_sound(press: Press, slots: [Slot]) -> Bool {
  every at in 0..slots.size {
    loaded = slot_loaded_before(press, slots, at)
    job = slots[at].entry.job
    slots[at].changes_over == (loaded != job.setup)
      and slots[at].ends
        == slot_free_before(press, slots, at)
          + changeover_time(press, loaded, job.setup)
          + job.minutes
      and is_soon_enough(slots[at].entry, slots[at].ends)
  }
}

// 1 if the running order leaves another setup on the press than plain order's first `done` jobs do.
spec fn lead(press: Press, slots: [Slot], plain: [Entry], done: Int) -> Int {
  loaded = slot_loaded_before(press, slots, slots.size)
  if loaded == plain_loaded_before(press, plain, done) { 0 } else { 1 }
}

// Batches

spec fn entries_of(batches: [Batch]) -> [Entry] { batches.flat_map(batch => batch.entries) }

spec fn is_timed_batch(press: Press, batches: [Batch], at: Int) -> Bool {
  if not 0 <= at < batches.size { return false }
  batch = batches[at]
  loaded: Setup? = if at == 0 { press.loaded } else { batches[at - 1].setup }
  run_time = batch.entries.sum(entry => entry.job.minutes)

  batch.entries.size > 0
    and batch.entries.all(entry => entry.job.setup == batch.setup)
    and batch.changes_over == (loaded != batch.setup)
    and batch.starts == (if at == 0 { press.free_at } else { batches[at - 1].ends })
    and batch.ends == batch.starts + changeover_time(press, loaded, batch.setup) + run_time
}
