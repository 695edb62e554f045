// Deletes finished jobs, once the shop has kept them for as long as its settings say.
import server/saved_state { Tx }
import ./shop
import ./state { State }

pub fn sweep(edit state: State, edit tx: Tx) {
  kept_for = shop.current().keep_finished_for else return
  remove_finished_before(edit state, tx.now - kept_for)
}

// Other writers wait for a sweep, so one stops at about this many jobs and leaves the rest.
const max_jobs_per_sweep = 2_000

fn remove_finished_before(edit state: State, cutoff: Moment) {
  claim if (old state).is_valid() { has_only_expired(old state, state, cutoff) }

  var removed = 0
  expired =
    state.batches.all_by(it => it.finished).before(cutoff).limit(max_jobs_per_sweep).to_list()
  prove every (id, batch) in expired {
    state.batches.row(id) == batch and batch.finished_at is some(at) and at < cutoff
  }

  for (id, batch) in expired {
    invariant if (old state).is_valid() { has_only_expired(old state, state, cutoff) }

    spec jobs_before = state.jobs
    for done, run in batch.jobs {
      invariant every job_id: Text {
        state.jobs.row(job_id)
          == if batch.jobs[..done].any(it => it.job_id == job_id) {
            none
          } else {
            jobs_before.row(job_id)
          }
      }

      state.jobs.remove(run.job_id)
    }

    prove if (old state).is_valid() {
      every job_id: Text {
        batch.jobs.any(it => it.job_id == job_id) == ((old state).jobs.row(job_id)?.batch_id == id)
      }
    }

    state.batches.remove(id)
    removed += batch.jobs.size
    if removed >= max_jobs_per_sweep { return }
  }
}

// All that's gone is batches that were finished before the cutoff, each with just its own jobs.
spec fn has_only_expired(before: State, after: State, cutoff: Moment) -> Bool {
  (every id: Text {
    after.batches.row(id) == before.batches.row(id)
      or (after.batches.row(id) is none
        and before.batches.row(id)?.finished_at is some(at)
        and at < cutoff)
  })
    and every id: Text {
      is_gone =
        before.jobs.row(id)?.batch_id is some(batch_id) and after.batches.row(batch_id) is none
      after.jobs.row(id) == if is_gone { none } else { before.jobs.row(id) }
    }
}
