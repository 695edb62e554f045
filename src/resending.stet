// A form that's sent twice, as by a double click, makes one job. One that was edited in between
// makes two. That goes for the order form and for a receipt's.
import error
import ./state { FormId, Job, Order, State }

// Where a form's artwork comes from.
pub type Source = upload(artwork_sha256: Text) | repeat(original_id: Text)

// A form that has been read. One with no id is new each time that it's sent.
pub data SentForm { id: FormId?, order: Order, source: Source }

// Returns the id of the job that this form has already made.
pub fn SentForm.find_job(self, state: State) -> Text? {
  claim if result is some(job_id) {
    @id is not none and state.jobs.row(job_id) is some(job) and @asks_for(job)
  } else {
    not @has_job(state)
  }

  for row in state.jobs.all_with_key(it => it.form_id, try @id) {
    job = row.value()
    is_same = match @source {
      // It's never a repeat, since whoever has a link can choose a repeat's form_id, and could then
      // test guesses at its address. The rate is the shop's, and may have changed in between.
      :upload(artwork_sha256) => job.repeat_of is none
        and @order == Order { ..job.order, copies_per_hour: @order.copies_per_hour }
        and job.artwork.sha256 == artwork_sha256

      // The rest of its order is the original's.
      :repeat(original_id) => job.order.quantity == @order.quantity
        and job.order.due == @order.due
        and job.repeat_of == original_id
    }

    if is_same { return row.key() }
  }

  none
}

// A form whose due time has gone by can't make a job, but still leads to one that it made in time.
pub fn SentForm.find_job_or_refuse_due(self, state: State) -> Text {
  @find_job(state) else fail error.with_field(error.bad_request("has already gone by"), "due")
}

pub spec fn SentForm.asks_for(self, job: Job) -> Bool {
  job.form_id == @id and match @source {
    :upload(artwork_sha256) => job.repeat_of is none
      and job.artwork.sha256 == artwork_sha256
      and @order == Order { ..job.order, copies_per_hour: @order.copies_per_hour }
    :repeat(original_id) => job.repeat_of == original_id
      and job.order.quantity == @order.quantity
      and job.order.due == @order.due
  }
}

pub spec fn SentForm.has_job(self, state: State) -> Bool {
  @id is not none and any job_id: Text { state.jobs.row(job_id) is some(job) and @asks_for(job) }
}
