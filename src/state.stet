// The stored data, and the rules that every change to it has to pass.
import server/attachments
import server/saved_state { Tx }
import server/store
import ./printing { CopiesPerHour, Quantity, Setup }

// What a customer asked for.
pub data Order {
  email: Text,
  setup: Setup,
  quantity: Quantity,
  due: Moment,
  copies_per_hour: CopiesPerHour,  // the stock's rate when the order was taken
}

// A job's key can't be guessed. Its number is for people, and gives the order of arrival.
pub data Job {
  number: Int,
  order: Order,
  artwork: attachments.File,
  artwork_name: Text,
  form_id: FormId?,
}

pub type FormId = Text where 1 <= it.size <= 100

pub data JobIndexes { waiting: store.Index<Int>, form_id: store.Index<Text> }

pub JobIndexes is store.Indexes<Text, Job> {
  fn add_keys(edit self, _id: Text, job: Job) {
    @waiting.add(job.number)
    if job.form_id is some(form_id) { @form_id.add(form_id) }
  }
}

pub type State {
  pub jobs: store.Table<Text, Job, store.InMemory, JobIndexes> = store.Table(),
  pub last_job_number: Int = 0,
}

pub State is store.Tables

pub const database = saved_state.Database<State>.new()

pub State is saved_state.Stored {
  keeps_files = true
  keeps_members = true

  fn rules(before: State, after: State, edit tx: Tx) {
    State { jobs, last_job_number: _ } = after

    keeps_order = jobs.all_changes(before.jobs, (_, old_job, new_job) => match (old_job, new_job) {
      (some(was), some(job)) => job.order == was.order and job.artwork == was.artwork
      _ => true
    })

    tx.guard_rule("a job keeps its order and its artwork", keeps_order)
  }
}
