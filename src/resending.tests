// A form that has been accepted keeps leading to its job, whatever the shop does in the meantime.
import server/scenarios { TestClient, kill, move_clock, start, stored_rows }
import ./scenes { Upload, operator, shown_batches, with_server }

type Minutes = Int where 1 <= it <= 180
type Event = pass(Minutes) | start | finish | crash | new_rates
type Events = List<Event> where it.size <= 8

data Wanted { is_bound: Bool, due_in: Minutes }

fn Wanted.form(self, form_id: Str) -> Upload {
  Upload {
    form_id,
    finishing: if @is_bound { "binding" } else { "folding" },
    due: "2027-03-01T{(9 + @due_in / 60).zero_pad(2)}:{(@due_in % 60).zero_pad(2)}",
  }
}

fn Event.happen(self, pat: TestClient) {
  match self {
    :pass(minutes) => move_clock(1m * minutes)
    // There may be no batch, or none that can take this step.
    :start | :finish => if shown_batches(pat.get("/queue")).first() is some(batch) {
      _ = batch.mark(pat, if self is :start { "start" } else { "finish" })
    }
    :crash => {
      kill()
      start([])
    }
    :new_rates => start(["SHOP=later-shop.json"])
  }
}

test "an accepted form always leads to its own job, and makes no other" (
  wanted: [Wanted; 3],
  events: Events,
) with scenarios {
  set_time_limit(120s)
  with_server(() => {
    forms = List.filled_by(wanted.size, at => wanted[at].form("form {at}"))
    (receipts, pat) = (forms.map(form => form.send().header("location")), operator())

    for event in events {
      event.happen(pat)
      for at, form in forms {
        again = form.send()
        expect again.status() == 303 and again.header("location") == receipts[at]
      }

      expect stored_rows("jobs").size == forms.size
    }
  })
}
