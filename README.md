# Print Shop Batcher

An HTTP service for a small print shop. Customers upload jobs through a web form. The operator's
queue page groups them into batches of one stock and finishing, which saves changeovers without
pushing a job past its due time. Customers are mailed when their batch is finished, and can order a
job again from its receipt. Staff can download a day's schedule as CSV. NOTES.md has the finer rules.

## Running it

    stet build
    STAFF_NAME=pat STAFF_PASSWORD='ink and paper' MAIL_FROM=shop@example.com SMTP=log tmp/main

Customers use http://127.0.0.1:8080/, and staff use http://127.0.0.1:8080/queue. Or from a shell:

    echo 'some artwork' > /tmp/flyer.pdf
    curl -L 127.0.0.1:8080/jobs -F artwork=@/tmp/flyer.pdf -F stock=gloss-170 -F finishing=folding \
      -F quantity=500 -F due=2035-06-01T17:00 -F email=ann@example.com
    curl -c /tmp/cookies 127.0.0.1:8080/login -d name=pat -d 'password=ink and paper'
    curl -b /tmp/cookies 127.0.0.1:8080/schedule.csv

shop.json is read at startup. It has `copies_per_hour` for each stock, `changeover_minutes` and
`max_artwork_bytes` (at most 500 MB). A stock's name can't begin or end with a space, or have a
control character. If you add `keep_finished_days`, finished jobs and their artwork are deleted
after that long, and can't be ordered again. Otherwise they're kept forever. A job and its repeats
share one artwork file, which is kept until the last of them is deleted.

`margin_minutes` (0 to 10,080, and 0 if it's left out) is the time to spare that batching leaves
before each job is due. A job that plain due-time order would finish at least that early stays on
time through overruns and idle time that add up to no more than the margin. No plan can allow for
longer delays, or for every later upload, so those can still make a job late.

`max_batch_minutes` (1 to 10,080, and no limit if it's left out) is the longest that a batch of
several jobs is planned to take, counting its changeover. A longer job is a batch by itself. The
supplied shop.json has a margin of 30 and a limit of 120.

`opening_hours` and `closed_days` say when the press is worked, on the shop's clock. The supplied
shop.json has 09:00 to 17:00 on weekdays, and with neither setting the shop never closes.

    "opening_hours": {"mon": ["09:00-12:30", "13:00-17:00"], "sat": ["10:00-14:00"]},
    "closed_days": ["2035-12-25"]

- The days are `mon` to `sun`. One that's left out or has no spans is closed, and the week needs at
  least one span. Without `opening_hours`, every day is open all day.
- A span ends after it begins, and at 24:00 at the latest. Spans come in any order, and may touch
  but not overlap. For a night shift, write one until 24:00 and the next day's from 00:00.
- `closed_days` has up to 1,000 dates, each closed all day. Past and repeated ones do no harm.

Plans use only open minutes, and the margin, the limit, overruns and idle time all count those. Only
a batch of one job may pause at a closing. Changes of the clocks are followed up to the year 9999,
by the zone's rules as they were when the server started. Staff can still start and finish batches
while the shop is closed, but no plan counts on it.

| Variable | Meaning |
|-|-|
| `STAFF_NAME`, `STAFF_PASSWORD` | Adds this member of staff, the first time that the name is seen. They change their password at /password |
| `STAFF_REMOVE` | Removes this member of staff for good, and ends their sessions. It can't be the name in `STAFF_NAME` |
| `MAIL_FROM` | The address that mail comes from |
| `SMTP` | The relay's `HOST:PORT`, which has to offer TLS. `log` prints mail instead |
| `SMTP_LOGIN` | `user:password@HOST`, if the relay needs it |
| `TZ` | The shop's time zone. The default is the machine's |
| `SHOP`, `DATA` | The settings file (shop.json) and the data folder (data) |
| `HOST`, `PORT`, `HOSTS` | Where to listen (127.0.0.1 and 8080), and the names that the server answers to |
| `STET_BEHIND_PROXY` | `https` or `http`, behind a proxy. Without it, all customers there share one limit on uploads and repeats |

For a forgotten password, remove the account and add one under a new name, as with
`STAFF_REMOVE=pat STAFF_NAME=pat2 STAFF_PASSWORD='toner and glue'`. The old name can't be used again.

| Route | Who | What it does |
|-|-|-|
| `GET /`, `POST /jobs` | Anyone | The form, with the shop's hours and coming closed days, and its upload, which redirects to the receipt |
| `GET /jobs/:id` | Whoever has the link | The receipt, with the job's status and a form to order it again |
| `POST /jobs/:id/again` | Whoever has the link | Orders the job again with a new `quantity` and `due`, and redirects to the new job's receipt |
| `GET /queue` | Staff | The running batch, the waiting ones, when a closed shop opens, and any mail that has failed and is still unsent |
| `POST /batches/:id/start`, `POST /batches/:id/finish` | Staff | Marks a batch |
| `GET /jobs/:id/artwork`, `POST /jobs/:id/remove` | Staff | Downloads the artwork, or removes a waiting job |
| `GET /schedule.csv?day=2035-06-01` | Staff | A day's schedule. The default is today's |

## What's checked

The proofs take the libraries' word for what the store, the file store and the mail queue do.

### Proved, and where each proof stops

**The calendar** (src/calendar.stet). Its quick answers for how many open minutes come before a
time, when a given one begins or ends, and whether the shop closes among some of them, are the same
as from going through the minutes one by one.

Which minutes are open is only tested: reading the two settings, and applying the spans, the closed
days and the changes of the clocks. All that's proved below takes the calendar's word for that.

**One plan** (src/batching.stet), in open minutes, for any jobs and any state of the press. Plain
order is by real due time and then by arrival, and is defined apart from the planner.
- A job's batch ends at least the margin before it's due, or else no later than the job would in
  plain order.
- No batch of several jobs takes longer than the limit, counting its changeover, or goes past a
  closing.
- Every job is in exactly one batch, whose jobs all have the same stock and finishing.
- There are no more changeovers than in plain order.
- Each batch's times add up from its jobs' run minutes and its changeover.

That the planner saves any changeovers, or fills a batch up to the limit or the closing, is only
tested. It doesn't always find the fewest changeovers.

**From one plan to the next** (src/replanning.stet).
- Starting the first batch leaves the rest of the plan as it was.
- As a queue is worked through, a job that plain order had on time at the outset isn't finished
  late if nothing is delayed, whichever other jobs are removed and however early a batch ends.
- One that plain order had at least the margin early isn't finished late either, if the overruns
  and idle time until then add up to no more than the margin.

These are about the planner, in whole open minutes. They don't cover a new upload or new settings,
and longer delays can make a job late. After one of those, the next plan is proved against plain
order as it then is. Nor do they cover a batch that ends by closing time, but isn't marked finished
until later.

**The schedule** (src/schedule.stet, src/schedule_hours.stet).
- The planner is given just the stored jobs that are waiting, in order of their numbers, each with
  its own setup, due time and run minutes. Those are the quantity at the stock's rate, rounded up.
- It's given the stored setup of the press, and the running batch's expected end or the present
  time, whichever is later. It's given the shop's changeover, margin, limit and calendar.
- The schedule has the planner's batches and times, so each waiting job is in it exactly once.
- Each waiting batch starts as an open minute begins and ends as one ends, and has exactly the open
  minutes that its jobs and its changeover need. It's to pause just if the shop closes in between,
  and then it has only one job.
- If the shop is open long enough before a job is due for plain order to finish it, its batch ends
  by its real due time. That's for a due time in whole minutes, and only tests show that the form
  gives no other.
- The only batch that can be started is the schedule's first.

Nothing is claimed of times after the year 11476. Writing the schedule out as a page or a
spreadsheet, marking a job late and choosing a day's batches are only tested. So are that a start
is accepted, that the routes pass on the right time and settings, and what the pages say of the
shop's hours.

**The stored data** (src/state.stet), for every route and background job.
- A started job is listed once by its own batch, and by no other. A batch lists only such jobs.
- A job's order and artwork never change, and a started job stays in its batch.
- A repeat is stored with its earlier job's artwork, file name, stock, finishing and address.
- A batch only changes by being finished, once. It's only removed after that, with its jobs.
- One batch runs at a time.

The proof starts from an empty store. Data that an older version wrote isn't examined.

**Uploads** (src/customers.stet).
- No upload's file or job is stored unless the form's stock is in the shop's settings, and its artwork is
  within their limit and isn't empty. The order that's stored is the one that was checked.
- An upload or a removal touches no job but its own.
- No upload adds a job with the same `form_id`, order and artwork as an uploaded one that's stored.

Reading the settings file and the form's other fields is only tested. So are that a good upload is
accepted, that its job gets the file that was saved, and that a refused one leaves nothing on the
disk. So is that the route hands on the form's own `form_id` and artwork when it looks for an
earlier job, and replies with that job's receipt.

**Repeats** (src/queue.stet).
- A new repeat is waiting, and has the next number, today's rate, the quantity and due time that
  were read from its form, and the earlier job's artwork, file name, stock, finishing and address.
- Ordering again changes no stored job and no batch, and a refusal changes nothing.
- It's refused unless the job exists, and today's settings allow its stock and its artwork.
- Given those and good fields, a form leads to the stored repeat of that job that has its `form_id`,
  quantity and due time. If there's none, it makes a job just if it's due in the future and fewer
  than 5,000 are waiting.

Reading the form's fields is only tested. So are the receipt's form, each refusal's status and words,
the shared limit on tries, that the route replies with the repeat's receipt, and that a shared file
outlasts the earlier job.

**Mail** (src/queue.stet, src/done_mail.stet).
- Finishing a running batch queues one mail for each of its jobs, in the same change. Finishing it
  again queues none. Nothing else can finish a batch or queue a mail.
- The mail that's written for a job has that job's address, and a queued mail is sent to no address
  but its own.

That the mail that's queued is the one that was written is only tested, so nothing proves that it
reaches the right customer. Its words, and its way through the queue to the relay, are only tested too.
So is the queue page's list of unsent mail.

**Privacy** (src/privacy.stet).
- Every route asks for a member of staff, apart from the form, the upload, the receipt, the repeat,
  the health check and those for signing in, signing out and changing a password.
- Only the queue page asks for the list of unsent mail.
- No receipt, and no refusal of one, depends on any job's address, artwork or file name. The form's
  page reads no stored data.
- Whether a repeat makes a job, and why it's refused, don't depend on those either, except for
  whether the artwork is within the shop's limit.
- An upload only finds an earlier job by giving its `form_id`, order and artwork, and never finds a
  repeat. So someone who has all the rest of an upload can confirm a guess at its address, by
  sending the form again.

That the other replies give nothing away is only tested, by comparing all that a guest is sent in
two worlds. Signing in is only tested. Nothing checks how long a reply takes.

**Removing staff** (src/main.stet).
- The data isn't opened until `STAFF_REMOVE` has been checked, and no request is answered until the
  step that removes that name has ended. No route can remove an account.

What that check refuses is only tested. So is that the step removes the right account for good, and
ends its sessions.

### Checked as the server runs

Every change is also tested against the rules under "The stored data", and one that breaks a rule
isn't saved.

### Also tested
- The queue page, the spreadsheet and the mail, against a model of plain order, over drawn uploads,
  repeats, removals, starts, finishes, crashes, margins, limits, hours and moves of the clock
  (src/working_day.tests).
- The calendar, against the shop's clock read minute by minute, over drawn spans and closed days and
  through changes of the clocks (src/calendar.tests).
- That the running server keeps a job on time through drawn delays within the margin.
- That accepted jobs, their artwork, queued mail and a removal of staff outlast crashes and disk
  faults.
- That a resent form leads to its job, over drawn starts, finishes, crashes, new rates and moves of
  the clock, and that any stock that the form offers can be ordered.
- Requests that overlap, expiry, and the largest artwork and queue, also with the most spans and
  closed days, and with one open minute a week.
