# Print Shop Batcher

An HTTP service for a small print shop. Customers upload jobs through a web form. The operator's
queue page groups them into batches of one stock and finishing, which saves changeovers without
pushing a job past its due time. Customers are mailed when their batch is finished, and can order a
job again from its receipt. Staff can download a day's schedule as CSV. NOTES.md has the finer rules.

## Running it

    stet build
    STAFF_NAME=pat STAFF_PASSWORD='ink and paper' MAIL_FROM=shop@example.com SMTP=log tmp/main

Customers use http://127.0.0.1:8080/, and staff use http://127.0.0.1:8080/queue. Or from a shell:

    echo 'some artwork' > /tmp/flyer.pdf
    curl -L 127.0.0.1:8080/jobs -F artwork=@/tmp/flyer.pdf -F stock=gloss-170 -F finishing=folding \
      -F quantity=500 -F due=2035-06-01T17:00 -F email=ann@example.com
    curl -c /tmp/cookies 127.0.0.1:8080/login -d name=pat -d 'password=ink and paper'
    curl -b /tmp/cookies 127.0.0.1:8080/schedule.csv

shop.json is read at startup. It has `copies_per_hour` for each stock, `changeover_minutes` and
`max_artwork_bytes` (at most 500 MB). A stock's name can't begin or end with a space, or have a
control character. If you add `keep_finished_days`, finished jobs and their artwork are deleted
after that long, and can't be ordered again. Otherwise they're kept forever. A job and its repeats
share one artwork file, which is kept until the last of them is deleted. If that file goes missing
from the disk, none of them can be ordered again until it's back.

`margin_minutes` (0 to 10,080, and 0 if it's left out) is the time to spare that batching leaves
before each job is due. A job that plain due-time order would finish at least that early stays on
time through overruns and idle time that add up to no more than the margin. No plan can allow for
longer delays, or for every later upload, so those can still make a job late.

A job goes ahead of its turn, to save a changeover, if each job that it passes would then keep its
margin or end no later than in plain order from the start of that batch. That's judged one job at a
time, with no more batching, so it won't save every job that some order could. With the supplied
settings, four five-minute jobs on alternating stocks, all due in 70 minutes, run one at a time and
the last is late. Two batches would finish them all, but would cost the second job its margin.

`max_batch_minutes` (1 to 10,080, and no limit if it's left out) is the longest that a batch of
several jobs is planned to take, counting its changeover. A longer job is a batch by itself. The
supplied shop.json has a margin of 30 and a limit of 120.

`opening_hours` and `closed_days` say when the press is worked, on the shop's clock. The supplied
shop.json has 09:00 to 17:00 on weekdays, and with neither setting the shop never closes.

    "opening_hours": {"mon": ["09:00-12:30", "13:00-17:00"], "sat": ["10:00-14:00"]},
    "closed_days": ["2035-12-25"]

- The days are `mon` to `sun`. One that's left out or has no spans is closed, and the week needs at
  least one span. Without `opening_hours`, every day is open all day.
- A span is written as HH:MM-HH:MM. It ends after it begins, and at 24:00 at the latest. Spans come
  in any order, and may touch but not overlap. For a night shift, write one until 24:00 and the next
  day's from 00:00.
- `closed_days` has up to 1,000 dates, each closed all day. Past and repeated ones do no harm, but
  count toward the 1,000.

Plans use only open minutes, and the margin, the limit, overruns and idle time all count those. Only
a batch of one job may pause at a closing. Changes of the clocks are followed up to the year 9999,
by the zone's rules as they were when the server started. Staff can still start and finish batches
while the shop is closed, but no plan counts on it.

| Variable | Meaning |
|-|-|
| `STAFF_NAME`, `STAFF_PASSWORD` | Adds this member of staff, the first time that the name is seen. They change their password at /password |
| `STAFF_REMOVE` | Removes this member of staff for good, and ends their sessions. It can't be the name in `STAFF_NAME` |
| `MAIL_FROM` | The address that mail comes from |
| `SMTP` | The relay's `HOST:PORT`, which has to offer TLS. `log` prints mail instead |
| `SMTP_LOGIN` | `user:password@HOST`, if the relay needs it |
| `TZ` | The shop's time zone. The default is the machine's |
| `SHOP`, `DATA` | The settings file (shop.json) and the data folder (data) |
| `HOST`, `PORT`, `HOSTS` | Where to listen (127.0.0.1 and 8080), and the names that the server answers to |
| `STET_BEHIND_PROXY` | `https` or `http`, behind a proxy. Without it, all customers there share one limit on uploads and repeats |

For a forgotten password, remove the account and add one under a new name, as with
`STAFF_REMOVE=pat STAFF_NAME=pat2 STAFF_PASSWORD='toner and glue'`. The old name can't be used again.
If the new account can't be added, as with a password of under 8 characters, nobody is removed. The
server then doesn't start, and says which setting is wrong.

| Route | Who | What it does |
|-|-|-|
| `GET /`, `POST /jobs` | Anyone | The form, with the shop's hours and coming closed days, and its upload, which redirects to the receipt |
| `GET /jobs/:id` | Whoever has the link | The receipt, with the job's status and a form to order it again |
| `POST /jobs/:id/again` | Whoever has the link | Orders the job again with a new `quantity` and `due`, and redirects to the new job's receipt |
| `GET /queue` | Staff | The running batch, the waiting ones, when a closed shop opens, and any mail that has failed and is still unsent |
| `POST /batches/:id/start`, `POST /batches/:id/finish` | Staff | Marks a batch |
| `GET /jobs/:id/artwork`, `POST /jobs/:id/remove` | Staff | Downloads the artwork, or removes a waiting job |
| `GET /schedule.csv?day=2035-06-01` | Staff | A day's schedule. The default is today's |

## What's checked

### Proved, and where each proof stops

Two gaps are shared by the rules below.
- The proofs take the libraries' word for what the store, the file store and the mail queue do.
- A rule about an action, such as ordering again or showing a receipt, is proved of the function
  that does it. That its route gives that function the right job, form, time and settings, and does
  or shows nothing more, is mostly only tested. The rules under "The stored data" don't have this gap.

**The calendar** (src/calendar.stet). It counts open minutes, finds when each begins and ends, and
spots closings, with the same answers as from going through the minutes one by one.

Which minutes are open is only tested: reading the two settings, and applying the spans, the closed
days and the changes of the clocks. All that's proved below takes the calendar's word for that.

**One plan** (src/batching.stet), in open minutes, for any jobs and any state of the press. "Plain
order" is running the jobs one at a time, earliest due first, with ties in order of arrival.
- A job's batch ends at least the margin before it's due, or else no later than the job would in
  plain order.
- No batch of several jobs takes longer than the limit, counting its changeover, or goes past a
  closing.
- Every job is in exactly one batch, whose jobs all have the same stock and finishing.
- There are no more changeovers than in plain order.
- Each batch's times add up from its jobs' run minutes and its changeover.

That a job goes ahead of its turn exactly when the rule says, and that a batch is filled up to the
limit or the closing, is only tested, against a slow model of those rules. The planner doesn't always
find the fewest changeovers, or the fewest late jobs.

**From one plan to the next** (src/replanning.stet).
- Starting the first batch at its planned time leaves the rest of the plan as it was.
- If plain order had a job on time at the outset, and nothing is delayed, the job is on time.
  Removing other jobs, or ending a batch early, doesn't change that.
- If plain order had a job at least the margin early, it stays on time through overruns and idle
  time that add up to no more than the margin.

These are proved of the planner, in a model of the working day that counts whole open minutes. A new
upload or repeat, new settings or a longer delay can still make a job late. The next plan is then
only compared with plain order from that time on. A job can also be late if its batch ends by
closing time, but isn't marked finished until later.

**The schedule** (src/schedule.stet, src/schedule_hours.stet).
- The planner is given just the waiting jobs, in order of their numbers, each with its own stock,
  finishing and due time. A job's run minutes are its quantity at the stock's rate, rounded up.
- It plans from the present time or the running batch's expected end, whichever is later. It uses
  the stock and finishing that the press last had, and the shop's changeover, margin, limit and hours.
- The schedule has the planner's batches and times, so each waiting job is in it exactly once.
- Each waiting batch starts and ends in opening hours, and has exactly the open minutes that its
  jobs and its changeover need.
- A waiting batch is marked to pause if, and only if, the shop closes during it. It then has one job.
- If plain order, worked in opening hours, would finish a job on time, its batch is planned to end
  on time. That needs a due time with no seconds, and only tests show that the forms drop them.
- The only batch that can be started is the schedule's first.

Nothing is claimed of times after the year 11476. Writing the schedule out as a page or a
spreadsheet, marking a job late and choosing a day's batches are only tested. So are that the first
batch can be started, and what the pages say of the shop's hours.

**The stored data** (src/state.stet), for every route and background job.
- A started job is listed once by its own batch, and by no other. A batch lists only such jobs.
- A job's order and artwork never change, and a started job stays in its batch.
- A repeat is stored with its original's artwork, file name, stock, finishing and address.
- A batch only changes by being finished, once. It's only removed after that, with its jobs.
- One batch runs at a time.

These rules allow a waiting job to be deleted. That it only happens when staff remove the job is only
tested. The proof starts from an empty store, so data that an older version wrote isn't examined.

**Uploads** (src/customers.stet, src/queue.stet).
- Nothing of an upload is stored unless the shop has its stock, and its artwork is within the limit
  and isn't empty. The order that's stored is the one that was checked.
- An upload or a removal touches no job but its own.
- An upload that's sent again, with the same `form_id`, order and artwork, makes no second job while
  the first is stored.

Reading the settings file and the form's other fields is only tested. So are that a good upload is
accepted, that its job gets the file that was saved, that a refused one leaves nothing on the disk,
and that the reply leads to the right receipt.

**Repeats** (src/queue.stet).
- A new repeat is waiting, and has the next number, today's rate, the quantity and due time that
  were read from its form, and the original's artwork, file name, stock, finishing and address.
- Ordering again changes no stored job and no batch, and a refusal changes nothing.
- It's refused unless the job exists, and today's settings allow its stock and its artwork. If they do:
  - A good form that's sent again, with the same `form_id`, quantity and due time, leads to the
    repeat that it has already made, while that's stored.
  - Any other good form makes a job if, and only if, it's due in the future, fewer than 5,000 jobs
    are waiting and the artwork was found on the disk.

Finding the artwork is only tested. It's done just before the repeat is saved, and doesn't read the
whole file. Reading the form's fields, and judging whether they're good, is only tested. So are the
receipt's form, each refusal's status and words, the shared limit on tries, that the reply leads to
the repeat's receipt, and that a shared file outlasts the original.

**Mail** (src/press_work.stet, src/done_mail.stet).
- Finishing a running batch queues one mail for each of its jobs, in the same change. Finishing it
  again queues none, and a batch can't be finished in any other way.
- The mail that's written for a job has that job's address, and a queued mail is sent to no address
  but its own.

That the mail that's queued is the one that was written is only tested, so nothing proves that it
reaches the right customer. It's also only tested that no mail is queued at any other time. So are
the mail's words, its way to the relay, and the queue page's list of unsent mail.

**Privacy** (src/privacy.stet).
- Every route asks for a member of staff, apart from the form, the upload, the receipt, the repeat,
  the health check and those for signing in, signing out and changing a password.
- Only the queue page asks for the list of unsent mail.
- A receipt doesn't depend on any job's address, artwork or file name. That its hidden `form_id`
  gives nothing away is only tested.
- The order form's page reads no stored data.
- Whether a repeat makes a job, and why it's refused, don't depend on any address, artwork or file
  name, except for whether the artwork is on the disk and within the shop's limit.
- An upload only leads to a stored job by giving its `form_id`, order and artwork, and never to a
  repeat. So someone who has all the rest of an upload can confirm a guess at its address, by
  sending the form again.

That other replies and refusals give nothing away is only tested, by running the shop twice with
different secrets and comparing all that a guest is sent. It's also only tested that the routes for
customers can't work the press or remove a job, and that signing in works. Nothing checks how long a
reply takes.

**Removing staff** (src/main.stet, src/staff_changes.stet).
- `STAFF_REMOVE` is checked before the data is opened, and the removal is run before any request is
  answered.
- Nobody is removed until a port has been reserved, and `STAFF_NAME`, if it's set, has been found
  among the accounts.
- No route can remove an account.

What that check refuses is only tested. So are which setting a refusal names, that nothing else
refuses the start after a removal, that the right account is removed for good, and that its sessions
end.

### Checked as the server runs

Every change is also tested against the rules under "The stored data", and one that breaks a rule
isn't saved.

### Also tested
- The queue page, the spreadsheet and the mail, against a model of plain order, over drawn uploads,
  repeats, removals, starts, finishes, crashes, lost artwork, margins, limits, hours and moves of
  the clock (src/working_day.tests).
- The calendar, against the shop's clock read minute by minute, over drawn spans and closed days and
  through changes of the clocks (src/calendar.tests).
- That the running server keeps a job on time through drawn delays within the margin.
- That accepted jobs, their artwork, queued mail and a removal of staff outlast crashes and disk
  faults.
- That a resent form leads to its job, over drawn starts, finishes, crashes, new rates and moves of
  the clock, and that any stock that the form offers can be ordered.
- That refusals are in plain words, over every route with odd forms and headers, and that a link
  with no job always has the same page (src/refusals.tests).
- Requests that overlap, expiry, and the largest artwork and queue, also with the most spans and
  closed days, and with one open minute a week.
