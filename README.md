# Print Shop Batcher

This is a web server for a small print shop with one press. Changing the press to another paper stock
or finishing takes time, so the server groups jobs of the same kind into batches. It never plans a
job to be late if working in order of due times would have had it on time.

A customer uploads artwork through a form, and gets a receipt from which the job can be ordered
again. The operator sees the batches on a queue page, and marks each one started and finished. The
batch's customers are then mailed. Staff can also download a day's schedule as a spreadsheet.

## Try it

Run these in a shell, from this folder. The first part builds and starts a shop that never closes,
so the example works at any hour. It prints its mail to a log instead of sending it.

```sh
stet build
demo=$(mktemp -d)
echo '{"copies_per_hour": {"gloss": 3000, "matte": 1800}, "changeover_minutes": 15,
  "max_artwork_bytes": 1000000}' > $demo/shop.json
SHOP=$demo/shop.json DATA=$demo/data STAFF_NAME=pat STAFF_PASSWORD='ink and paper' \
  MAIL_FROM=shop@example.com SMTP=log tmp/main > $demo/log 2>&1 &
server=$!
url=http://127.0.0.1:8080
curl -s --retry 10 --retry-connrefused -o /dev/null $url/healthz
```

Ann, Bo and Cy each order a job. Then Pat signs in, and looks at the queue.

```sh
echo 'some artwork' > $demo/flyer.pdf
order() {
  curl -s $url/jobs -F email=$1@example.com -F stock=$2 -F finishing=folding -F quantity=500 \
    -F due=2099-06-01T17:00 -F artwork=@$demo/flyer.pdf
}
order ann gloss; order bo matte; order cy gloss
as_pat() { curl -s -b $demo/cookies -c $demo/cookies "$@"; }
as_pat $url/login -d name=pat -d 'password=ink and paper'
as_pat $url/queue | grep -oE '(gloss|matte), folding|[a-z]+@example.com'
```

Cy's job has gone ahead of Bo's to share a batch with Ann's, which saves a changeover.

```text
gloss, folding
ann@example.com
cy@example.com
matte, folding
bo@example.com
```

Pat starts the first batch and finishes it, and its two customers are mailed.

```sh
batch=$(as_pat $url/queue | grep -oE '/batches/[0-9a-f]+')
as_pat -X POST $url$batch/start
as_pat -X POST $url$batch/finish
sleep 2
grep -o 'to ".*' $demo/log
```

```text
to "ann@example.com": "Your print job 1 is done"
to "cy@example.com": "Your print job 3 is done"
```

You can do the same in a browser, where customers use http://127.0.0.1:8080/ and staff use
http://127.0.0.1:8080/queue. When you're done, stop the server with `kill $server`.

## How jobs are batched

"Plain order" means running the jobs one at a time, earliest due first, with ties in order of
arrival. The planner starts from that order. The margin is the time to spare that it tries to leave
before each job is due.

A job goes ahead of its turn, to save a changeover, if each job that it passes would then keep its
margin or end no later than in plain order from the start of that batch. That's judged one job at a
time, with no more batching, so it won't save every job that some order could. With the supplied
settings, four five-minute jobs on alternating stocks, all due in 70 minutes, run one at a time and
the last is late. Two batches would finish them all, but would cost the second job its margin.

## Running a shop

A real shop runs `tmp/main` with its own shop.json, and with a mail relay in `SMTP`. NOTES.md has the
finer rules of what it does.

### The settings file

The server reads shop.json as it starts.

- `copies_per_hour` lists each stock with its rate. A stock's name can't begin or end with a space,
  or have a control character.
- `changeover_minutes` is how long it takes to change the stock or the finishing.
- `max_artwork_bytes` is the largest file that's accepted, and can be up to 500 MB.
- `margin_minutes` is the margin. It can be 0 to 10,080, and is 0 if it's left out. The supplied
  file has 30.
- `max_batch_minutes` is the longest that a batch of several jobs is planned to take, counting its
  changeover. A longer job is a batch by itself. It can be 1 to 10,080, and there's no limit if it's
  left out. The supplied file has 120.
- `keep_finished_days` is how long finished jobs and their artwork are kept. After that they can't
  be ordered again. If it's left out, they're kept forever. A job and its repeats share one artwork
  file, which is kept until the last of them is deleted.

`opening_hours` and `closed_days` say when the press is worked, on the shop's clock. The supplied
shop.json has 09:00 to 17:00 on weekdays, and with neither setting the shop never closes. Orders are
taken at any hour.

    "opening_hours": {"mon": ["09:00-12:30", "13:00-17:00"], "sat": ["10:00-14:00"]},
    "closed_days": ["2035-12-25"]

- The days are `mon` to `sun`. One that's left out or has no spans is closed, and the week needs at
  least one span. Without `opening_hours`, every day is open all day.
- A span is written as HH:MM-HH:MM. It ends after it begins, and at 24:00 at the latest. Spans come
  in any order, and may touch but not overlap. For a night shift, write one until 24:00 and the next
  day's from 00:00.
- `closed_days` has up to 1,000 dates, each closed all day. Past and repeated ones do no harm, but
  count toward the 1,000.

Plans use only open minutes, and the margin, the limit, overruns and idle time all count those. Only
a batch of one job may pause at a closing. Changes of the clocks are followed up to the year 9999,
by the zone's rules as they were when the server started. Staff can still start and finish batches
while the shop is closed, but no plan counts on it.

### Environment variables

| Variable | Meaning |
|-|-|
| `STAFF_NAME`, `STAFF_PASSWORD` | Adds this member of staff, the first time that the name is seen. They change their password at /password |
| `STAFF_REMOVE` | Removes this member of staff for good, and ends their sessions. It can't be the name in `STAFF_NAME` |
| `MAIL_FROM` | The address that mail comes from |
| `SMTP` | The relay's `HOST:PORT`, which has to offer TLS. `log` prints mail instead, if only this machine can reach the server |
| `SMTP_LOGIN` | `user:password@HOST`, if the relay needs it |
| `TZ` | The shop's time zone. The default is the machine's |
| `SHOP`, `DATA` | The settings file (shop.json) and the data folder (data) |
| `HOST`, `PORT`, `HOSTS` | Where to listen (127.0.0.1 and 8080), and the names that the server answers to |
| `STET_BEHIND_PROXY` | `https` or `http`, behind a proxy. Without it, all customers there share one limit on uploads and repeats |

For a forgotten password, remove the account and add one under a new name, as with
`STAFF_REMOVE=pat STAFF_NAME=pat2 STAFF_PASSWORD='toner and glue'`. The old name can't be used again.
If the new account can't be added, as with a password of under 8 characters, nobody is removed. The
server then doesn't start, and says which setting is wrong.

### Backing up and restoring

The data folder holds the jobs, their artwork, the batches, the staff's accounts and any unsent mail.

1. To back up, stop the server with SIGTERM, which is what `kill` sends, and wait for it to exit.
2. Copy the whole data folder, as with `cp -a data backup`, and start the server again. Keep a copy of
   shop.json too, since it isn't in that folder.
3. To restore, stop the server and start it with `DATA` naming a copy of the backup. You don't need
   `STAFF_NAME`, since staff keep their passwords. Receipts open at the same links.

A restore loses whatever happened after the backup. That includes removals of staff, so repeat those.

### Routes

| Route | Who | What it does |
|-|-|-|
| `GET /`, `POST /jobs` | Anyone | The form, with the shop's hours and coming closed days, and its upload, which redirects to the receipt |
| `GET /jobs/:id` | Whoever has the link | The receipt, with the job's status and a form to order it again |
| `POST /jobs/:id/again` | Whoever has the link | Orders the job again with a new `quantity` and `due`, and redirects to the new job's receipt |
| `GET /queue` | Staff | The running batch, the waiting ones, when a closed shop opens, and any mail that has failed and is still unsent |
| `POST /batches/:id/start`, `POST /batches/:id/finish` | Staff | Marks a batch |
| `GET /jobs/:id/artwork`, `POST /jobs/:id/remove` | Staff | Downloads the artwork, or removes a waiting job |
| `GET /schedule.csv?day=2035-06-01` | Staff | A day's schedule. The default is today's |

## What's checked

To check it all, run `stet prove --thorough` and then `stet test --thorough --scripts`.

### What's proved

The proofs take the libraries' word for what the store, the files and the mail queue do. Most are
about one function, and it's mostly only tested that a route gives that function the right values.

**A plan** (src/batching.stet, src/schedule.stet, src/calendar.stet, src/press_work.stet).
- Every waiting job is in exactly one batch, with jobs of its own stock and finishing.
- A job's batch is planned to end at least the margin before it's due, or else no later than the job
  would in plain order. There are no more changeovers than in plain order.
- Each batch is planned exactly the open minutes that it needs. No batch of several jobs is planned
  to go over the limit or past a closing.
- No batch can be started but the plan's first.

Which minutes are open is only tested, and so are the queue page and the spreadsheet. That a job goes
ahead exactly when it may, and that batches are filled, is only tested, against a slow model.
Nothing is claimed of times after the year 11476.

**A working day** (src/replanning.stet), in a model of the planner's day that counts open minutes.
- Starting the first batch on time leaves the rest of the plan as it was.
- If plain order had a job on time and nothing is delayed, it stays on time when others are removed
  or a batch ends early.
- If plain order had it at least the margin early, it stays on time through overruns and idle time
  that add up to no more than the margin.

A new job, new settings, a longer delay or a batch that's marked finished late can still make it late.

**The stored data** (src/state.stet), for every route and background job, starting from an empty store.
- A job's order and artwork never change, and a started job stays in just one batch.
- A repeat has the artwork, file name, stock, finishing and address of its original, which is the job
  that was ordered again.
- One batch runs at a time. A batch only changes by being finished, and is only removed after that.

The server also checks these rules at every change. That a waiting job is only deleted when staff
remove it is only tested.

**Orders** (src/customers.stet, src/queue.stet, src/resending.stet).
- Nothing of an upload is stored unless the shop has its stock and its artwork is within the limit.
- A form that's sent again with the same `form_id` and details makes no second job while the first is
  stored.
- A repeat changes no other job. A new, good form for one makes a job just if today's settings allow
  it, it's due in the future, the queue has room and the artwork was found.

Reading the forms, finding the artwork, accepting a good upload and giving its job the right file are
only tested.

**Mail** (src/press_work.stet, src/done_mail.stet). Finishing a running batch queues one mail for each
of its jobs, in the same change, and finishing it again queues none. That each reaches the right
customer, and that no mail goes at any other time, is only tested.

**Privacy** (src/privacy.stet).
- Every route asks for a member of staff, apart from the form, the upload, the receipt, the repeat,
  the health check and those for signing in, signing out and changing a password.
- A receipt doesn't depend on any job's address, artwork or file name. Nor does whether a repeat is
  accepted, except for whether its artwork is on the disk and within the limit.

That other replies give nothing away, and that signing in works, is only tested. Nothing checks how
long a reply takes. Someone who has all the rest of an upload, including its `form_id`, can confirm a
guess at its address by sending it again.

**Removing staff** (src/main.stet). A removal comes before any request, and only once the server has
its port and any `STAFF_NAME` is on the staff. No route can remove an account. That the right account
goes, with its sessions, is only tested.

### What else is tested

The tests run the whole server through generated working days, and compare its pages and mail with a
separate model. They also cover crashes, disk faults, overlapping requests, the settings, refusals,
expiry, restoring a backup, and the largest artwork and queue.
