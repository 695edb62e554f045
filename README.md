# Print Shop Batcher

An HTTP service for a small print shop. Customers upload jobs through a web form. The operator's
queue page groups them into batches of one stock and finishing, which saves changeovers without
pushing a job past its due time. Customers are mailed when their batch is finished, and staff can
download a day's schedule as CSV. NOTES.md has the open questions and the finer rules.

## Running it

    stet build
    STAFF_NAME=pat STAFF_PASSWORD='ink and paper' MAIL_FROM=shop@example.com SMTP=log tmp/main

Customers use http://127.0.0.1:8080/, and staff use http://127.0.0.1:8080/queue. Or from a shell:

    echo 'some artwork' > /tmp/flyer.pdf
    curl -L 127.0.0.1:8080/jobs -F artwork=@/tmp/flyer.pdf -F stock=gloss-170 -F finishing=folding \
      -F quantity=500 -F due=2035-06-01T17:00 -F email=ann@example.com
    curl -c /tmp/cookies 127.0.0.1:8080/login -d name=pat -d 'password=ink and paper'
    curl -b /tmp/cookies 127.0.0.1:8080/schedule.csv

shop.json is read at startup. It has `copies_per_hour` for each stock, `changeover_minutes` and
`max_artwork_bytes` (at most 500 MB). If you add `keep_finished_days`, finished jobs and their
artwork are deleted after that long. Otherwise they're kept forever.

| Variable | Meaning |
|-|-|
| `STAFF_NAME`, `STAFF_PASSWORD` | Adds this member of staff, the first time that the name is seen. They change their password at /password |
| `MAIL_FROM` | The address that mail comes from |
| `SMTP` | The relay's `HOST:PORT`, which has to offer TLS. `log` prints mail instead |
| `SMTP_LOGIN` | `user:password@HOST`, if the relay needs it |
| `TZ` | The shop's time zone. The default is the machine's |
| `SHOP`, `DATA` | The settings file (shop.json) and the data folder (data) |
| `HOST`, `PORT`, `HOSTS` | Where to listen (127.0.0.1 and 8080), and the names that the server answers to |

| Route | Who | What it does |
|-|-|-|
| `GET /`, `POST /jobs` | Anyone | The form, and its upload, which redirects to the receipt |
| `GET /jobs/:id` | Whoever has the link | The receipt, with the job's status |
| `GET /queue` | Staff | The running batch and the waiting ones |
| `POST /batches/:id/start`, `POST /batches/:id/finish` | Staff | Marks a batch |
| `GET /jobs/:id/artwork`, `POST /jobs/:id/remove` | Staff | Downloads the artwork, or removes a waiting job |
| `GET /schedule.csv?day=2035-06-01` | Staff | A day's schedule. The default is today's |

## What's checked

**Proved** of the planner, for any list of jobs and any state of the press:
- A job's batch ends by its due time, or else no later than the job would in plain due-time order.
  So a job that plain order finishes on time is on time.
- Every job is in exactly one batch, whose jobs all have the same stock and finishing.
- There are no more changeovers than in plain due-time order.
- Each batch's times add up from its jobs' run minutes and its changeover. Run minutes are the
  quantity at the given rate, rounded up.

Also proved: the upload route stores no file until its size has passed the check against the limit
and the form has been read with a known stock. The routes in the table that say Staff ask for a
member of staff.

**Checked on every change to the data:** a job keeps its order and its artwork, a started job stays
in its batch, a finished batch doesn't change, and the press runs one batch at a time.

**Only tested:**
- That the planner saves changeovers at all (it doesn't always find the fewest), how it breaks ties,
  and that starting the first batch leaves the rest of the plan as it was.
- Giving the planner the stored jobs, rates and state of the press, and showing its answer on the
  page and in the spreadsheet.
- That a refused upload leaves nothing on the disk, that accepted jobs and queued mail outlast
  crashes and disk faults, and that mail goes out only for a finished batch.
- Signing in, removing jobs, requests that overlap, and the largest artwork and queue.
