# Notes

## Open questions
None.

## Rules that must always hold
1. Batching never makes my job finish after its due time, if it would have been on time in plain due-time order, worked in opening hours. That stays so if another job is removed, or a batch ends early. It's judged on the queue as it stands, since no plan can allow for every later upload, or for delays beyond the margin.
2. Every waiting job is in exactly one batch of the schedule, every started job is in exactly one started batch, and no job is printed twice.
3. The batched schedule never has more changeovers than plain due-time order.
4. An upload or a repeat whose artwork is too large, or whose stock is unknown, is refused, and nothing of it is stored.
5. A job that the shop has accepted keeps its artwork for as long as the job exists.
6. I'm mailed when my job's batch is finished, and not before.
7. Only staff see the queue, my address and my artwork, or work the press.
8. If plain order would finish my job at least the margin early, and no new job comes, it's on time through overruns and idle time that add up to no more than the margin. All of those count open minutes.
9. No batch of several jobs is planned to take more open minutes than the limit, counting its changeover.
10. Someone who has been removed can't see or do anything that's for staff.
11. Every waiting batch is planned exactly the open minutes that it needs, and no batch of several jobs is planned across a closing.
12. My repeat has exactly the artwork, stock, finishing and address of the job that I ordered again.
13. Ordering again never changes the earlier job's order, or whether it's waiting, on the press or done.
14. A start that's refused removes nobody.
15. No repeat is accepted while its artwork is missing.

## Other rules
- The form also asks for an email address. Nobody confirms it or the order, and customers have no accounts.
- Every job has one of the three finishings.
- A quantity is 1 to 1,000,000. Artwork may be any kind of file, but not an empty one.
- A due time has to be in the future, but is accepted even if it can't be met. The queue then marks the job late.
- A due time is on the shop's clock unless it has an offset, and its seconds are dropped. In a change of the clocks, it takes its earlier reading.
- One IP address may try 120 uploads and repeats an hour between them, and then gets 429. With 5,000 jobs waiting, either gets 409.
- A form that's sent again unchanged, with the same hidden `form_id`, leads to the first job and makes no other, even after its due time. Once that job has been deleted, it's a new form.
- A resent form is read by the current settings. If its stock has been dropped or its artwork is now too large, it's refused, though its first job stands. In a new time zone it has another due time, and makes a second job.
- Every receipt has an "Order this again" form, and says to keep its link for that. The form asks only for a quantity, which starts as that job's, and a due time, which starts empty. Both are checked as on the order form, and other fields and files are ignored. A body of over 64 KiB gets 413.
- A repeat is a job of its own, with the next number, today's rate and the earlier job's file name. It keeps its artwork when the earlier job is deleted.
- A repeat whose stock has been dropped gets 400, and one whose artwork is over a lowered limit gets 413, as an upload would. The owner accepts that this tells whoever has the link that the artwork is over the limit.
- A repeat that would otherwise make a job gets 503 if its artwork's file is missing, or its start can't be read, and nothing is stored. So every other refusal comes first, and a resent form still leads to the repeat that it has already made. The page says that the shop can't find the artwork, and links to the order form. Whoever has the link may learn that.
- A receipt's form is resent by the same rules as the order form, and each load of the receipt has a new `form_id`. That id only leads to a repeat of the same job. It never matches an upload or another job's repeat, which would let whoever has the link confirm a guess at the address or the artwork.
- Once a job has been deleted, its form gets 404, whatever is in it, and even if it has already made a repeat.
- Where there's no job, a receipt's link and its form get 404 and one page, whether the job was removed, has expired or never was. It says that the shop may have removed the job or deleted it once it was finished, says to ask the shop, and links to the order form. No 404's page says to try again.
- Every refusal's page gives its reason in plain words. At sign-in, a wrong name and a wrong password get the same page. Any 429 says that there have been too many tries, and to try again later.
- A job is finished when its whole batch is. So a batch is cut in two, with no changeover between, where its first jobs can't wait for its last.
- A job's batch is planned to end at least the margin before the job is due, or else no later than the job would end in plain order. So a job that's late anyway is never delayed.
- Plain order is by real due time, even between jobs that are due in the same closing, and the margin doesn't change it. A job is only marked late if its batch ends after its real due time.
- A minute is open if the shop's clock, as it begins, shows a time from a span's start until just before its end, on a day that isn't closed. So an hour that the clocks repeat counts twice, and one that they skip doesn't count. Spans that touch, even at midnight, have no closing between them.
- A span is written as HH:MM-HH:MM, with two digits in each part. A repeated date counts toward the 1,000 closed days.
- Runs and changeovers use only open minutes. A batch starts as its first one begins, and ends as its last one ends. A batch of one job may pause at a closing, and goes on at the next opening with no new changeover.
- The job that would take a batch over the limit, or past a closing, begins a later batch, with no changeover if it follows directly. No shorter job takes its place. A job is never split, so a longer one is a batch by itself.
- A job goes ahead of its turn if each job that it passes would then, with no more batching, either keep its margin or end no later than in plain order from the start of that batch. Only the next job with the press's stock and finishing is tried, so jobs of one kind never pass each other.
- Jobs that are due in the same minute are in plain order by their arrival.
- The press keeps the last batch's setup, even overnight. Its very first batch costs a changeover.
- The schedule is planned afresh at each look, from the first open minute after the present time and the running batch's expected end. A batch that has overrun is taken to be about to end.
- Only the next batch can be started. A start gets 409 if the next batch's jobs have changed since the page was loaded. Repeating a start or a finish changes nothing, and neither can be undone.
- A started batch isn't interrupted, even for an urgent job that comes later.
- Batches can be started and finished while the shop is closed, and their mail goes at once. A plan never counts on that, so a batch that's started then keeps its planned end until it's finished or overruns.
- A batch that's marked finished after its job's due time is late, even if the shop has been closed since its planned end.
- New rates, margins, limits and hours apply to waiting jobs from the next start, and leave a running batch alone. A job whose stock has been dropped stays in the queue, at the rate from when it was ordered.
- A customer isn't mailed when staff remove their job.
- A mail that can't be sent is tried for three days, and then logged as given up. One whose address the relay won't take is given up at once. A crash while one is being sent may send it twice.
- The queue page lists each mail that has failed and is still unsent, with its job's number, its address, and whether it's still being tried or was given up. A mail leaves the list once it's sent, or 30 days after it was given up. With over 100, the page shows 100 and says that there are more. Those that are still being tried come first, and one stays listed even if its job has been deleted.
- While the relay is down, only a few mails are tried at a time. One that's waiting for its first try hasn't failed, so it isn't listed yet.
- `STAFF_REMOVE` removes an account for good, and ends its sessions, before any request is answered. If nobody has that name, the server logs a warning and starts. If it's the name in `STAFF_NAME`, the server doesn't start, and changes nothing.
- With both `STAFF_REMOVE` and `STAFF_NAME` set, the server doesn't start unless `STAFF_NAME` is on the staff or can be added, even if there's nobody to remove. It names `STAFF_PASSWORD` if that's wrong, and otherwise `STAFF_NAME`. Without `STAFF_REMOVE`, a name that can't be added only logs a warning, though a malformed name or a bad password stops a shop that has no staff.
- A name's case doesn't count, nor do spaces around it. A removed name can't be added again, and the last member of staff can be removed like any other.
- A day's spreadsheet has the started batches that are on the press at any time in that day, open or closed, and the waiting ones that have an open minute in it. So one that runs past midnight is in both days'.
- While the shop is closed, the queue page says so, and when it next opens. It marks each waiting batch that will pause.
- The order form shows the week's hours if they're set, and each closed day from today until 60 days after it, both included. Orders are taken at any hour.
