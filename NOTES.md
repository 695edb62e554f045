# Notes

## Open questions
**May the program keep its one call to `server/blobs`, or should rule 15 change?** A repeat checks that its own job's file can be read, and no documented means can tell it that. `server/attachments` only reads a file by sending it as the reply. Its page says that the files are in DATA/blobs, but not which is a job's, or how one is laid out. So the call is still there, alone in src/artwork_file.stet, and package.stet keeps that module out of every other file. The choices are:
- **Keep it.** Every answer stays as it is, but the next programmer can't look the call up, and `grade notes` remarks on it.
- **Drop the check, and rule 15.** A repeat whose artwork has been lost is then accepted, and staff find out when its download gets 503.
- **Store new artwork in files of the program's own.** That needs only documented calls, but changes the stored data, and the program would have to clean up after deletions and crashes itself. Jobs from before the change couldn't be checked.

Searching the folder for the same bytes won't do. It would depend on the undocumented layout, and would take another job's copy for the one that's lost.

## Rules that must always hold
1. Batching never makes my job finish after its due time, if it would have been on time in plain due-time order, worked in opening hours. That stays so if another job is removed, or a batch ends early. It's judged on the queue as it stands, since no plan can allow for every later upload, or for delays beyond the margin.
2. Every waiting job is in exactly one batch of the schedule, every started job is in exactly one started batch, and no job is printed twice.
3. The batched schedule never has more changeovers than plain due-time order.
4. An upload or a repeat whose artwork is too large, or whose stock is unknown, is refused, and nothing of it is stored.
5. A job that the shop has accepted keeps its artwork for as long as the job exists.
6. I'm mailed when my job's batch is finished, and not before.
7. Only staff see the queue, my address and my artwork, or work the press.
8. If plain order would finish my job at least the margin early, and no new job comes, it's on time through overruns and idle time that add up to no more than the margin. All of those count open minutes.
9. No batch of several jobs is planned to take more open minutes than the limit, counting its changeover.
10. Someone who has been removed can't see or do anything that's for staff.
11. Every waiting batch is planned exactly the open minutes that it needs, and no batch of several jobs is planned across a closing.
12. My repeat has exactly the artwork, stock, finishing and address of the job that I ordered again.
13. Ordering again never changes the original job's order, or whether it's waiting, on the press or done.
14. A start that's refused removes nobody.
15. No repeat is accepted while its artwork is missing.

## Other rules

### Orders
- An order has an email address, which nobody confirms, one finishing, a quantity of 1 to 1,000,000, and artwork that may be any file but an empty one.
- A due time has to be in the future, but is accepted even if it can't be met. It's on the shop's clock unless it has an offset, and its seconds are dropped. In a change of the clocks, it takes its earlier reading.
- Every receipt has a form to order its job again, and says to keep its link for that. A repeat takes only a quantity and a due time from that form, and ignores other fields and files. They start as the original job's quantity and no time. It's a job of its own, with the next number, today's rate and the original's file name. A body of over 64 KiB gets 413.
- An upload or a repeat gets one refusal, by today's settings, and then uses no job's number. In order, that's 400 for an unknown stock or another bad detail of the order, 413 for artwork over the limit, 400 for a due time that has gone by, 409 if 5,000 jobs are waiting, and 503 for a repeat whose artwork's file is missing or can't be read. The owner accepts that whoever has the link learns those two things about the artwork.
- One IP address may try 120 uploads and repeats an hour between them, and then gets 429.
- Each load of a form has a new hidden `form_id`. A form that's sent again unchanged leads to the job that it has already made, while that's stored, and gets none of the last three refusals above. In a new time zone it has another due time, and makes a second job. A repeat's `form_id` only matches repeats of the same job, or whoever has the link could confirm a guess at the address or the artwork.
- The order form shows the week's hours if they're set, and each closed day from today until 60 days after it, both included.

### Refusals
- Every refusal's page gives its reason in plain words. A wrong name and a wrong password get the same page. A 429 says to try again later, and no 404 says to try again. The page for missing artwork links to the order form.
- Where there's no job, a receipt's link and its form get 404 and one page, whether the job was removed, has expired or never was, and even if the form has already made a repeat. The page says to ask the shop, and links to the order form.

### Planning
- Plain order is by real due time, even between jobs that are due in the same closing. A job is marked late just if its batch ends after that time, even if the shop has been closed since the batch's planned end.
- Only the next job with the press's stock and finishing may go ahead of its turn, so jobs of one kind never pass each other.
- A job is never split, and is finished when its whole batch is. So a batch ends before a job that its other jobs can't wait for, or that would take it over the limit or past a closing. That job begins a later batch, and no shorter one takes its place.
- A waiting batch starts as its first open minute begins, and ends as its last one ends. The queue page marks each one that will pause at a closing.
- The press keeps its setup from one batch to the next, and through a closing. Its very first batch costs a changeover.
- A minute is open if the shop's clock, as it begins, is in a span, on a day that isn't closed. So an hour that the clocks repeat counts twice, and one that they skip doesn't count. Spans that touch, even at midnight, have no closing between them.
- The schedule is planned afresh at each look, by today's settings, from the first open minute after the present time and the running batch's expected end. A job's run minutes are rounded up. A batch that has overrun is taken to be about to end. A job whose stock has been dropped stays in the queue, at the rate from when it was ordered.

### The press
- A start gets 409 if the next batch's jobs have changed since the page was loaded. Repeating a start or a finish changes nothing, and neither can be undone.
- A started batch keeps its jobs and its planned end until it's finished or overruns, even if an urgent job comes, the settings change or it was started while the shop was closed.
- A day's spreadsheet has the started batches that are on the press at any time in that day, open or closed, and the waiting ones that have an open minute in it.

### Mail
- Mail goes as soon as a batch is finished, at any hour. None goes when staff remove a job. A crash while one is being sent may send it twice.
- A mail that can't be sent is tried for three days, and then logged as given up. It's only given up at once if the relay's code means a bad recipient or message, as a plain 550 does. After any other refusal of its address, such as 504 or 554, it's retried.
- The queue page lists up to 100 mails that have failed and are still unsent, and says if there are more. Each has its job's number, its address, and whether it's still being tried, and those that are come first. One is listed until it's sent, or for 30 days after it was given up, even if its job has been deleted. While the relay is down, only a few are tried at a time, and the rest aren't listed yet.

### Staff
- A name's case doesn't count, nor do spaces around it. The last member of staff can be removed like any other, and removing a name that nobody has only logs a warning.
- With `STAFF_REMOVE` set, a `STAFF_NAME` that isn't on the staff and can't be added stops the start, even if there's nobody to remove. If the password is wrong too, that's the setting that's named. Without `STAFF_REMOVE`, it only logs a warning, though a malformed name or a bad password stops a shop that has no staff.
