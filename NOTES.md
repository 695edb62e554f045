# Notes

## Open questions
- **When is the press open?** The spec gives no hours, so the schedule takes the press to run day and night. In a shop that closes, a job that's due at opening time could be planned for the night before: at 15:00, ten hours of work that's due in three weeks can go ahead of a 20-minute job that's due at 09:30 tomorrow.
- **When is a job finished?** Here it's when its whole batch is, since that's when the customer is told. So a batch is cut in two, with no changeover between, where its first jobs can't wait for its last.
- **What does rule 1 promise when the day goes wrong?** Batching uses up a job's spare time. So an overrun, an idle press or an urgent new job can make it late, where a shop that had never batched would still have had it on time. Here each new plan is only compared with plain order from then on, and no margin is kept. So a job that plain order would finish seven hours early can be planned to end on its due minute, and a two-minute overrun then makes it late. Should the shop set a margin?
- **How long may one batch hold the press?** Here there's no limit, and a started batch can't be stopped. Ten one-hour jobs that are due in three weeks make one batch, so a five-minute job that arrives just after it starts waits ten hours, where plain order would have kept it for one.
- **May batching delay a job that's late anyway?** The spec allows it. Here it never does, so a shop that's far behind saves fewer changeovers than it could.
- **May the operator start a batch out of turn?** Here only the next one, since any other could make a job late.
- **Is there a job with no finishing?** The spec lists three kinds, and the form takes only those.
- **How does someone stop being staff?** Here they can't be removed, and a forgotten password can't be reset. A new `STAFF_NAME` adds an account, and the old one still sees every address and artwork.
- **What if a stranger floods the form?** Nobody confirms an order. At 120 uploads an hour, one address can fill the queue in two days, with up to 5,000 files of the largest size. Staff can only remove jobs one by one.
- **Should a resent form outlast a change of the settings?** Here it's read by the new ones. If its stock has been dropped or its artwork is now too large, rule 4 refuses it, though its first job stands. In a new time zone it has another due time, and makes a second job.
- **Should staff be told of a mail that wasn't sent?** Here it's only in the log.

## Rules that must always hold
1. Batching never makes my job finish after its due time, if it would have been on time in plain due-time order. That stays so if another job is removed, or a batch ends early.
2. Every waiting job is in exactly one batch of the schedule, every started job is in exactly one started batch, and no job is printed twice.
3. The batched schedule never has more changeovers than plain due-time order.
4. An upload whose artwork is too large, or whose stock is unknown, is refused, and nothing of it is stored.
5. A job that the shop has accepted keeps its artwork for as long as the job exists.
6. I'm mailed when my job's batch is finished, and not before.
7. Only staff see the queue, my address and my artwork, or work the press.

## Other rules
- The form also asks for an email address, which nobody confirms. Customers have no accounts.
- A quantity is 1 to 1,000,000. Artwork may be any kind of file, but not an empty one.
- A due time has to be in the future, but is accepted even if it can't be met. The queue then marks the job late.
- A due time is on the shop's clock unless it has an offset, and its seconds are dropped. In a change of the clocks, it takes its earlier reading.
- One IP address may try 120 uploads an hour, and then gets 429. With 5,000 jobs waiting, an upload gets 409.
- A form that's sent again unchanged, with the same hidden `form_id`, leads to the first job and makes no other, even after its due time. Once that job has been deleted, it's a new form.
- A job goes ahead of its turn only if each job that it passes would still be on time with no more batching. So a long queue with little time to spare saves fewer changeovers than it could.
- Jobs that are due in the same minute are in plain order by their arrival.
- The press keeps the last batch's setup, even overnight. Its very first batch costs a changeover.
- The schedule is planned afresh at each look, from the next whole minute or the running batch's expected end. A batch that has overrun is taken to be about to end.
- A start gets 409 if the next batch's jobs have changed since the page was loaded. Repeating a start or a finish changes nothing, and neither can be undone.
- A started batch isn't interrupted, even for an urgent job that comes later.
- A new rate applies to waiting jobs. One whose stock has been dropped stays in the queue, at the rate from when it was ordered.
- A customer isn't mailed when staff remove their job.
- A mail that can't be sent is tried for three days, and then logged as given up. One whose address the relay won't take is given up at once. A crash while one is being sent may send it twice.
- A day's spreadsheet has the batches that are on the press at any time in that day, so one that runs past midnight is in both days'.
