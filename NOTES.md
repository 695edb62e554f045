# Notes

## Open questions
- **When is the press open?** The spec gives no hours, so the schedule takes the press to run day and night. In a shop that closes, a job that's due at opening time could be planned for the night before.
- **When is a job finished?** Here it's when its whole batch is, since that's when the customer is told. So a batch is cut in two, with no changeover between, where its first jobs can't wait for its last.
- **May batching delay a job that's late anyway?** The spec allows it. Here it never does, so a shop that's far behind saves fewer changeovers than it could.
- **May the operator start a batch out of turn?** Here only the next one, since any other could make a job late.
- **Is there a job with no finishing?** The spec lists three kinds, and the form takes only those.

## Rules that must always hold
1. Batching never makes my job finish after its due time, if it would have been on time in plain due-time order.
2. Every waiting job is in exactly one batch of the schedule, and no job is printed twice.
3. The batched schedule never has more changeovers than plain due-time order.
4. An upload whose artwork is too large, or whose stock is unknown, is refused, and nothing of it is stored.
5. A job that the shop has accepted keeps its artwork for as long as the job exists.
6. I'm mailed when my job's batch is finished, and not before.
7. Only staff see the queue, my address and my artwork, or work the press.
