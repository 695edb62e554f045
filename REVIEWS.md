# Reviews

## 2027-01-07, at 12748eb

**No bug found.**

### What I tried, on the built server
- **Plans.** 60 drawn queues of 150 jobs, with drawn hours, closed days, margins and limits, in zones
  whose clocks change at midnight or by half an hour. The queue page and 128 days of spreadsheets
  agreed with a separate minute-by-minute model, and rules 1 to 3 and 11 held.
- **Input.** Odd quantities, due times, addresses, file names and settings files. Artwork at and over
  the limit, artwork that resembles the form's boundary, and an upload that took 70 s.
- **Callers.** Strangers and other sites on the staff's routes, one 50 MB form sent 40 times at once,
  the shared 120 tries, and a removed name spelled in five ways.
- **Data.** Restarts after 24 kills during uploads, repeats and removals had every accepted job and its
  artwork, and 15 more kills left no stray file. Data from the build before repeats opened, and its
  jobs were ordered again. The data folder may be a link. Artwork that was cut short, altered or
  missing was never sent as if whole.
- **Mail.** A TLS relay that refused, deferred or dropped 12 bad addresses, in 12 ways. The good mail
  behind them went within 3 s.
- **Size.** With 5,000 waiting jobs that all differ, the queue page took 0.6 s. A spreadsheet of
  60,000 jobs took 0.2 s. An expired batch of 5,000 was swept, and a repeat kept its shared file.

There was no browser, so the pages were only read as text.

### For the owner to decide
1. **Should a customer be told that their due time can't be met?** The queue page marked a new job
   late by 50 minutes, while its receipt said only "Your job is in the queue", with the due time.
2. **Should a link be enough to order in someone's name?** With only a receipt's link, I ordered
   1,000,000 copies for ann@example.com, due in three minutes. Ann isn't mailed until it's printed, and
   the queue page shows it as an ordinary job of hers. It became the only batch that could be started.
   A link can't be withdrawn once its job has been started, unless finished jobs expire.
3. **Should a customer hear when their job is removed?** No mail goes, and the receipt then says
   "it wasn't found. Go back to try again", as for a mistyped link. It's the same once a job expires,
   though the receipt said to keep the link.
4. **Should a repeat be refused after a change of the settings?** This is NOTES.md's open question.
   With its stock dropped, or its artwork over a lowered limit, the receipt's form gets "stock: isn't
   one that the shop has" or "artwork: is over 1000 bytes". The form has neither field.
5. **Should two refusals be put into words?** The 121st try in an hour gets a page whose only reason
   is "too_many", and a wrong password gets "bad_password".

Two gaps that the owner has already accepted are as NOTES.md gives them. An urgent job that comes
just after a batch starts can be late, and a form that's resent in a new time zone makes a second job.

### Noticed, and harmless
- NOTES.md says that a mail whose address the relay won't take is given up at once. That's so for a
  plain 550, 5.1.1 or 5.1.3. After 504 5.5.2 or 554 5.7.1 it's listed as still being tried.
- A due time of `17:00:60` becomes 17:01. In Tokyo's zone, `9999-12-31T24:00` is shown as 15:00.
