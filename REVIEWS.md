# Reviews

## 2027-01-07, at 12748eb

**No bug found.**

### What I tried, on the built server
- **Plans.** 60 drawn queues of 150 jobs, with drawn hours, closed days, margins and limits, in zones
  whose clocks change at midnight or by half an hour. The queue page and 128 days of spreadsheets
  agreed with a separate minute-by-minute model, and rules 1 to 3 and 11 held.
- **Input.** Odd quantities, due times, addresses, file names and settings files. Artwork at and over
  the limit, artwork that resembles the form's boundary, and an upload that took 70 s.
- **Callers.** Strangers and other sites on the staff's routes, one 50 MB form sent 40 times at once,
  the shared 120 tries, and a removed name spelled in five ways.
- **Data.** Restarts after 24 kills during uploads, repeats and removals had every accepted job and its
  artwork, and 15 more kills left no stray file. Data from the build before repeats opened, and its
  jobs were ordered again. The data folder may be a link. Artwork that was cut short, altered or
  missing was never sent as if whole.
- **Mail.** A TLS relay that refused, deferred or dropped 12 bad addresses, in 12 ways. The good mail
  behind them went within 3 s.
- **Size.** With 5,000 waiting jobs that all differ, the queue page took 0.6 s. A spreadsheet of
  60,000 jobs took 0.2 s. An expired batch of 5,000 was swept, and a repeat kept its shared file.

There was no browser, so the pages were only read as text.

### For the owner to decide
1. **Should a customer be told that their due time can't be met?** The queue page marked a new job
   late by 50 minutes, while its receipt said only "Your job is in the queue", with the due time.
2. **Should a link be enough to order in someone's name?** With only a receipt's link, I ordered
   1,000,000 copies for ann@example.com, due in three minutes. Ann isn't mailed until it's printed, and
   the queue page shows it as an ordinary job of hers. It became the only batch that could be started.
   A link can't be withdrawn once its job has been started, unless finished jobs expire.
3. **Should a customer hear when their job is removed?** No mail goes, and the receipt then says
   "it wasn't found. Go back to try again", as for a mistyped link. It's the same once a job expires,
   though the receipt said to keep the link.
4. **Should a repeat be refused after a change of the settings?** This is NOTES.md's open question.
   With its stock dropped, or its artwork over a lowered limit, the receipt's form gets "stock: isn't
   one that the shop has" or "artwork: is over 1000 bytes". The form has neither field.
5. **Should two refusals be put into words?** The 121st try in an hour gets a page whose only reason
   is "too_many", and a wrong password gets "bad_password".

Two gaps that the owner has already accepted are as NOTES.md gives them. An urgent job that comes
just after a batch starts can be late, and a form that's resent in a new time zone makes a second job.

### Noticed, and harmless
- NOTES.md says that a mail whose address the relay won't take is given up at once. That's so for a
  plain 550, 5.1.1 or 5.1.3. After 504 5.5.2 or 554 5.7.1 it's listed as still being tried.
- A due time of `17:00:60` becomes 17:01. In Tokyo's zone, `9999-12-31T24:00` is shown as 15:00.

## 2027-01-07, at 2488a42

**No bug found.** This review looked where the one above didn't, and that one's questions still stand.

### What I tried, on the built server
- **Staff and customers at once.** Six of each uploaded, repeated, removed, started and finished for
  25 s. Each of the 3,343 jobs that weren't removed was printed once, had its own artwork, and got one
  mail at its own address.
- **Accounts and browsers.** Changing a password, signing out, old sessions, odd names and passwords,
  and stale cookies. A browser's headers, direct and behind a proxy. Forged `X-Forwarded-For` headers
  and neighboring IPv6 addresses didn't get around the 120 tries.
- **Forms.** Ones that were cut short, chunked or had a field twice, and odd days for the spreadsheet.
  500 MB of line ends, dashes or near-boundaries took under 2 s, and came back the same. So did a
  download that was resumed, and one whose job was removed meanwhile.
- **Storage.** Writes that fail for lack of room got 507, and lost no accepted job. A second server on
  the same data didn't start, nor did one whose journal was damaged after a clean stop.
- **Mail.** Addresses and stocks that aren't ASCII, a wrong `SMTP_LOGIN` and a relay without TLS that
  were then mended, a relay that hangs on some addresses, and SIGTERM in the middle of sending.
- **Time.** Plans in 556 of the machine's zones agreed with a separate model, over most of a year.
  I also worked a queue on the real clock, through a closing, midnight, a kill and an overrun.
- **Size.** With 5,000 jobs in orders that are slow to plan, and stock names of 100 bytes, the queue
  page, the spreadsheet and a start each took under 1 s.

There was still no browser, so the pages were only read as text.

### For the owner to decide
1. **Should a busy queue be batched harder, when that would get every job out on time?** NOTES.md says
   that such a queue "saves fewer changeovers than it could". That can cost due times as well.
   - Use the supplied settings, with the press free at 09:00 on a Friday. Order a 5-minute job in each
     of the nine pairs of stock and finishing, and go round three times. All 27 are due at 14:00.
   - Nine batches would end at 13:30, and leave every job its margin.
   - The plan has 18 changeovers and ends at 15:45, with jobs 22 to 27 late. Staff can't start the
     batches in any other order. No rule is broken, since plain order has those jobs late too.
2. **Should `STAFF_REMOVE` go ahead when the new account can't be added?** I followed README.md's steps
   for a forgotten password, with `STAFF_PASSWORD=toner`, which is too short. The server logged a
   warning, removed pat for good, and went on taking orders with nobody able to sign in. A restart
   with a longer password mended it.
3. **Should a job whose artwork has been lost be ordered again?** With the artwork's folder empty, as
   when its disk isn't mounted, the server started with no warning. Staff got 503 for a job's artwork,
   but a repeat of that job was accepted.
4. **Should a mail that the relay can't carry be caught on the form?** zoë@example.com is accepted, and
   the receipt promises a mail. If the relay lacks SMTPUTF8, it's given up at once. The queue page
   lists it, but no mail that has been given up can be sent again.

### Noticed
- If the journal is cut short after a kill, the store takes it for an unfinished write. With half of it
  gone, the server started with 43 of 100 jobs, and logged only that it had dropped 177 bytes. The
  server also logs that it knows of no backup, and README.md doesn't say how to make one.
- After 600 wrong passwords for pat from many addresses, the right one got 429 at a new address, and
  worked 10 s later. That's the library's limit. Sessions, and an address that had signed in, still worked.
- If a file's whole name is a space, its link on the queue page has nothing to click.
