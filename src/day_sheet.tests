import server/scenarios { TestClient, anonymous, move_clock, send_sigterm, start }
import ./scenes { Upload, operator, send_mixed_jobs, shown_batches, with_server }

data Row is csv.Csv { job: Int, batch_ends: Text, artwork: Text }

fn download(client: TestClient, query: Str = "") -> List<Row> {
  csv.decode<Row>(client.get("/schedule.csv{query}").body, ',')
}

test "the sheet has the day's finished, running and waiting jobs, in order" with scenarios {
  with_server(() => {
    send_mixed_jobs()
    _ = Upload { email: "di@example.com", finishing: "binding", due: "2027-03-01T18:00" }.send()
    pat = operator()
    batches = shown_batches(pat.get("/queue"))
    _ = batches[0].mark(pat, "start")
    move_clock(3h)
    _ = batches[0].mark(pat, "finish")
    _ = batches[1].mark(pat, "start")

    reply = pat.get("/schedule.csv")
    expect reply.header("content-disposition").contains("schedule-2027-03-01.csv")
    expect reply.body.replace("\"", "").trim_prefix("\u{feff}").lines() == [
      "batch,status,stock,finishing,changeover,batch_starts,batch_ends,job,customer,artwork,quantity,run_minutes,due,late",
      "1,finished,gloss,folding,yes,2027-03-01 09:00,2027-03-01 12:00,1,ann@example.com,flyer.pdf,30,30,2027-03-01 11:30,yes",
      "1,finished,gloss,folding,no,2027-03-01 09:00,2027-03-01 12:00,3,cy@example.com,flyer.pdf,30,30,2027-03-01 17:00,no",
      "2,running,matte,folding,yes,2027-03-01 12:00,2027-03-01 13:11,2,bo@example.com,flyer.pdf,30,60,2027-03-01 12:00,yes",
      "3,waiting,gloss,binding,yes,2027-03-01 13:11,2027-03-01 13:51,4,di@example.com,flyer.pdf,30,30,2027-03-01 18:00,no",
    ]

    move_clock(24h)
    expect download(pat).map(row => row.job) == [2, 4]
    expect download(pat, "?day=2027-03-01").map(row => row.job) == [1, 3, 2]
    expect download(pat, "?day=2027-02-28").is_empty()
    expect anonymous().get("/schedule.csv").status() == 401
  })
}

test "a day runs from the shop's midnight, and has each batch that's on the press in it"
    with scenarios {
  with_server(() => {
    send_sigterm()
    start(["TZ=JST-9"])  // It's 18:00 there.
    _ = Upload { quantity: "349", due: "2027-03-05T10:00" }.send()
    _ = Upload { quantity: "1440", due: "2027-03-05T11:00", finishing: "binding" }.send()

    pat = operator()
    expect download(pat).map(row => row.job) == [1]
    expect download(pat)[0].batch_ends == "2027-03-02 00:00"
    expect download(pat, "?day=2027-03-02").map(row => row.job) == [2]
    expect download(pat, "?day=2027-03-03").map(row => row.job) == [2]
    expect download(pat, "?day=0000-01-01").is_empty()
    for day in ["2027-02-30", "9999-12-31"] {
      expect pat.get("/schedule.csv?day={day}").status() == 400
    }
  })
}

test "a file's name can't run as a formula" with scenarios {
  with_server(() => {
    _ = Upload { file_name: "=1+1" }.send()
    expect download(operator())[0].artwork == "'=1+1"
  })
}
