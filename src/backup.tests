// Backing up and restoring the shop, as README.md describes it.
import server/scenarios { anonymous, main_host, remove_file, send_sigterm, start, write_file }
import ./scenes { Repeat, Upload, mark_first_batch, operator, with_server }

// Copies the data folder, and deletes the original's files.
fn move_data_to(folder: Str) {
  files = main_host().edit_disk(disk => disk.files.entry_list())
  for file in files {
    rest = file.key.strip_prefix("data/") else continue
    write_file("{folder}/{rest}", file.value)
    remove_file(file.key)
  }
}

test "a copy of the stopped server's data folder has the whole shop" with scenarios {
  with_server(() => {
    forms =
      ["folding", "binding"].map(finishing => Upload { finishing, artwork: "art for {finishing}" })
    receipts = forms.map(form => form.send().header("location"))
    mark_first_batch(operator(), ["start"])

    send_sigterm()
    move_data_to("backup")
    start(["DATA=backup", "STAFF_NAME="])

    pat = operator()
    for at, status in ["on the press", "in the queue"] {
      expect anonymous().get(receipts[at]).contains(status)
      expect pat.get("{receipts[at]}/artwork").body == forms[at].artwork
    }

    repeat = Repeat { receipt: receipts[0] }.send()
    expect anonymous().get(repeat.header("location")).contains("Job 3")
  })
}
