// Gives the real main gradebooks that earlier versions saved.
import server/scenarios { read_file, run_command, write_file }
import ./scenes { with_sample }

test "a gradebook from before there were dates opens, and can be given one" with scenarios {
  with_sample(() => {
    write_file(
      "c/gradebook.json",
      `{"students":{"ann":{"entries":{"hw1":{"submissions":[[1,{"handed_in":"2027-01-19 10:00","mark":80.00}]]}},"standing":{"places":{"hw1":{"days":4,"score":80000000}},"days_left":1,"total":16.00}}},"last_batch":1,"outbox":[],"unreported":[]}`,
    )
    expect run_command("update c").stdout == "Read 0 new records.\nNobody's standing changed.\n"

    _ = run_command("update c --as-of 2027-02-10T23:59")
    expect read_file("c/notes/002/ann.txt")?.contains("Your total went from 16% to 80%.") == true
  })
}
