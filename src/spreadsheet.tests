import server/scenarios { anonymous }
import ./main { play }
import ./reporting { amend }
import ./sample_dam { sample_dam }

test "the file has every reading and how it compares, and is only for those who are signed in"
    with scenarios {
  play(() => {
    dam = sample_dam()
    _ = amend(dam.ann, dam.latest, it => {
      it.entries[0].is_cloudy = true
      it.entries[0].note = "=1+1"
    })

    rows = csv.rows(dam.ann.get("/readings.csv").body, ',').map(cells => cells.join("|"))
    expect rows.size == 13
    expect rows[4]
      == "Toe|2027-02-04 08:00|ann|210.00|12.00|||0|no comparison|no|Accepted as normal|"
    expect rows[5]
      == "Toe|2027-02-10 08:00|ann|200.10|11.00|3.60|5.50|3|above|yes|Waiting for review|'=1+1"
    expect anonymous().get("/readings.csv").status() == 401
  })
}
