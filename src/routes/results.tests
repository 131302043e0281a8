import server/scenarios { day, kill, start, wait }
import /src/scenes { ids_at, measure, report_result, with_new_balls }

with scenarios

test "a result is corrected only while its station is linked" {
  with_new_balls(4, lab => {
    early = report_result(lab.beta, "early", 85)
    expect early.json_at("corrected") == "null" and early.text_at("standing") == "unlinked"

    _ = [measure(lab.alpha, 1, 90), measure(lab.beta, 1, 91.25)]
    linked = report_result(lab.beta, "linked", 85)
    expect linked.json_at("raw") == "85.00" and linked.json_at("corrected.firmness") == "83.75"
    named = lab.admin.get("/corrections/{linked.int_at("corrected.correction")}")
    expect named.text_at("station") == "beta" and named.json_at("offset") == "-1.25"

    wait(day * 7)
    expect report_result(lab.beta, "late", 85).json_at("corrected") == "null"
    expect report_result(lab.alpha, "master", 85).json_at("corrected.firmness") == "85.00"
  })
}

test "neither a later correction nor a crash changes a result" {
  with_new_balls(4, lab => {
    _ = [measure(lab.alpha, 1, 90), measure(lab.beta, 1, 91)]
    reported = report_result(lab.beta, "lot 12", 85)
    _ = [measure(lab.alpha, 2, 80), measure(lab.beta, 2, 81.5)]
    expect lab.beta.get("/station").json_at("correction.offset") != "-1.00"

    kill()
    start([])
    expect lab.admin.get("/results/{reported.int_at("id")}").body == reported.body
  })
}

test "results are listed by station, sample or standing" {
  with_new_balls(4, lab => {
    _ = [
      report_result(lab.alpha, "a", 1),
      report_result(lab.beta, "a", 2),
      report_result(lab.beta, "b", 3),
    ]
    expect lab.admin.get("/results").int_at("items.size") == 3
    expect lab.admin.get("/results?station=beta&sample=a").int_at("items.0.id") == 2
    expect lab.admin.get("/results?standing=in_agreement").int_at("items.0.id") == 1
    expect report_result(lab.admin, "a", 1).status() == 401
  })
}

test "results are listed from one time until just before another" {
  with_new_balls(4, lab => {
    times = List.filled_by(4, _ => {
      wait(1s)
      report_result(lab.beta, "a", 85).text_at("taken_at")
    })

    expect ids_at(lab, "/results?since={times[2]}") == [4, 3]
    expect ids_at(lab, "/results?until={times[2]}") == [2, 1]
    expect ids_at(lab, "/results?since={times[1]}&until={times[3]}&station=beta") == [3, 2]
    expect ids_at(lab, "/results?since={times[3]}&until={times[1]}") == []
    for bad in ["since=today", "since=1804582800", "until=2027-03-01", "revised=maybe"] {
      expect lab.admin.get("/results?{bad}").status() == 400
    }
  })
}

test "a sample's name is 1 to 200 bytes, and an empty filter hides no result" {
  with_new_balls(2, lab => {
    longest = "é".repeat(100)
    expect report_result(lab.beta, "", 85).status() == 400
    expect report_result(lab.beta, "{longest}!", 85).status() == 400
    expect report_result(lab.beta, longest, 85).status() == 201

    listed = lab.admin.get("/results?since=&station=")
    expect listed.int_at("items.size") == 1 and listed.text_at("items.0.sample") == longest
  })
}
