import server/scenarios { anonymous }
import ./newsroom { day, give_verdict, post_price, sign_up }
import ./sheet_steps { left_in, this_week, with_first_week }

with scenarios

const first_rows: List<Text> = [
  `centro,beans,"Frijol, negro",30.00,1000,,,,g`,
  `centro,milk,MILK,20.00,1000,,,,ml`,
  `norte,beans,"Frijol, negro",32.00,1000,,,,g`,
]

test "the sheet lists what had a price in the eight weeks before, by store and product" {
  with_first_week((elena, ana) => {
    expect ana.get("{this_week}/sheet").header("content-type") == "text/csv; charset=utf-8"
    expect left_in(ana, "2026-12-14") == first_rows
    expect left_in(elena, "2027-02-01") == first_rows
    expect left_in(ana, "2027-02-08") == []
  })
}

test "the sheet can be for one store" {
  with_first_week((_, ana) => {
    expect left_in(ana, "2026-12-14", "?store=norte") == [first_rows[2]]
    expect left_in(ana, "2026-12-14", "?store=") == first_rows
    for store in ["sur", "Norte", "x".repeat(10_000)] {
      expect ana.get("{this_week}/sheet?store={store}").status() == 404
    }
  })
}

test "a price takes its row off that week's sheet until it's rejected" {
  with_first_week((elena, ana) => {
    id = post_price(ana, day("2026-12-20"), "centro milk 22 1 l").text_at("id")
    expect left_in(ana, "2026-12-14") == [first_rows[0], first_rows[2]]
    expect give_verdict(elena, id, "reject").status() == 200
    expect left_in(ana, "2026-12-14") == first_rows
    expect left_in(ana, "2026-12-21") == first_rows
  })
}

test "the last price is the one that counts in the latest earlier week, published or not" {
  with_first_week((elena, ana) => {
    expect post_price(ana, day("2026-12-17"), "centro milk 21 1 l").status() == 201
    counted = post_price(ana, day("2026-12-17"), "centro milk 22.5 946.5 ml").text_at("id")
    expect post_price(ana, day("2026-12-16"), "centro milk 23 1 l").status() == 201
    expect post_price(ana, day("2026-12-28"), "centro milk 24 1 l").status() == 201
    expect left_in(ana, "2026-12-21")[1] == "centro,milk,MILK,22.50,946.5,,,,ml"

    expect give_verdict(elena, counted, "reject").status() == 200
    expect left_in(ana, "2026-12-21")[1] == "centro,milk,MILK,21.00,1000,,,,ml"
  })
}

test "a sheet has only its own city's prices, in any week of the calendar" {
  with_first_week((elena, ana) => {
    expect elena.put("/cities/leon", `{"name":"León"}`).status() == 200
    for week in ["0000-01-03", "2026-12-14", "9999-12-27"] {
      sheet = ana.get("/cities/leon/weeks/{week}/sheet")
      expect (sheet.status(), sheet.body.lines().size) == (200, 1)
    }

    expect ana.get("/cities/leon/weeks/2026-12-14/sheet?store=norte").status() == 404
  })
}

test "only the newsroom downloads a sheet, for an open week of a known city" {
  with_first_week((_, ana) => {
    expect anonymous().get("{this_week}/sheet").status() == 401
    expect sign_up("rita").get("{this_week}/sheet").status() == 403
    expect ana.get("/cities/leon/weeks/2026-12-14/sheet").status() == 404
    for week in ["2026-11-30", "2026-12-07"] {
      refused = ana.get("/cities/puebla/weeks/{week}/sheet")
      expect (refused.status(), refused.text_at("error")) == (409, "week_closed")
    }
  })
}
