import tasks
import server/scenarios { anonymous, kill, start }
import ./newsroom { add_city, contributor, day, give_verdict, post_price, put_product, sign_up }
import ./sheet_steps {
  counts, drafted_index, left_in, price_count, send, send_to, sheet_a, this_week, warnings,
  with_first_week,
}

with scenarios

const header = "store,product,date,price,size,unit"

test "a download that's sent back untouched posts nothing" {
  with_first_week((_, ana) => {
    expect counts(send(ana, ana.get("{this_week}/sheet").body)) == (0, 0, 3)
    expect price_count(ana) == 0
  })
}

test "a sheet's prices are posted, and leave that week's download" {
  with_first_week((elena, ana) => {
    expect send(ana, sheet_a).body
      == `{"posted":2,"repeated":0,"blank":1,"not_counted":[],"suspicious":[]}`
    draft = elena.get("{this_week}/draft")
    expect draft.json_at("summary.index") == "110.556"
    expect (draft.int_at("shrinks.size"), draft.text_at("shrinks.0.unit_price_ratio"))
      == (1, "10/9")

    norte = `norte,beans,"Frijol, negro",32.00,1000,,,,g`
    expect left_in(ana, "2026-12-14") == [norte]
    expect left_in(ana, "2026-12-21")
      == [`centro,beans,"Frijol, negro",30.00,900,,,,g`, `centro,milk,MILK,22.00,1000,,,,ml`, norte]
  })
}

test "a row repeats anyone's price, however it's written, even after a restart" {
  with_first_week((elena, ana) => {
    _ = send(ana, sheet_a)
    beto = contributor("beto")
    fuller = sheet_a
      .replace("15/12/2026,$30.00,0.9,kg", "2026-12-15,30,900,g")
      .replace("norte,beans,,,,g", "norte,beans,2026-12-16,32,1000,g")
    expect counts(send(beto, fuller)) == (1, 2, 0)
    expect drafted_index(elena) == "107.705"
    stamp = elena.get("{this_week}/draft").text_at("stamp")

    kill()
    start([])
    expect counts(send(beto, fuller)) == (0, 3, 0)
    expect price_count(ana) == 3
    expect elena.get("{this_week}/draft").text_at("stamp") == stamp
  })
}

test "another city's price isn't repeated" {
  with_first_week((elena, ana) => {
    add_city(elena, "leon")
    expect counts(send_to(ana, "/cities/leon/weeks/2026-12-14", sheet_a)) == (2, 0, 1)
    expect counts(send(ana, sheet_a)) == (2, 0, 1)
  })
}

fn bad_rows(reply: scenarios.Reply) -> List<Text> {
  expect (reply.status(), reply.text_at("error")) == (400, "bad_rows")
  List.filled_by(reply.int_at("rows.size"), at => {
    expect not reply.text_at("rows.{at}.message").is_empty()
    "{reply.int_at("rows.{at}.row")} {reply.text_at("rows.{at}.field")}"
  })
}

test "a sheet with bad rows lists them, and posts nothing" {
  with_first_week((_, ana) => {
    file = [
      sheet_a,
      "sur,milk,2026-12-15,22,1,l,",
      "centro,milk,2026-12-21,22,1,l,",
      "centro,milk,2026-12-15,22,1,kg,",
      `centro,milk,2026-12-15,"22,50",1,l,`,
    ].join("\n")
    for sent in [file, file.replace("nueva, ", "nueva,\n")] {
      expect bad_rows(send(ana, sent)) == ["5 store", "6 date", "7 unit", "8 price"]
    }

    sizeless =
      sheet_a.replace("size,", "").replace("0.9,", "").replace("1,l", "l").replace(",,g", ",g")
    refused = send(ana, sizeless)
    expect refused.status() == 400 and refused.text_at("message").contains("size")
    expect price_count(ana) == 0
  })
}

test "a row follows the rules of POST /prices, and is listed once" {
  with_first_week((_, ana) => {
    file = [
      header,
      "centro,caviar,2027-03-01,22,1,l",
      "centro,milk,2027-03-01,22,1000.001,l",
      "centro,milk,2027-03-02,22,1,l",
      "centro,milk,2027-02-28,22,1,l",
      "sur,caviar,2020-01-01,22,1,kg",
      "centro,milk,2027-03-01,22,1,l",
    ].join("\n")
    expect bad_rows(send_to(ana, "/cities/puebla/weeks/2027-03-01", file))
      == ["2 product", "3 size", "4 date", "5 date", "6 store"]
  })
}

test "the first 100 bad rows are listed in order, whatever is wrong with each" {
  with_first_week((_, ana) => {
    (unknown, unreadable) = ("sur,milk,2026-12-15,22,1,l\n", "centro,milk,2026-12-15,x,1,l\n")
    for pair in [unknown + unreadable, unknown + unknown, unreadable + unreadable] {
      listed = bad_rows(send(ana, "{header}\n{pair.repeat(150)}"))
      fields = pair.lines().map(line => if line.starts_with("sur") { "store" } else { "price" })
      expect listed == List.filled_by(100, at => "{at + 2} {fields[at % 2]}")
    }
  })
}

test "an id that was marked in the download is posted without its mark" {
  with_first_week((_, ana) => {
    put_product(ana, "007", "grains", "g", name: "=1+1")
    expect post_price(ana, day("2026-12-15"), "centro 007 10 100 g").status() == 201
    next_week = "/cities/puebla/weeks/2026-12-21"
    row = `centro,'007,"'=1+1","10.00","100","","","","g"`
    expect left_in(ana, "2026-12-21")[0] == row

    filled = ana.get("{next_week}/sheet").body.replace(`"","",""`, "22/12/2026,11,100")
    expect counts(send_to(ana, next_week, filled)) == (1, 0, 3)
    expect ana.get("{next_week}/prices").text_at("items.0.product") == "007"
  })
}

test "only the newsroom sends a sheet, for an open week of a known city, whatever is in it" {
  with_first_week((_, ana) => {
    rita = sign_up("rita")
    for file in [sheet_a, header, "\"", ""] {
      expect send(anonymous(), file).status() == 401
      expect send(rita, file).status() == 403
      expect send_to(ana, "/cities/leon/weeks/2026-12-14", file).status() == 404
      refused = send_to(ana, "/cities/puebla/weeks/2026-12-07", file)
      expect (refused.status(), refused.text_at("error")) == (409, "week_closed")
    }
  })
}

test "a retry under the same key gets the first answer, even once the week is closed" {
  with_first_week((elena, ana) => {
    keyed = ana.with_header("idempotency-key", "monday")
    expect send(keyed, sheet_a.replace("milk", "caviar")).status() == 400
    expect counts(send(keyed, sheet_a)) == (2, 0, 1)
    expect send(keyed, sheet_a.replace("22", "23")).text_at("error") == "key_reused"

    expect elena.post("{this_week}/publish", "").status() == 201
    expect counts(send(keyed, sheet_a)) == (2, 0, 1)
    expect price_count(ana) == 2
  })
}

test "a suspicious row is pointed out, and sending it again never brings it back once it's rejected" {
  with_first_week((elena, ana) => {
    mistyped = sheet_a.replace(",22,", ",220,")
    first = send(ana, mistyped)
    expect (counts(first), warnings(first)) == ((2, 0, 1), "[] [3]")
    expect elena.post("{this_week}/publish", "").text_at("error") == "needs_review"

    id = elena.get("{this_week}/suspicious").text_at("items.0.entry.id")
    expect give_verdict(elena, id, "reject").status() == 200
    expect left_in(ana, "2026-12-14")[0] == "centro,milk,MILK,20.00,1000,,,,ml"
    again = send(ana, mistyped)
    expect (counts(again), warnings(again)) == ((0, 2, 1), "[3] []")

    mended = send(ana, sheet_a)
    expect (counts(mended), warnings(mended)) == ((1, 1, 1), "[] []")
    expect drafted_index(elena) == "110.556"
  })
}

test "a repeated row never undoes a correction, even one in the same sheet" {
  with_first_week((elena, ana) => {
    _ = send(ana, sheet_a)
    expect post_price(ana, day("2026-12-15"), "centro milk 21 1 l").status() == 201
    again = send(ana, sheet_a)
    expect (counts(again), warnings(again)) == ((0, 2, 1), "[3] []")
    expect drafted_index(elena) == "108.056"

    rows = [23, 24, 23].map(price => "centro,milk,2026-12-15,{price},1,l")
    wavering = send(ana, "{header}\n{rows.join("\n")}")
    expect (counts(wavering), warnings(wavering)) == ((2, 1, 0), "[2,4] []")
    expect drafted_index(elena) == "115.556"
  })
}

test "a repeated row stands for the latest posted price that it repeats" {
  with_first_week((elena, ana) => {
    _ = send(ana, sheet_a)
    expect post_price(ana, day("2026-12-15"), "centro milk 21 1 l").status() == 201
    restored = post_price(ana, day("2026-12-15"), "centro milk 22 1 l").text_at("id")
    expect warnings(send(ana, sheet_a)) == "[] []"
    expect give_verdict(elena, restored, "reject").status() == 200
    expect warnings(send(ana, sheet_a)) == "[3] []"
  })
}

test "whatever fails, a sheet is saved whole or not at all, and a retry doesn't save it twice" {
  with_first_week((elena, ana) => {
    attempt = simulate(() => send(ana, sheet_a))
    saved = price_count(ana)
    expect if attempt.end is :status(200) { saved == 2 } else { saved is 0 | 2 }
    expect counts(send(ana, sheet_a)) == (2 - saved, saved, 1)
    expect drafted_index(elena) == "110.556"
  })
}

test "a sheet that races with publishing is counted whole or refused" {
  with_first_week((elena, ana) => {
    // so that the week can be published
    expect post_price(ana, day("2026-12-15"), "norte milk 25 1000 ml").status() == 201
    statuses = simulate(only: [], () => tasks.map_index(2, caller => {
      if caller == 0 {
        send(ana, sheet_a).status()
      } else {
        elena.post("{this_week}/publish", "").status()
      }
    }))

    expect statuses[1] == 201
    index = anonymous().get(this_week).json_at("index")
    expect (statuses[0], price_count(ana), index[..]) is (200, 3, "110.556") | (409, 1, "null")
  })
}

test "a sheet that two reporters send at once is posted once" {
  with_first_week((elena, ana) => {
    senders = [ana, elena]
    answers = simulate(only: [], () => tasks.map_index(2, at => counts(send(senders[at], sheet_a))))
    expect answers.sorted() == [(0, 2, 1), (2, 0, 1)]
    expect price_count(ana) == 2
  })
}
