// What lists and reports do with their query, and with a slip in it.
import server/scenarios { anonymous }
import ./reply_helpers { expect_bad_field, pages }
import ./scene_helpers { at_limit, cut_up, ribeye_and_waste, set_price, strike_out, with_shop }

with scenarios

test "a list refuses a name that it doesn't take, and a bad or empty status" {
  with_shop(shop => {
    mistakes: List<(Text, Text)> = [
      ("/carcasses?suplier=hill", "suplier"),
      ("/carcasses?from=2026-03-01&to=2026-03-31", "to"),
      ("/breakdowns?supplier=dale", "supplier"),
      ("/breakdowns?status=", "status"),
      ("/breakdowns?status=lost", "status"),
      ("/carcasses/{shop.buy()}/breakdowns?status=open", "status"),
      ("/prices?kind=trim", "kind"),
      ("/staff?role=butcher", "role"),
    ]

    for (path, field) in mistakes {
      expect_bad_field(shop.bo.get(path), field)
      expect anonymous().get(path).status() == 401
    }

    for path in ["/breakdowns?status=open&limit=5&from=", "/carcasses?from=null"] {
      expect shop.bo.get(path).status() == 200
    }
  })
}

test "a list of carcasses with a bad filter or an unknown name is refused" {
  with_shop(shop => {
    mistakes = [
      "status=cut", "status=", "supplier=Hill", "supplier=", "species=a&species=b", "last=2026-3-1",
      "first=2026-02-29", "first=2026-04-01&last=2026-03-31", "suplier=hill", "without=",
      "without=label", "without=supplier&without=species", "without=supplier&without=supplier",
    ]

    for query in mistakes {
      expect_bad_field(shop.bo.get("/carcasses?{query}"), query.cut('=').0)
    }

    expect shop.bo.get("/carcasses?supplier=hill&from=").status() == 200
  })
}

test "a report with a bad value or an unknown name is refused" {
  with_shop(shop => {
    mistakes = [
      "first=2026-3-1", "last=2026-02-29", "first=2026-04-01&last=2026-03-31", "supplier=Hill",
      "supplier=", "species=a&species=b", "suplier=hill", "status=closed", "limit", "by=product",
      "by=", "without=supplier",
    ]

    for query in mistakes {
      expect_bad_field(shop.mia.get("/report?{query}"), query.cut('=').0)
    }

    expect shop.mia.get("/report?species=beef&suplier=hill").status() == 400
    expect shop.mia.get("/report?first=1999-01-01&last=9999-12-31&%73pecies=beef&").status() == 200
  })
}

test "a query with two slips is refused for the one that's checked first" {
  with_shop(shop => {
    mistakes = [
      ("/carcasses?suplier=hill&limit=0", "limit"),
      ("/carcasses?first=2026-04-01&last=2026-03-01&x=1", "x"),
      ("/carcasses?status=cut&first=soon", "first"),
      ("/breakdowns?limit=0&status=cut", "status"),
      ("/breakdowns?status=cut&limit=%ff", "limit"),
      ("/report?by=product&first=soon", "first"),
      ("/carcasses/missing/breakdowns?x=1", "x"),
    ]

    for (path, field) in mistakes { expect_bad_field(shop.mia.get(path), field) }
  })
}

// The names that README.md gives for each. `:id` is a carcass's.
table Listing | path: Str                   | takes: Str {
  carcasses   | "/carcasses"                | "first last supplier species status without limit from"
  breakdowns  | "/breakdowns"               | "status limit from"
  history     | "/carcasses/:id/breakdowns" | "limit from"
  prices      | "/prices"                   | "limit from"
  staff       | "/staff"                    | ""
  report      | "/report"                   | "first last supplier species by"
}

test "a list reads each name that it takes, and refuses any other" (drawn: List<Text>) {
  with_shop(shop => {
    id = shop.buy()
    known: List<Text> = Listing.all.flat_map(it => it.takes.words().map(name => "{name}"))
    for listing in Listing.all {
      path = listing.path.replace(":id", id)
      for name in Set.of(known + drawn.first_items(3).map(it => it.first_bytes(100))) {
        is_taken = listing.takes.words().has(name)

        // No value is ever this byte, and only `from` may be empty.
        for value in if name == "from" and is_taken { ["%ff", "a&from=b"] } else { ["%ff", ""] } {
          reply = shop.mia.get("{path}?{name.percent_encode()}={value}")
          expect reply.status() == 400
          expect name == "" or reply.text_at("field") == name
          expect reply.text_at("message").contains("isn't something that") == not is_taken
        }
      }
    }
  })
}

test "a route that shows one thing ignores its query" {
  with_shop(shop => {
    carcass_id = shop.buy()
    id = cut_up(shop.bo, carcass_id, at_limit).text_at("id")
    paths: List<Text> = ["/waste-limit", "/carcasses/{carcass_id}", "/breakdowns/{id}"]
    for path in paths {
      reply = shop.bo.get("{path}?x=1")
      expect reply.status() == 200 and reply.body == shop.bo.get(path).body
    }
  })
}

test "a cursor that's empty or isn't the list's own gives the first page" {
  with_shop(shop => {
    ids = [shop.buy(), shop.buy()]
    for id in ids { expect cut_up(shop.bo, id, at_limit).status() == 201 }
    paths: List<Text> = ["/carcasses", "/breakdowns", "/prices", "/carcasses/{ids[0]}/breakdowns"]
    cursors = paths[..3].map(path => shop.bo.get("{path}?limit=1").text_at("next"))
    for i, path in paths {
      first_page = shop.bo.get(path).body
      for from in cursors + ["", "null", "2026-03-01"] {
        expect (shop.bo.get("{path}?from={from}").body == first_page) == (cursors.get(i) != from)
      }
    }
  })
}

test "a page has 50 entries unless it's given a limit, which is from 1 to 200" {
  with_shop(shop => {
    ids = List.filled_by(51, _ => shop.buy(`"max_waste_percent":40`))

    // The shop starts with three prices.
    for n in 3..51 {
      expect set_price(shop.mia, "cut-{n}", "cut", "1").status() == 200
    }

    for _ in 0..51 {
      id = cut_up(shop.bo, ids[0], ribeye_and_waste("60", "40")).text_at("id")
      expect strike_out(shop.mia, "/breakdowns/{id}").status() == 200
    }

    lists: List<(Text, Text, Text)> = [
      ("/carcasses", "", "id"),
      ("/prices", "", "product"),
      ("/breakdowns", "", "id"),
      ("/breakdowns", "status=void", "id"),
      ("/carcasses/{ids[0]}/breakdowns", "", "id"),
    ]

    for (path, query, key) in lists {
      expect pages(shop.bo, path, query, key).map(page => page.words().count()) == [50, 1]
      for limit in [0, 201] {
        expect_bad_field(shop.bo.get("{path}?{query}&limit={limit}"), "limit")
      }
    }
  })
}
