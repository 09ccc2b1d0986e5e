import server/scenarios { anonymous, wait }
import ./shop { strike_out, with_shop }

with scenarios

test "only a manager reads a report" {
  with_shop(shop => {
    expect [shop.olga, shop.mia, shop.bo, anonymous()].map(it => it.get("/report").status())
      == [200, 200, 403, 401]
    expect shop.bo.get("/report?suplier=hill").status() == 403
  })
}

test "a report with a bad value or an unknown name is refused" {
  with_shop(shop => {
    mistakes = [
      "first=2026-3-1", "last=2026-02-29", "first=2026-04-01&last=2026-03-31", "supplier=Hill",
      "supplier=", "species=a&species=b", "suplier=hill", "status=closed", "limit", "by=product",
      "by=",
    ]

    for query in mistakes {
      reply = shop.mia.get("/report?{query}")
      expect reply.status() == 400 and reply.text_at("field") == query.cut('=').0
    }

    expect shop.mia.get("/report?species=beef&suplier=hill").status() == 400
    expect shop.mia.get("/report?first=1999-01-01&last=9999-12-31&%73pecies=beef&").status() == 200
  })
}

// A scene starts on 2027-03-01, just after 09:00 UTC.
test "a carcass with no purchase date counts on its day of entry, under no supplier" {
  with_shop(shop => {
    _ = shop.buy()
    wait(15h)
    _ = [shop.buy(), shop.buy()]
    expect strike_out(shop.mia, "/carcasses/{shop.buy()}").status() == 200

    for (date, count) in [("2027-03-01", 1), ("2027-03-02", 2)] {
      report = shop.mia.get("/report?first={date}&last={date}&by=supplier")
      expect report.int_at("total.bought.carcasses") == count
      expect report.int_at("groups.size") == 1 and report.json_at("groups.0.key") == "null"
      expect report.int_at("groups.0.bought.carcasses") == count
    }
  })
}
