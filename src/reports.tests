import server/scenarios { anonymous }
import ./shop { with_shop }

with scenarios

test "only a manager reads a report" {
  with_shop(shop => {
    expect [shop.olga, shop.mia, shop.bo, anonymous()].map(it => it.get("/report").status())
      == [200, 200, 403, 401]
    expect shop.bo.get("/report?suplier=hill").status() == 403
  })
}

test "a report with a bad value or an unknown name is refused" {
  with_shop(shop => {
    mistakes = [
      "first=2026-3-1", "last=2026-02-29", "first=2026-04-01&last=2026-03-31", "supplier=Hill",
      "supplier=", "species=a&species=b", "suplier=hill", "status=closed", "limit",
    ]

    for query in mistakes {
      reply = shop.mia.get("/report?{query}")
      expect reply.status() == 400 and reply.text_at("field") == query.cut('=').0
    }

    expect shop.mia.get("/report?species=beef&suplier=hill").status() == 400
    expect shop.mia.get("/report?first=1999-01-01&last=9999-12-31&%73pecies=beef&").status() == 200
  })
}
