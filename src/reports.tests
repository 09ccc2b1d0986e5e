import tasks
import server/scenarios { anonymous, wait }
import ./reply_helpers { rows }
import ./scene_helpers { at_limit, cut_up, over_limit, sign_off, strike_out, try_buy, with_shop }

with scenarios

test "only a manager reads a report" {
  with_shop(shop => {
    expect [shop.olga, shop.mia, shop.bo, anonymous()].map(it => it.get("/report").status())
      == [200, 200, 403, 401]
    expect shop.bo.get("/report?suplier=hill").status() == 403
  })
}

// A scene starts on 2027-03-01, just after 09:00 UTC.
test "a carcass with no purchase date counts on its day of entry, under no supplier" {
  with_shop(shop => {
    _ = shop.buy()
    wait(15h)
    _ = [shop.buy(), shop.buy()]
    expect strike_out(shop.mia, "/carcasses/{shop.buy()}").status() == 200

    for (date, count) in [("2027-03-01", 1), ("2027-03-02", 2)] {
      report = shop.mia.get("/report?first={date}&last={date}&by=supplier")
      expect report.int_at("total.bought.carcasses") == count
      expect report.int_at("groups.size") == 1 and report.json_at("groups.0.key") == "null"
      expect report.int_at("groups.0.bought.carcasses") == count
    }
  })
}

test "a report that races other people's changes shows the book at one moment" {
  with_shop(shop => {
    (carcass_id, waiting) = (shop.buy(), cut_up(shop.bo, shop.buy(), over_limit).text_at("id"))
    wrong = cut_up(shop.bo, carcass_id, at_limit).text_at("id")
    path = "/report?by=butcher"

    // One task makes the changes in turn, and reads the book as it stands after each.
    seen = simulate(only: [], () => tasks.map_index(3, i => {
      if i > 0 { return List.filled_by(2, _ => shop.olga.get(path).body) }
      var moments = List<Text>()
      for step in 0..3 {
        moments.push(shop.mia.get(path).body)
        reply = match step {
          0 => strike_out(shop.mia, "/breakdowns/{wrong}")
          1 => sign_off(shop.max, waiting)
          else => cut_up(shop.bea, carcass_id, at_limit)
        }

        expect reply.status() is 200 | 201
      }

      moments + [shop.mia.get(path).body]
    }))

    expect Set.of(seen[0]).size == 4 and (seen[1] + seen[2]).all(body => seen[0].has(body))
  })
}

test "groups are in the order of their keys' bytes" {
  with_shop(shop => {
    for supplier in ["b", "a-2", "a-10"] {
      expect try_buy(shop.mia, "\"supplier\":\"{supplier}\"").status() == 201
    }

    report = shop.mia.get("/report?by=supplier")
    expect rows(report, "groups", "key") == ["a-10", "a-2", "b"]
  })
}
