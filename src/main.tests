// Scenes run the real main on a simulated network, disk and clock.
import test_tabs
import server/scenarios
import ./bales
import ./buyers
import ./cooperative { Cooperative, cooperative }
import ./gradings
import ./items
import ./lookup
import ./people { coordinator, seller, sorter }  // so that stet eval has them
import ./prices
import ./sales

// Starts the server, with a coordinator whose username is "admin", and runs a scene.
pub fn play(scene: fn()) {
  scenarios.run(main, settings: ["ADMIN_EMAIL=admin", "ADMIN_PASSWORD=a-password"], scene)
}

test "a server with no settings starts, and says how to get in" with scenarios, test_tabs {
  scenarios.run(main, () => {
    expect test_tabs.open_tab("/").has_text(test_tabs.css(".alert"), "ADMIN_EMAIL")
  })
}

pub fn screens(item_id: Str, buyer_id: Str) -> List<Text> {
  [
    "/",
    "/?find=w",
    "/items",
    "/items/{item_id}",
    "/new-item",
    "/ask",
    "/buyers",
    "/buyers/{buyer_id}",
    "/month",
    "/people",
    "/signs",
    "/stock",
    "/stock/new-bale",
    "/stock/bales/1",
    "/stock/sell?buyer={buyer_id}",
    "/stock/sales",
    "/stock/sales/1",
  ]
}

// Every screen has something to show for this one.
fn trading_cooperative() -> Cooperative {
  coop = cooperative(["Eco", "Vale"])
  prices.set_price(coop.boss, coop.buyer("Eco"), "Clear PET", "2")
  for _ in 0..2 { _ = bales.add_bale(coop.boss, 1, "10") }
  _ = sales.sell(coop.boss, coop.buyer("Eco"), [2])
  coop
}

test "no screen is wider than a phone or a tablet, even with the longest names"
    with scenarios, test_tabs {
  set_time_limit(2m)
  play(() => {
    (coop, long) = (cooperative(["Eco"]), "W".repeat(60))
    (item_id, buyer_id) = (items.add_item(coop.boss, long), buyers.add_buyer(coop.boss, long))
    coop.grade("Eco", long, long)
    gradings.put_in_grade(coop.boss, buyer_id, long, long)
    for id in [coop.buyer("Eco"), buyer_id] { prices.set_price(coop.boss, id, long, "999.99") }
    pile = coop.boss.send(Server.lookup.item(item_id)).pile?.number else panic("it's graded")
    member = people.invited(long, :coordinator)
    for _ in 0..2 { _ = bales.add_bale(member, pile, "1999.9") }
    _ = sales.sell(member, buyer_id, [2])
    tab = member.open_tab("/?lang=pt-BR")
    var too_wide = List<Text>()
    for address in screens(item_id, buyer_id) + ["/buyers/{coop.buyer("Eco")}"] {
      tab.visit(address)
      for width in [360, 800] {
        tab.resize(width, 800)
        if tab.overflows_horizontally(test_tabs.css("html")) {
          too_wide.push("{address} at {width}")
        }
      }
    }

    expect too_wide == []
  })
}

test "a phone shows every sentence, figure and link that a wide screen does"
    with scenarios, test_tabs {
  set_time_limit(2m)
  play(() => {
    coop = trading_cooperative()
    tab = coop.boss.open_tab("/")
    words = test_tabs.css("main :is(h1, h2, h3, p, small, dt, dd, a, .badge, .verdict)")
    var hidden = List<Text>()
    for address in screens(coop.item("Red tubs"), coop.buyer("Eco")) {
      tab.visit(address)
      tab.resize(1280, 800)
      wide = tab.texts(words)
      tab.resize(360, 800)
      narrow = tab.texts(words)
      hidden.append(wide.filter(text => not narrow.has(text)))
    }

    // On a phone that link is under the piles, so it goes with them during a search.
    expect hidden == ["Signs to print"]
  })
}

test "no screen keeps anything in a tooltip, which only a mouse can open"
    with scenarios, test_tabs {
  play(() => {
    coop = trading_cooperative()
    tab = coop.boss.open_tab("/")
    var with_tooltips = List<Text>()
    for address in screens(coop.item("Red tubs"), coop.buyer("Eco")) {
      tab.visit(address)
      if tab.count(test_tabs.css("main [title]")) > 0 { with_tooltips.push(address) }
    }

    expect with_tooltips == []
  })
}
