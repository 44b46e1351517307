import tasks
import test_tabs { css }
import server/scenarios { day, kill, move_clock, start, wait }
import ./buyers { Buyer, seen_buyer }
import ./cooperative { cooperative }
import ./main { play }
import ./people { coordinator, id_of, invited, seller, sorter }
import ./example
import ./bales { add_bale, seen_bale }
import ./prices { priced_example }

with scenarios

test "only a coordinator changes the chosen buyers, which outlast a restart" {
  play(() => {
    coop = cooperative(["Eco"])
    seen = Seen.of(coop.boss.send(Server.month.current()).buyers)
    for member in [seller("bia"), sorter("ana")] {
      expect member.send(Server.month.choose(seen, [coop.buyer("Vale")])) fails e
        and e.message == "Only the coordinator can change this month's buyers."
    }

    kill()
    start([])
    expect coop.chosen() == ["Eco"]
  })
}

test "a chosen buyer can't be removed, and a removed buyer can't be chosen" {
  play(() => {
    (coop, bia) = (cooperative(["Eco"]), seller("bia"))
    removal = Server.buyers.remove(seen_buyer(bia, coop.buyer("Eco")))
    expect bia.send(removal) fails e and e.message.contains("one of this month's buyers")
    coop.choose(["Vale", "Vale"])
    bia.send(removal)
    expect coop.choose(["Eco", "Zeca"]) fails e and e.message.contains("has been removed")
    expect coop.chosen() == ["Vale"]
  })
}

test "if a buyer is chosen and removed at once, just one of the two happens" {
  play(() => {
    (coop, bia) = (cooperative([]), seller("bia"))
    removal = Server.buyers.remove(seen_buyer(bia, coop.buyer("Eco")))
    choosing = Server.month.choose(Seen.of(List<Buyer>()), [coop.buyer("Eco")])
    simulate(only: [], () => {
      (removed, chosen) =
        tasks.all(() => bia.post_call(removal), () => coop.boss.post_call(choosing))
      expect (removed.status() == 200) != (chosen.status() == 200)
      expect removed.status() < 500 and chosen.status() < 500
      expect coop.chosen().has("Eco") == (chosen.status() == 200)
    })
  })
}

test "a month ends at midnight in São Paulo, and the buyers stay until they're confirmed" {
  play(() => {
    coop = cooperative(["Eco"])
    move_clock(day * 20)
    expect coop.chosen() == ["Eco"]  // This also keeps the session alive.

    // It's now 02:00 UTC on April 1, which is 23:00 on March 31 there.
    move_clock(day * 10 + 17h)
    expect coordinator().send(Server.month.current()).chosen?.is_earlier_month == false
    move_clock(2h)
    boss = coordinator()
    month = boss.send(Server.month.current())
    expect month.chosen?.is_earlier_month == true and month.buyers.size == 1
    boss.send(Server.month.choose(Seen.of(month.buyers), [coop.buyer("Eco")]))
    expect boss.send(Server.month.current()).chosen?.is_earlier_month == false

    move_clock(day * 280)  // into January
    expect coordinator().send(Server.month.current()).chosen?.is_earlier_month == true
  })
}

// ## Through the page

test "the coordinator sees what each tick would come to, before anything is saved" with test_tabs {
  play(() => {
    coop = cooperative(["Vale"])
    tab = coop.boss.open_tab("/month")
    expect tab.texts(css(".outcome dd")) == ["4", "0"]
    expect tab.texts(css(".candidate small")) == [
      "With them: 5 piles, 1 item to ask about",
      "Without them: no piles",
      "With them: 4 piles, 2 items to ask about",
    ]

    tab.click("Eco")
    expect tab.texts(css(".outcome dd")) == ["5", "Now 4", "1", "Now 0"]
    expect tab.texts(css(".candidate small"))[1] == "Without them: 4 piles, 1 item to ask about"
    expect tab.count(css(".heaps li")) == 5
    expect tab.texts(css(".heaps li:nth-child(3)")) == ["Red tubs and Blue tubs"]
    expect tab.count(css(".heaps li:nth-child(3) svg")) == 2
    expect coop.chosen() == ["Vale"]
    tab.click("Vale")
    tab.click("Use these buyers")
    expect coop.chosen() == ["Eco"]
  })
}

test "the preview names what would share each pile, with no need for a mouse" with test_tabs {
  play(() => {
    expect cooperative(["Vale"]).boss.open_tab("/month").texts(css(".heaps li")) == [
      "Clear bottles, Green bottles, and Oil bottles",
      "Red tubs and Blue tubs",
      "White tubs",
      "Foam",
    ]
  })
}

test "the coordinator is warned of items that would have no buyer" with test_tabs {
  play(() => {
    boss = coordinator()
    boss.send(Server.example.load(:english))
    tab = boss.open_tab("/month")
    expect tab.texts(css(".unsold")) == ["1 item would have no buyer."]
    tab.click("Recicla Vale")
    expect tab.texts(css(".unsold")) == ["10 items would have no buyer, and would share one pile."]
    tab.click("Plásticos Aurora")
    expect tab.count(css(".unsold")) == 0 and tab.texts(css(".count")) == ["0", "0"]
  })
}

test "the coordinator is told how many bales in stock no ticked buyer takes" with test_tabs {
  play(() => {
    boss = priced_example().boss
    for pile in [6, 7, 5] { _ = add_bale(boss, pile, "200") }
    boss.send(Server.bales.delete(seen_bale(boss, 3)))
    tab = boss.open_tab("/month")
    expect tab.count(css(".stranded")) == 0
    for buyer in ["Aparas Paulista", "Recicla Vale"] { tab.click(buyer) }
    expect tab.texts(css(".stranded")) == ["2 bales in stock have no buyer among those ticked."]

    // They take the cans, though they have no price for them.
    tab.click("Sucatas do Zeca")
    expect tab.texts(css(".stranded")) == ["1 bale in stock has no buyer among those ticked."]
  })
}

test "on a slow network, a choice can't be saved ahead of that warning" with test_tabs {
  play(() => {
    boss = coordinator()
    boss.send(Server.example.load(:english))
    tab = boss.open_tab("/month")
    tab.set_network(:late_reply(5s), only: "/_calls/month/preview")
    tab.click("Recicla Vale")
    expect tab.is_disabled("Use these buyers")
    wait(6s)
    expect tab.has_text(css(".unsold"), "10 items") and tab.is_enabled("Use these buyers")
  })
}

test "whatever the network does, the ticks can be saved just when their own figures are up"
    with test_tabs {
  play(() => {
    tab = cooperative(["Vale"]).boss.open_tab("/month")
    match each("late", "lost", "offline") {
      "late" => tab.set_network(:late_request(5s), only: "/_calls/month/preview")
      "lost" => tab.set_network(:lost_reply(each(1, 9)), only: "/_calls/month/preview")
      else => tab.set_network(:offline)
    }

    tab.click("Eco")
    for second in 0..90 {
      if second == 45 { tab.set_network(:ok) }
      expect tab.is_enabled("Use these buyers") == (tab.texts(css(".count")) == ["5", "1"])
      wait(1s)
    }

    expect tab.is_enabled("Use these buyers")
  })
}

test "a coordinator is stopped once if another has chosen meanwhile" with test_tabs {
  play(() => {
    coop = cooperative(["Vale"])
    tab = invited("cida", :coordinator).open_tab("/month")
    tab.click("Zeca")
    coop.choose(["Eco"])
    wait(5s)
    tab.click("Use these buyers")
    expect tab.has_text(css("body"), "changed since") and coop.chosen() == ["Eco"]
    tab.click("Use these buyers")
    expect coop.chosen() == ["Vale", "Zeca"]
  })
}

test "on a phone too, they're shown the other's choice before they can overwrite it"
    with test_tabs {
  play(() => {
    coop = cooperative(["Vale"])
    tab = invited("cida", :coordinator).open_tab("/month")
    tab.resize(360, 800)
    tab.click("Zeca")
    coop.choose(["Eco"])
    wait(5s)
    tab.click("Use these buyers")
    expect tab.has_text(css("body"), "changed since")
    expect tab.is_visible("The floor is now sorting for Eco.")
  })
}

test "a coordinator who has been demoted can't choose from a screen that's still open"
    with test_tabs {
  play(() => {
    coop = cooperative(["Vale"])
    tab = invited("cida", :coordinator).open_tab("/month")
    tab.click("Zeca")
    tab.set_network(:late_request(2s))
    tab.click("Use these buyers")
    coop.boss.send(Server.people.set_role(id_of(coop.boss, "cida"), :seller))
    wait(5s)
    expect tab.has_text(css("body"), "Only the coordinator") and coop.chosen() == ["Vale"]
  })
}
