// Screens that have had no room on a small phone.
import test_tabs { css }
import server/scenarios { wait }
import ./example { english_example }
import ./items { add_item }
import ./main { play }
import ./people

with scenarios, test_tabs

test "on a phone that's held sideways, the coordinator ticks a buyer and saves" {
  play(() => {
    coop = english_example()
    tab = coop.boss.open_tab("/month?lang=pt-BR")
    tab.resize(each(640, 780), 360)

    // This scrolls to the tick, and fails if something else is on top of it.
    for name in coop.buyer_ids.keys() { tab.point_at(css("[aria-label='{name}']"), 12.0, 12.0) }
    tab.tap("Aparas Paulista")
    expect tab.texts(css(".count"))[0] == "11"
    tab.tap("Usar estes compradores")
    expect tab.texts(css("h1")) == ["11 montes"]
  })
}

// "Aparecida" is the longest word below, and this is room for it in a wide typeface.
const room_for_a_word = 90.0

test "on an upright phone, an invited member's name and username are whole" {
  play(() => {
    boss = english_example().boss
    _ = boss.send(Server.people.invite("Maria Aparecida", "maria", :coordinator))
    (tab, (width, height)) = (boss.open_tab("/people?lang=pt-BR"), each((360, 640), (320, 568)))
    tab.resize(width, height)
    expect tab.bounding_box(css(".list small", text: "maria")).width >= room_for_a_word
    expect tab.texts(css(".list li:last-child .badge")) == ["Ainda sem senha", "Coordenação"]
    expect not tab.overflows_horizontally(css("html, .list li, .list small"))
    tab.tap("Alterar maria")
    expect tab.is_visible("Desativar")
  })
}

test "and so are the items to ask about, whose grades can still be picked" {
  play(() => {
    (tab, (width, height)) =
      (english_example().boss.open_tab("/ask?lang=pt-BR"), each((360, 640), (320, 568)))
    tab.resize(width, height)

    // Each name has two words, so a third line would be part of one. Its picture is 40 high.
    expect tab.bounding_boxes(css(".item-name")).all(box => box.height < 60.0)
    tab.tap("Milk cartons em Recicla Vale: Falta perguntar")
    tab.tap("Mixed paper")
    expect tab.texts(css(".item-name")) == ["Cake trays", "Cake trays"]
  })
}

test "the notice of a pick fits the phone, and leaves its bar of links free" {
  play(() => {
    (boss, name) = (english_example().boss, "W".repeat(60))
    _ = add_item(boss, name)
    (tab, (width, height)) = (boss.open_tab("/ask"), each((320, 568), (568, 320)))
    tab.resize(width, height)
    tab.tap("{name} at Recicla Vale: Not asked yet")
    tab.tap("Steel")
    wait(1s)
    notice = tab.bounding_box(css(".toast"))
    expect notice.x >= 0.0 and notice.x + notice.width <= F64(width)
    expect not tab.overflows_horizontally(css(".toast"))
    expect not notice.overlaps(tab.bounding_box(css("header nav")))
  })
}
