// Screens that have had no room on a small phone.
import test_tabs { css }
import server/scenarios
import ./example { english_example }
import ./main { play }

with scenarios, test_tabs

test "on a phone that's held sideways, the coordinator ticks a buyer and saves" {
  play(() => {
    coop = english_example()
    tab = coop.boss.open_tab("/month?lang=pt-BR")
    tab.resize(each(640, 780), 360)

    // This scrolls to the tick, and fails if something else is on top of it.
    for name in coop.buyer_ids.keys() { tab.point_at(css("[aria-label='{name}']"), 12.0, 12.0) }
    tab.tap("Aparas Paulista")
    expect tab.texts(css(".count"))[0] == "11"
    tab.tap("Usar estes compradores")
    expect tab.texts(css("h1")) == ["11 montes"]
  })
}
