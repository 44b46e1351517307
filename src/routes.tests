// These tests find each export by themselves, so they cover any that's added later.
import calls { Seen }
import server/access_test { Customer }
import server/scenarios { TestClient, anonymous }
import server/two_worlds
import ./bales { add_bale }
import ./buyers { Buyer, Details, add_buyer, seen_buyer }
import ./gradings { put_in_grade }
import ./items { add_item, seen_item }
import ./photos { upload }
import ./main { play }
import ./people { coordinator, id_of, invited, seller, sorter }

with scenarios

// Members all work on one guide, so nothing is kept apart between those who have the same role.
test "each route refuses visitors, leavers and the roles that it isn't for" {
  set_time_limit(5m)
  access_test.run(play, set_up_members, [:shared("/*")])
}

test "only a coordinator can tell the username of a member who has made no sale" {
  set_time_limit(5m)
  two_worlds.run(play, worlds => {
    (boss, bia) = (coordinator(), seller("bia"))
    _ = worlds.secretly_either(
      owner: boss,
      outsiders: [bia, anonymous()],
      () => boss.post_call(Server.people.invite("Ana", "ana", :sorter)),
      () => boss.post_call(Server.people.invite("Ana", "aninha", :sorter)),
    )
    call_the_rest(bia)
  })
}

test "a sorter can't tell what a buyer's phone number or notes are" {
  set_time_limit(5m)
  two_worlds.run(play, worlds => {
    (bia, ana) = (seller("bia"), sorter("ana"))
    _ = worlds.secretly_either(
      owner: bia,
      outsiders: [ana, anonymous()],
      () => bia.post_call(Server.buyers.add(Details { name: "Eco", phone: "111", notes: "Slow" })),
      () => bia.post_call(Server.buyers.add(Details { name: "Eco", phone: "222", notes: "Fair" })),
    )
    call_the_rest(ana)
  })
}

// `two_worlds` can't make up these calls by itself.
fn call_the_rest(outsider: TestClient) {
  _ = outsider.post_call(Server.month.choose(Seen.of(List<Buyer>()), []))
  _ = outsider.post_call(Server.example.load(:english))
  _ = outsider.post_call(Server.photos.set(add_item(outsider, "Cans"), upload()))

  // Only a pile can be baled.
  boss = coordinator()
  buyer_id = add_buyer(boss, "Zeca")
  put_in_grade(boss, buyer_id, "Cans", "Metal")
  boss.send(Server.month.choose(Seen.of(List<Buyer>()), [buyer_id]))
  _ = add_bale(outsider, 1, "1")
  outsider.send(Server.items.remove(seen_item(outsider, add_item(outsider, "Tubs"))))
}

// What a role may use is listed after `except`, so a route that's added later has to refuse it.
const not_for_sorters = """
  /_calls/* except /_calls/account/* /_calls/session /_calls/sign_out /_calls/items/*
  /_calls/buyers/list /_calls/buyers/one /_calls/gradings/sheet /_calls/month/current
  /_calls/piles/guide /_calls/photos/* /_calls/overviews/* /_calls/questions/* /_calls/lookup/item
  /_calls/prices/list /_calls/bales/heap /_calls/bales/record /_calls/stock/* /_calls/ledger/*
  """

const not_for_sellers =
  "/_calls/example/* /_calls/sales/cancel /_calls/month/* except /_calls/month/current"

// `leavers` may still use whatever is shared, which here is everything. So one is in `refused` too.
const not_for_leavers = """
  /photos/* /_calls/* except /_calls/account/sign_in /_calls/account/choose_password
  /_calls/account/is_set_up /_calls/live
  """

// This is called twice, on one server.
fn set_up_members(name: Str) -> Customer {
  (boss, ana, bia) = (coordinator(), sorter(name), seller("seller-{name}"))
  (signed_out, leaver) = (sorter("old-{name}"), seller("left-{name}"))
  expect signed_out.post("/_calls/sign_out", "").status() == 204
  disabled = invited("gone-{name}", :coordinator)
  boss.send(Server.people.set_disabled(id_of(boss, "gone-{name}"), true))
  bia.send(Server.buyers.remove(seen_buyer(bia, add_buyer(bia, "Spare {name}"))))
  _ = add_buyer(bia, "Buyer {name}")
  ana.send(Server.photos.set(add_item(ana, "Item {name}"), upload()))
  Customer {
    people: [copy bia, copy ana],
    staff: [copy boss],
    staff_only: ["/_calls/people/*"],
    refused: [
      (signed_out, "/_calls/account/me"),
      (ana, not_for_sorters),
      (bia, not_for_sellers),
      (disabled, not_for_leavers),
    ],
    leavers: [
      (leaver, boss.new_call(Server.people.set_disabled(id_of(boss, "left-{name}"), true))),
    ],
  }
}
