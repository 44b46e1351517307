// Scenes get their members from `coordinator`, `seller` and `sorter`.
import tasks
import test_tabs { css, open_tab }
import server/scenarios { TestClient, anonymous, day, wait }
import ./account { sign_in_by_form, signed_in }
import ./main { play }

with scenarios

pub fn coordinator() -> TestClient { signed_in("admin") }
pub fn seller(name: Str) -> TestClient { invited(name, :seller) }
pub fn sorter(name: Str) -> TestClient { invited(name, :sorter) }

pub fn invited(name: Str, role: Role) -> TestClient {
  code = coordinator().send(Server.people.invite(name, name, role))
  anonymous().send(Server.account.choose_password(code, "a-password"))
  signed_in(name)
}

fn person(asker: TestClient, username: Str) -> Person {
  everyone = asker.send(Server.people.list())
  copy (everyone.first_where(it => it.username == username) else panic("not listed"))
}

pub fn id_of(asker: TestClient, username: Str) -> Text { person(asker, username).id }

test "a code works once, and for a week" {
  play(() => {
    codes =
      ["ana", "bia"].map(name => coordinator().send(Server.people.invite(name, name, :sorter)))
    anonymous().send(Server.account.choose_password(codes[0], "a-password"))
    expect anonymous().send(Server.account.choose_password(codes[0], "another-password")) fails _
    wait(day * 8)
    expect anonymous().send(Server.account.choose_password(codes[1], "a-password")) fails _
  })
}

test "a username can't be given twice, even before its code has been used" {
  play(() => {
    _ = coordinator().send(Server.people.invite("Maria Silva", "maria", :seller))
    expect coordinator().send(Server.people.invite("Maria Souza", "Maria ", :sorter)) fails e
      and e.message == "Someone already has that username."
  })
}

test "a new code replaces a forgotten password, and keeps the member's role" {
  play(() => {
    (bia, boss) = (seller("bia"), coordinator())
    code = boss.send(Server.people.new_code(id_of(boss, "bia")))
    expect bia.send(Server.account.me()) fails e and e.kind is :signed_out
    expect anonymous().send(Server.account.sign_in("bia", "a-password")) fails _
    anonymous().send(Server.account.choose_password(code, "a-password"))
    expect signed_in("bia").send(Server.account.me()).role is :seller
  })
}

test "a new code replaces one that was lost or has expired, but not for someone who's disabled" {
  play(() => {
    boss = coordinator()
    first = boss.send(Server.people.invite("Ana", "ana", :sorter))
    renewal = Server.people.new_code(id_of(boss, "ana"))
    _ = boss.send(renewal)
    expect anonymous().send(Server.account.choose_password(first, "a-password")) fails _
    wait(day * 8)
    anonymous().send(Server.account.choose_password(boss.send(renewal), "a-password"))

    boss.send(Server.people.set_disabled(id_of(boss, "ana"), true))
    expect boss.send(renewal) fails e and e.message == "Enable their account first."
  })
}

test "a coordinator who has forgotten their password gets a new code from another" {
  play(() => {
    (cida, boss) = (invited("cida", :coordinator), coordinator())
    code = boss.send(Server.people.new_code(id_of(boss, "cida")))
    expect cida.send(Server.account.me()) fails e and e.kind is :signed_out
    anonymous().send(Server.account.choose_password(code, "a-password"))
    expect signed_in("cida").send(Server.account.me()).role is :coordinator
  })
}

test "a coordinator can make each change to anyone else's account, whatever their role" {
  play(() => {
    (boss, role, has_joined) = (coordinator(), Role.all[each(0..3)], each(true, false))
    first_code = boss.send(Server.people.invite("Ana", "ana", role))
    if has_joined {
      anonymous().send(Server.account.choose_password(first_code, "a-password"))
    }

    var expected = person(boss, "ana")
    match each("new code", "new role", "disable") {
      "new code" => {
        _ = boss.send(Server.people.new_code(expected.id))
        expected.is_invited = true
      }
      "new role" => {
        expected.role = Role.all[each(0..3)]
        boss.send(Server.people.set_role(expected.id, expected.role))
      }
      else => {
        boss.send(Server.people.set_disabled(expected.id, true))
        expected.is_disabled = true
      }
    }

    expect person(boss, "ana") == expected
  })
}

test "a coordinator can disable another, but can't lock themselves out" {
  play(() => {
    (cida, first) = (invited("cida", :coordinator), coordinator())
    cida.send(Server.people.set_disabled(id_of(cida, "admin"), true))
    expect first.send(Server.people.list()) fails e and e.kind is :signed_out
    own_id = id_of(cida, "cida")
    expect cida.send(Server.people.set_disabled(own_id, true)) fails e and e.kind is :forbidden
    expect cida.send(Server.people.set_role(own_id, :sorter)) fails e and e.kind is :forbidden
    expect cida.send(Server.people.new_code(own_id)) fails e and e.kind is :forbidden
  })
}

test "if two coordinators remove each other at once, just one of them is left" {
  play(() => {
    (cida, boss) = (invited("cida", :coordinator), coordinator())
    (cida_id, boss_id) = (id_of(boss, "cida"), id_of(boss, "admin"))
    first =
      each(Server.people.set_disabled(boss_id, true), Server.people.set_role(boss_id, :seller))
    simulate(only: [], () => {
      _ = tasks.all(
        () => cida.post_call(first),
        () => boss.post_call(Server.people.new_code(cida_id)),
      )
      expect [cida, boss].count(it => it.post_call(Server.people.list()).status() == 200) == 1
    })
  })
}

test "a coordinator who has been disabled can't get back in with a code that they kept" {
  play(() => {
    (cida, boss) = (invited("cida", :coordinator), coordinator())
    kept = cida.send(Server.people.invite("Spare", "spare", :coordinator))
    boss.send(Server.people.set_disabled(id_of(boss, "cida"), true))
    expect anonymous().send(Server.account.choose_password(kept, "a-password")) fails e
      and e.message == "This link has been used or has expired."
  })
}

// ## Through the page

test "a coordinator invites someone, who follows the link and signs in" with test_tabs {
  play(() => {
    office = coordinator().open_tab("/people")
    office.type("Their name", "Bia Santos")
    office.type("Their username", "bia")
    office.type("Their role", "seller")
    office.click("Invite")
    code = copy office.texts(css(".code"))[0]
    office.click("Copy a message")
    expect (office.copied() else "").ends_with("/code#{code}")

    phone = open_tab("/code#{code}", browser: "phone")
    phone.type("New password", "her-password")
    phone.click("Set password")
    phone.click("Sign in with it")
    sign_in_by_form(phone, "bia", "her-password")
    expect phone.is_visible("Bia Santos")
  })
}

test "a coordinator changes someone's role, and disables them" with test_tabs {
  play(() => {
    (bia, office) = (seller("bia"), coordinator().open_tab("/people"))
    office.click("Change bia")
    office.click("Sorter")
    expect bia.send(Server.account.me()).role is :sorter
    office.click("Change bia")
    office.click("Disable")
    expect bia.send(Server.account.me()) fails e and e.kind is :signed_out
    expect office.texts(css("main li .badge")) == ["Coordinator", "Disabled", "Sorter"]
  })
}

test "a coordinator is asked before a new code signs someone out" with test_tabs {
  play(() => {
    (ana, office) = (sorter("ana"), coordinator().open_tab("/people"))
    office.click("Change ana")
    office.click("Make a new code")
    expect ana.send(Server.account.me()) succeeds
    office.click("Make a new code")
    anonymous().send(Server.account.choose_password(office.texts(css(".code"))[0], "her-password"))
    expect ana.send(Server.account.me()) fails e and e.kind is :signed_out
  })
}
