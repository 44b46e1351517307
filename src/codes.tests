// Runs generated changes to accounts, and then tries every code that was ever handed out.
import tasks
import server/scenarios { anonymous, kill, start }
import ./account { signed_in }
import ./main { play }
import ./people { coordinator, id_of, invited }

with scenarios

// The first coordinator, "admin", is always there. Cida is another, who may lose her place.
type Maker = admin | cida
type Loss = disabled | demoted_to_sorter | demoted_to_seller | given_a_new_code

type Step =
  | invite(by: Maker, role: Role)
  | renew_the_latest(by: Maker)
  | confirm_cidas_role
  | remove_cida(Loss)
  | restart

type Steps = List<Step> where it.size <= 6

data Handout { code: Text, username: Text, by: Maker, should_work: Bool = true }

// She's then made a coordinator again, which mustn't bring her old codes back.
fn remove_and_restore_cida(loss: Loss) {
  boss = coordinator()
  id = id_of(boss, "cida")
  match loss {
    :disabled => for is_disabled in [true, false] {
      boss.send(Server.people.set_disabled(id, is_disabled))
    }
    :demoted_to_sorter => boss.send(Server.people.set_role(id, :sorter))
    :demoted_to_seller => boss.send(Server.people.set_role(id, :seller))
    :given_a_new_code => {
      code = boss.send(Server.people.new_code(id))
      anonymous().send(Server.account.choose_password(code, "a-password"))
    }
  }

  boss.send(Server.people.set_role(id, :coordinator))
}

fn run(steps: [Step]) {
  play(() => {
    (boss, _) = (coordinator(), invited("cida", :coordinator))
    var handouts = List<Handout>()
    for i, step in steps {
      match step {
        :invite(by, role) => {
          code = signed_in(by.name).send(Server.people.invite("New", "new-{i}", role))
          handouts.push(Handout { code, username: "new-{i}", by })
        }
        :renew_the_latest(by) => {
          username = copy handouts.last()?.username else continue
          code = signed_in(by.name).send(Server.people.new_code(id_of(boss, username)))
          for edit it in handouts {
            if it.username == username { it.should_work = false }
          }

          handouts.push(Handout { code, username, by })
        }
        :confirm_cidas_role => {
          boss.send(Server.people.set_role(id_of(boss, "cida"), :coordinator))
          boss.send(Server.people.set_disabled(id_of(boss, "cida"), false))
        }
        :remove_cida(loss) => {
          remove_and_restore_cida(loss)
          for edit it in handouts {
            if it.by is :cida { it.should_work = false }
          }
        }
        :restart => {
          kill()
          start([])
        }
      }
    }

    for it in handouts {
      reply = anonymous().post_call(Server.account.choose_password(it.code, "a-password"))
      expect reply.status() == if it.should_work { 200 } else { 400 }
    }
  })
}

test "a code works until it's replaced, or its maker loses their place" (steps: Steps) {
  set_time_limit(2m)
  run(steps)
}

test "that holds for each role, each way to lose a place, and whoever made the latest code" {
  (role, loss) = (Role.all[each(0..3)], Loss.all[each(0..4)])
  run([
    :invite(:admin, role),
    :invite(:cida, role),
    :invite(:admin, role),
    :renew_the_latest(:cida),
    :invite(:cida, role),
    :renew_the_latest(:admin),
    :remove_cida(loss),
  ])
}

test "a code that's made just as its maker is removed doesn't work either" {
  play(() => {
    (boss, cida) = (coordinator(), invited("cida", :coordinator))
    id = id_of(boss, "cida")
    removal = each(Server.people.set_disabled(id, true), Server.people.set_role(id, :seller))
    simulate(only: [], () => {
      (made, removed) = tasks.all(
        () => cida.post_call(Server.people.invite("Spare", "spare", :coordinator)),
        () => boss.post_call(removal),
      )
      expect removed.status() == 200 and made.status() < 500
      if made.status() == 200 {
        use = Server.account.choose_password(made.text_at(""), "a-password")
        expect made.text_at("").size == 19 and anonymous().post_call(use).status() == 400
      }
    })
  })
}
