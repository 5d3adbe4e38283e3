// An invitation lasts only while whoever last sent it is a hydrologist who can sign in.
import tasks
import test_tabs { css }
import server/scenarios { TestClient, anonymous, checkpoint, kill, start, wait }
import ./helpers { hydrologist, id_of, invite, invited, joins_by, signed_in }
import ./account
import ./main { play }
import ./people
import ./reset
import ./roles { Role }

with scenarios

fn listed_names(staff: TestClient) -> List<Text> {
  staff.send(Server.people.list()).map(it => Text(it.email.cut('@').0)).sorted()
}

test "disabling or demoting a hydrologist ends the invitations that they were the last to send"
    with test_tabs {
  set_time_limit(2m)
  play(() => {
    (hana, (ida, _)) = (hydrologist(), invited("ida", :hydrologist))
    ended_links = [invite(ida, "ida2", :hydrologist), invite(ida, "cy")]
    _ = invite(ida, "di")
    expect joins_by(invite(ida, "eve"))
    newer_link = invite(hana, "di")
    if each(false, true) {
      kill()
      start([])
    }

    (ousting, restoring) = each(
      ("Disable ida@example.com", "Enable ida@example.com"),
      ("Make ida@example.com a technician", "Make ida@example.com a hydrologist"),
    )
    tab = hana.open_tab("/people")
    tab.click(ousting)
    expect not ended_links.any(code => joins_by(code))

    // She has to invite some of them again, so this stays until she dismisses it.
    wait(1m)
    expect tab.is_visible("ida's invitations to ida2@example.com and cy@example.com have ended.")
    expect tab.count(css("main li")) == 4 and listed_names(hana) == ["admin", "di", "eve", "ida"]

    tab.click(restoring)
    expect not ended_links.any(code => joins_by(code))
    tab.close()

    // A forgotten password's link isn't sent within ten minutes of the last one.
    wait(10m)
    since = checkpoint()
    for name in ["ida2", "cy"] {
      anonymous().send(Server.reset.send_link("{name}@example.com"))
    }

    wait(1m)
    expect since.outgoing_calls("MAIL").is_empty()

    expect joins_by(newer_link) and joins_by(invite(hana, "cy"))
    for name in ["cy", "di", "eve"] {
      expect signed_in(name).send(Server.account.my_name()) == name
    }
  })
}

test "whoever disables a hydrologist is told what has ended, whatever the network does"
    with test_tabs {
  play(() => {
    (hana, (ida, _), _) = (hydrologist(), invited("ida", :hydrologist), invited("ann"))
    _ = invite(ida, "cy")
    tab = hana.open_tab("/people")
    tab.click("Disable ann@example.com")
    expect not tab.has_text(css("body"), "ended")

    tab.set_network(each(:lost_request(1), :lost_reply(1), :repeat(5s)))
    tab.click("Disable ida@example.com")
    wait(45s)
    expect tab.is_visible("ida's invitation to cy@example.com has ended.")
  })
}

test "an invitation that crosses its sender's disabling or demotion doesn't outlast it" {
  play(() => {
    (hana, (ida, ida_id)) = (hydrologist(), invited("ida", :hydrologist))
    ousting =
      each(Server.people.set_disabled(ida_id, true), Server.people.set_role(ida_id, :technician))
    simulate(only: [], () => {
      calls_made = [
        ida.new_call(Server.people.invite("ida2", "ida2@example.com", :hydrologist)),
        hana.new_call(ousting),
      ]
      replies = tasks.map_index(2, i => calls_made[i].send())
      expect replies[0].status() is 200 | 401 | 403 and replies[1].status() == 200
      expect replies[1].contains("ida2@example.com") == (replies[0].status() == 200)
      expect listed_names(hana) == ["admin", "ida"]
    })
  })
}

test "someone who joins as their sender is disabled is either in, or among those that ended" {
  play(() => {
    (hana, (ida, ida_id)) = (hydrologist(), invited("ida", :hydrologist))
    code = invite(ida, "cy")
    simulate(only: [], () => {
      calls_made = [
        anonymous().new_call(Server.reset.set_password(code, "a-password")),
        hana.new_call(Server.people.set_disabled(ida_id, true)),
      ]
      replies = tasks.map_index(2, i => calls_made[i].send())
      has_joined = replies[0].status() == 200
      expect replies[1].status() == 200 and replies[1].contains("cy@example.com") != has_joined
      expect listed_names(hana).has("cy") == has_joined
    })
  })
}

// ## Any history of invitations

type Person = admin | ida | cy | di
type Act = invite(Role) | delete | disable | enable | set_role(Role)

// In `act`, the first person does it to the second.
type Step = act(Person, Act, Person) | follow_link(Person) | restart
type Steps = List<Step> where it.size <= 16

type Presence = absent | invited(by: Person) | joined

data Account {
  presence: Presence = :absent,
  role: Role = :technician,
  is_disabled: Bool = false,
  link: Text = "",             // This is the last that they were sent.
  is_link_void: Bool = false,  // Disabling someone ends their own link too.
}

fn Account.is_in_charge(self) -> Bool {
  @presence is :joined and @role is :hydrologist and not @is_disabled
}

// Takes the step on the server and in `accounts`, unless People wouldn't offer it.
fn take_step(edit accounts: List<Account>, step: Step) {
  match step {
    :act(actor, act, subject) if actor != subject and accounts[Int(actor)].is_in_charge() =>
      act_on(edit accounts[Int(subject)], actor, act, subject)
    :act(..) => {}
    :follow_link(person) => {
      edit account = accounts[Int(person)]
      may_join = account.presence is :invited(_) and not account.is_link_void
      if not account.link.is_empty() { expect joins_by(account.link) == may_join }
      if may_join { account.presence = :joined }
    }
    :restart => {
      kill()
      start([])
    }
  }

  for i in 0..accounts.size {
    if accounts[i].presence is :invited(sender) and not accounts[Int(sender)].is_in_charge() {
      accounts[i] = Account { link: accounts[i].link }
    }
  }
}

fn act_on(edit account: Account, actor: Person, act: Act, subject: Person) {
  staff = signed_in(actor.name)
  match act {
    :invite(role)
      if account.presence is not :joined and not account.is_disabled => account = Account {
        presence: :invited(actor),
        role,
        link: invite(staff, subject.name, role),
      }
    :delete if account.presence is :invited(_) => {
      staff.send(Server.people.withdraw(id_of(staff, subject.name)))
      account = Account { link: account.link }
    }
    :disable | :enable if account.presence is not :absent => {
      account.is_disabled = act is :disable
      if account.is_disabled { account.is_link_void = true }
      _ = staff.send(Server.people.set_disabled(id_of(staff, subject.name), account.is_disabled))
    }
    :set_role(role) if account.presence is not :absent => {
      account.role = role
      _ = staff.send(Server.people.set_role(id_of(staff, subject.name), role))
    }
    else => {}
  }
}

// So that a short list of steps has invitations from two senders to work with.
const opening: List<Step> = [
  :act(:admin, :invite(:hydrologist), :ida),
  :follow_link(:ida),
  :act(:ida, :invite(:hydrologist), :cy),
  :act(:admin, :invite(:technician), :di),
]

test "an invitation is open exactly while its last sender has stayed in charge" (steps: Steps) {
  set_time_limit(5m)
  play(() => {
    var accounts = List.filled(Person.all.size, Account {})
    accounts[Int(Person.admin)] = Account { presence: :joined, role: :hydrologist }
    for step in opening + steps + Person.all.map(it => Step.follow_link(it)) {
      take_step(edit accounts, step)
      in_charge = Person.all.first_where(it => accounts[Int(it)].is_in_charge())
      present = Person.all.filter(it => accounts[Int(it)].presence is not :absent)
      expect listed_names(signed_in(in_charge?.name else panic("nobody can oust themselves")))
        == present.map(it => Text(it.name)).sorted()
    }
  })
}
