// An invitation lasts only while whoever last sent it is a hydrologist who can sign in.
import test_tabs { css }
import server/scenarios { TestClient, anonymous, checkpoint, kill, start, wait }
import ./account { hydrologist, mailed_code, signed_in }
import ./main { play }
import ./people { id_of, invited }
import ./reset
import ./roles { Role }

with scenarios

// Returns the code in the link.
fn invite(sender: TestClient, name: Str, role: Role = :technician) -> Text {
  since = checkpoint()
  sender.send(Server.people.invite(name, "{name}@example.com", role))
  mailed_code(name, since)
}

fn joins_by(code: Str) -> Bool {
  anonymous().post_call(Server.reset.set_password(code, "a-password")).status() == 200
}

fn listed_names(staff: TestClient) -> List<Text> {
  staff.send(Server.people.list()).map(it => Text(it.email.cut('@').0)).sorted()
}

test "disabling or demoting a hydrologist ends the invitations that they were the last to send"
    with test_tabs {
  play(() => {
    (hana, (ida, _)) = (hydrologist(), invited("ida", :hydrologist))
    ended_links = [invite(ida, "ida2", :hydrologist), invite(ida, "cy")]
    _ = invite(ida, "di")
    expect joins_by(invite(ida, "eve"))
    newer_link = invite(hana, "di")
    if each(false, true) {
      kill()
      start([])
    }

    (ousting, restoring) = each(
      ("Disable ida@example.com", "Enable ida@example.com"),
      ("Make ida@example.com a technician", "Make ida@example.com a hydrologist"),
    )
    tab = hana.open_tab("/people")
    tab.click(ousting)
    expect not ended_links.any(code => joins_by(code))

    // She has to invite some of them again, so this stays until she dismisses it.
    wait(5m)
    expect tab.is_visible("ida's invitations to ida2@example.com and cy@example.com have ended.")
    expect tab.count(css("main li")) == 4 and listed_names(hana) == ["admin", "di", "eve", "ida"]

    tab.click(restoring)
    expect not ended_links.any(code => joins_by(code))
    wait(10m)
    since = checkpoint()
    for name in ["ida2", "cy"] {
      anonymous().send(Server.reset.send_link("{name}@example.com"))
    }

    wait(1m)
    expect since.outgoing_calls("MAIL").is_empty()

    expect joins_by(newer_link) and joins_by(invite(hana, "cy"))
    for name in ["cy", "di", "eve"] {
      expect signed_in(name).send(Server.account.my_name()) == name
    }
  })
}
