// An invitation lasts only as long as its sender keeps their account and their role.
import test_tabs { css, open_tab }
import server/scenarios { TestClient, anonymous, checkpoint, kill, start, wait }
import ./account { mailed_code, signed_in }
import ./main { play }
import ./people { invited }
import ./reset
import ./roles { Role }

with scenarios

const link_is_dead = "This link has been used or has expired."

// Returns the code in the link.
fn invite(sender: TestClient, name: Str, role: Role) -> Text {
  since = checkpoint()
  sender.send(Server.people.invite(name, "{name}@example.com", role))
  mailed_code(name, since)
}

// Returns whether the link worked.
fn accept(code: Str) -> Bool {
  anonymous().send(Server.reset.set_password(code, "a-password")) catch e {
    expect e.message == link_is_dead
    return false
  }

  true
}

fn names(admin: TestClient) -> List<Text> { admin.send(Server.people.list()).map(it => it.name) }

test "disabling or demoting an admin ends the invitations that are still theirs" with test_tabs {
  set_time_limit(5m)
  play(() => {
    ((bob, _), me) = (invited("bob", :admin), signed_in("admin"))
    (cat, dan) = (invite(bob, "cat", :admin), invite(bob, "dan", :staff))
    _ = invite(bob, "eve", :staff)
    expect accept(dan)
    eve = invite(me, "eve", :staff)
    if each(false, true) {
      kill()
      start([])
    }

    office = me.open_tab("/people")
    (removing, restoring) = each(
      ("Disable bob@example.com", "Enable bob@example.com"),
      ("Make bob@example.com staff", "Make bob@example.com admin"),
    )

    for label in [removing, restoring] {
      wait(2s)
      office.click(label)
      expect not office.has_text(css("main"), "cat@example.com")
      tab = open_tab("/reset#{cat}", browser: label)
      tab.type("Password", "a-password")
      tab.click("Set password")
      expect tab.is_visible(link_is_dead)
    }

    expect accept(eve) and names(me) == ["Admin", "bob", "dan", "eve"]
    for name in ["dan", "eve"] {
      expect signed_in(name).send(Server.account.viewer())?.is_staff == true
    }
  })
}
