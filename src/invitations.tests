// An invitation lasts only as long as its sender keeps their account and their role.
import test_tabs { css, open_tab }
import server/scenarios { TestClient, anonymous, checkpoint, kill, start, wait }
import ./account { joined, mailed_code, signed_in }
import ./helpers/delis { open_sample_deli }
import ./helpers/racing { Lag, race }
import ./helpers/requests { order_as_annie }
import ./main { play }
import ./people { id_of, invited }
import ./reset
import ./roles { Role }

with scenarios

const link_is_dead = "This link has been used or has expired."

// Returns the code in the link.
fn invite(sender: TestClient, name: Str, role: Role) -> Text {
  since = checkpoint()
  sender.send(Server.people.invite(name, "{name}@example.com", role))
  mailed_code(name, since)
}

// Returns whether the link worked.
fn accept(code: Str) -> Bool {
  anonymous().send(Server.reset.set_password(code, "a-password")) catch e {
    expect e.message == link_is_dead
    return false
  }

  true
}

fn names(admin: TestClient) -> List<Text> { admin.send(Server.people.list()).map(it => it.name) }

test "disabling or demoting an admin ends the invitations that are still theirs" with test_tabs {
  set_time_limit(5m)
  play(() => {
    ((bob, _), me) = (invited("bob", :admin), signed_in("admin"))
    (cat, dan) = (invite(bob, "cat", :admin), invite(bob, "dan", :staff))
    _ = invite(bob, "eve", :staff)
    expect accept(dan)
    eve = invite(me, "eve", :staff)
    if each(false, true) {
      kill()
      start([])
    }

    office = me.open_tab("/people")
    (removing, restoring) = each(
      ("Disable bob@example.com", "Enable bob@example.com"),
      ("Make bob@example.com staff", "Make bob@example.com admin"),
    )

    for label in [removing, restoring] {
      wait(2s)
      office.click(label)
      expect not office.has_text(css("main"), "cat@example.com")
      tab = open_tab("/reset#{cat}", browser: label)
      tab.type("Password", "a-password")
      tab.click("Set password")
      expect tab.is_visible(link_is_dead)
    }

    expect accept(eve) and names(me) == ["Admin", "bob", "dan", "eve"]
    for name in ["dan", "eve"] {
      expect signed_in(name).send(Server.account.viewer())?.is_staff == true
    }
  })
}

test "an invitation that's sent or accepted just as its sender is removed leaves no link" (
  lags: [Lag; 3],
  is_demoted: Bool,
) {
  set_time_limit(5m)
  play(() => {
    ((bob, bob_id), me) = (invited("bob", :admin), signed_in("admin"))
    cat = invite(bob, "cat", :admin)
    removing = if is_demoted {
      me.new_call(Server.people.set_role(bob_id, :staff))
    } else {
      me.new_call(Server.people.set_disabled(bob_id, true))
    }

    accepting = anonymous().new_call(Server.reset.set_password(cat, "a-password"))
    inviting = bob.new_call(Server.people.invite("dan", "dan@example.com", :admin))
    replies = race([removing, accepting, inviting], lags)
    expect replies[0].status() == 200 and not accept(cat)
    expect names(me)
      == if replies[1].status() == 200 { ["Admin", "bob", "cat"] } else { ["Admin", "bob"] }
  })
}

test "an account that has ordered can't be removed as if it were only invited" with test_tabs {
  play(() => {
    staff = open_sample_deli()
    order_as_annie(joined("ann"))
    expect staff.send(Server.people.invite("Ann", "ann@example.com", :customer)) fails _
    expect staff.send(Server.people.withdraw(id_of(staff, "ann"))) fails _
    expect staff.open_tab("/tickets").texts(css(".ticket :is(h3, .account)"))
      == ["#1 Annie", "Account: ann@example.com"]
  })
}

// ## Whatever is done to whom

type Who = bob | sam | cat | dan

// The first admin takes every step, apart from an invitation that names its sender.
type Step =
  | invite(Who?, Who, Role)
  | accept(Who)
  | delete(Who)
  | set_role(Who, Role)
  | set_disabled(Who, Bool)
  | restart

// `invitation` is there until they accept. Disabling someone ends the link that they were sent.
data Account { role: Role, invitation: Invitation? = none, is_disabled: Bool = false }
data Invitation { sender: Who?, code: Text? }
data Model { accounts: Map<Who, Account> = Map(), codes: List<Text> = [] }

const lead_up: List<Step> = [
  :invite(none, :bob, :admin),
  :accept(:bob),
  :invite(:bob, :sam, :staff),
  :accept(:sam),
  :invite(:bob, :cat, :admin),
  :invite(:sam, :dan, :customer),
]

test "a link works just if it's the latest, and its sender hasn't since been disabled or demoted" (
  steps: [Step; 6],
) {
  set_time_limit(5m)
  play(() => {
    me = signed_in("admin")
    var model = Model {}
    for step in lead_up + steps {
      model.take_step(me, step)
      expect listed(me) == model.listed()
    }

    for who in Who.all { model.take_step(me, :set_disabled(who, false)) }
    for code in model.codes {
      expect accept(code) == model.accounts.any((_, it) => it.invitation?.code == code)
    }
  })
}

// Each person's name, their role, and whether they're invited and disabled.
fn listed(me: TestClient) -> List<(Text, Role, Bool, Bool)> {
  others =
    me.send(Server.people.list()).filter(it => it.name != "Admin").sorted_by(it => it.name[..])
  others.map(it => (it.name, it.role, it.is_invited, it.is_disabled))
}

fn Model.listed(self) -> List<(Text, Role, Bool, Bool)> {
  all = @accounts.map(
    (who, it) => (Text(who.name), it.role, it.invitation is not none, it.is_disabled)
  )
  all.sorted_by(it => it.0[..])
}

// This takes a step if it's allowed, and changes the model to match.
fn Model.take_step(edit self, me: TestClient, step: Step) {
  match step {
    :invite(sender, who, role) => {
      if not @may_invite(sender, who, role) { return }
      code = invite(signed_in(sender?.name else "admin"), who.name, role)
      @codes.push(code)
      @accounts[who] = Account { role, invitation: Invitation { sender, code } }
    }
    :accept(who) => {
      expect accept(@accounts.get(who)?.invitation?.code else return)
      @accounts[who].invitation = none
    }
    :delete(who) => {
      if @accounts.get(who)?.invitation is none { return }
      me.send(Server.people.withdraw(id_of(me, who.name)))
      _ = @accounts.swap_remove(who)
    }
    :set_role(who, role) => {
      earlier = copy (@accounts.get(who)?.role else return)
      if (earlier, role) == (:admin, :admin) { return }
      me.send(Server.people.set_role(id_of(me, who.name), role))
      @accounts[who].role = role
      if Int(role) < Int(earlier) { @end_invitations_from(who) }
    }
    :set_disabled(who, is_disabled) => {
      if not @accounts.has(who) { return }
      me.send(Server.people.set_disabled(id_of(me, who.name), is_disabled))
      @accounts[who].is_disabled = is_disabled
      if not is_disabled { return }
      if edit @accounts[who].invitation is some(own) { own.code = none }
      @end_invitations_from(who)
    }
    :restart => {
      kill()
      start([])
    }
  }
}

fn Model.may_invite(self, sender: Who?, who: Who, role: Role) -> Bool {
  guest = @accounts.get(who)
  if guest is some(it) and (it.invitation is none or it.is_disabled) { return false }
  by = @accounts.get(sender else return true) else return false
  if by.invitation is not none or by.is_disabled { return false }
  by.role is :admin
    or (by.role is :staff and role is :customer and (guest?.role else :customer) is :customer)
}

fn Model.end_invitations_from(edit self, sender: Who) {
  @accounts.retain((_, it) => it.invitation?.sender != sender)
}
