// When an invitation ends.
import tasks
import server/scenarios { TestClient, anonymous, checkpoint, kill, set_peer, start, wait }
import ./account
import ./helpers/users { id_of, invited, link_works, mailed_code, send_invitation, signed_in }
import ./main { play }
import ./people
import ./reset
import ./roles { Role }

test "a withdrawn invitation's link no longer works" with scenarios {
  play(() => {
    (admin, since) = (signed_in("admin"), checkpoint())
    admin.send(Server.people.invite("ann", "ann@example.com", :buyer))
    code = mailed_code("ann", since)
    admin.send(Server.people.withdraw(id_of(admin, "ann")))
    expect anonymous().send(Server.reset.set_password(code, "a-password")) fails e
      and e.kind is :invalid
    expect admin.send(Server.people.list()).map(it => it.name) == ["Admin"]
  })
}

fn roles_listed(staff: TestClient) -> List<Text> {
  staff.send(Server.people.list()).map(it => Text("{it.name}: {it.role.name}")).sorted()
}

test "an admin who has been disabled can't come back by an invitation that they sent"
    with scenarios {
  play(() => {
    (a, (b, b_id)) = (signed_in("admin"), invited("b", :admin))
    code = send_invitation(b, "x", :admin)
    a.send(Server.people.set_disabled(b_id, true))
    expect not link_works(code)
    expect roles_listed(a) == ["Admin: admin", "b: admin"]

    wait(1h)  // An address is only mailed so often.
    since = checkpoint()
    anonymous().send(Server.reset.send_link("x@example.com"))
    wait(1h)
    expect since.outgoing_calls("MAIL x@example.com").is_empty()

    a.send(Server.people.set_disabled(b_id, false))
    expect not link_works(code)
    expect link_works(send_invitation(a, "x", :admin))
    expect signed_in("x").send(Server.account.is_admin())
  })
}

test "an admin who is made a buyer keeps just the invitations that a buyer could send"
    with scenarios {
  play(() => {
    (a, (b, b_id)) = (signed_in("admin"), invited("b", :admin))
    (x_code, y_code) = (send_invitation(b, "x", :admin), send_invitation(b, "y", :sawyer))
    expect link_works(send_invitation(b, "z", :buyer))
    a.send(Server.people.set_role(b_id, :buyer))
    expect not link_works(x_code) and link_works(y_code)
    expect roles_listed(a) == ["Admin: admin", "b: buyer", "y: sawyer", "z: buyer"]
  })
}

test "an invitation that's sent just as its sender is disabled or demoted doesn't last"
    with scenarios {
  play(() => {
    (a, (b, b_id)) = (signed_in("admin"), invited("b", :admin))
    rivals = [
      a.new_call(
        each(Server.people.set_disabled(b_id, true), Server.people.set_role(b_id, :buyer))
      ),
      b.new_call(Server.people.invite("x", "x@example.com", :admin)),
    ]

    statuses = simulate(only: [], () => tasks.map_index(2, i => rivals[i].send().status()))
    expect statuses[0] == 200 and statuses[1] < 500
    expect a.send(Server.people.list()).map(it => it.name) == ["Admin", "b"]
  })
}

test "an invitation that ends while the mail is down is never sent" with scenarios {
  play(() => {
    (a, (b, b_id), since) = (signed_in("admin"), invited("b", :admin), checkpoint())
    set_peer("smtp", :down)
    b.send(Server.people.invite("x", "x@example.com", :admin))
    wait(1m)
    a.send(Server.people.set_disabled(b_id, true))
    set_peer("smtp", :ok)
    wait(1h)
    expect since.outgoing_calls("MAIL x@example.com").is_empty()
  })
}

// ## Against a plain model

// Runs generated changes to accounts on the real server and on a plain model, and compares who is
// listed after each one, and whose link works.

// Ann and Bo start as admins. Each has invited someone, and Bo has invited one for each role.
type Name = ann | bo | new_admin | new_buyer | new_sawyer | anns_sawyer
type Actor = first_admin | ann | bo

type Action =
  | invite(by: Actor, who: Name, role: Role)
  | set_role(by: Actor, who: Name, role: Role)
  | switch_disabled(by: Actor, who: Name)
  | demote(is_bo: Bool, role: Role)
  | disable(is_bo: Bool)
  | use_link(Name)
  | crash

type Actions = List<Action> where it.size <= 8

// `code` is none once being disabled has ended their link, though they could ask for another.
data Invitation { sender: Text, code: Text? }
data Account { role: Role, is_disabled: Bool = false, invitation: Invitation? = none }
data Model { accounts: Map<Text, Account> = Map(), ended_codes: List<Text> = [] }

table may_give(giver: Role, role: Role) -> Bool {
  :admin | _       => true
  :buyer | :sawyer => true
  _      | _       => false
}

fn Model.can_give(self, name: Str, role: Role) -> Bool {
  @accounts.get(name) is some(giver)
    and not giver.is_disabled
    and giver.invitation is none
    and may_give(giver.role, role)
}

// Nobody changes their own account.
fn Model.can_change(self, by: Str, who: Str) -> Bool {
  by != who and @accounts.get(who) is some(account) and @can_give(by, account.role)
}

fn Model.invite(edit self, by: Str, who: Str, role: Role) {
  if not @can_give(by, role) { return }
  if @accounts.get(who) is some(was) {
    if was.invitation is none or was.is_disabled or not @can_change(by, who) { return }
  }

  code = send_invitation(signed_in(by), who, role)
  @accounts[who] = Account { role, invitation: Invitation { sender: by, code } }
}

fn Model.set_role(edit self, by: Str, who: Str, role: Role) {
  if not @can_give(by, :admin) or not @can_change(by, who) { return }
  client = signed_in(by)
  client.send(Server.people.set_role(id_of(client, who), role))
  edit account = @accounts.get(who) else never
  account.role = role
  if edit account.invitation is some(invitation) { invitation.sender = by }
}

fn Model.set_disabled(edit self, by: Str, who: Str, is_disabled: Bool) {
  if not @can_change(by, who) { return }
  client = signed_in(by)
  client.send(Server.people.set_disabled(id_of(client, who), is_disabled))
  edit account = @accounts.get(who) else never
  account.is_disabled = is_disabled
  if is_disabled and edit account.invitation is some(invitation) { invitation.code = none }
}

fn Model.use_link(edit self, who: Str) {
  code = copy @accounts.get(who)?.invitation?.code else return
  expect link_works(code)
  edit account = @accounts.get(who) else never
  account.invitation = none
}

fn Model.end_stale_invitations(edit self) {
  for who, account in copy @accounts {
    invitation = account.invitation else continue
    if @can_give(invitation.sender, account.role) { continue }
    _ = @accounts.swap_remove(who)
    if invitation.code is some(code) { @ended_codes.push(code) }
  }
}

fn Model.expect_people(self) {
  listed = signed_in("admin").send(Server.people.list())
  expect listed.map(it => (Text(it.email), it.role.name, it.is_invited)).sorted()
    == @accounts
      .map((who, it) => (Text("{who}@example.com"), it.role.name, it.invitation is not none))
      .sorted()
}

fn name_of(actor: Actor) -> Str {
  if actor is :first_admin { "admin" } else { actor.name }
}

fn ann_or_bo(is_bo: Bool) -> Str {
  if is_bo { "bo" } else { "ann" }
}

fn play_both(actions: [Action]) {
  play(() => {
    _ = (invited("ann", :admin), invited("bo", :admin))
    var model = Model {}
    for name in ["admin", "ann", "bo"] { model.accounts[name] = Account { role: :admin } }
    model.invite("ann", "anns_sawyer", :sawyer)
    for role in Role.all { model.invite("bo", "new_{role.name}", role) }

    for action in actions {
      match action {
        :invite(by, who, role) => model.invite(name_of(by), who.name, role)
        :set_role(by, who, role) => model.set_role(name_of(by), who.name, role)
        :switch_disabled(by, who) => model.set_disabled(
          name_of(by),
          who.name,
          model.accounts.get(who.name)?.is_disabled == false,
        )
        :demote(is_bo, role) => model.set_role("admin", ann_or_bo(is_bo), role)
        :disable(is_bo) => model.set_disabled("admin", ann_or_bo(is_bo), true)
        :use_link(who) => model.use_link(who.name)
        :crash => {
          kill()
          start([])
        }
      }

      model.end_stale_invitations()
      model.expect_people()
    }

    for code in model.ended_codes { expect not link_works(code) }
    for who in Name.all { model.use_link(who.name) }
  })
}

test "an invitation lasts just while its sender could send it, whatever people do" (
  actions: Actions,
) with scenarios {
  set_time_limit(5m)
  play_both(actions)
}

// A short generated run seldom lines these up.
test "an invitation's sender is whoever last invited that person or set their role" with scenarios {
  handover: Action = each(
    Action.invite(:ann, :new_buyer, :buyer),
    Action.set_role(:ann, :new_sawyer, :admin),
    Action.set_role(:ann, :new_admin, :sawyer),
    Action.switch_disabled(:ann, :new_admin),  // This doesn't make Ann its sender.
  )
  is_bo = each(true, false)
  play_both([
    handover,
    each(Action.disable(is_bo), Action.demote(is_bo, :buyer), Action.demote(is_bo, :sawyer)),
  ])
}
