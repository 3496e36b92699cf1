import tasks
import test_tabs { css, open_tab }
import server/scenarios { TestClient, anonymous, checkpoint, kill, start, stored_rows, wait }
import ./account { joined, mailed_code, signed_in }
import ./main { play }
import ./people
import ./reset
import ./roles { Role }

// Returns someone whom the admin has invited, and their account's id.
pub fn invited(name: Str, role: Role = :customer) -> (TestClient, Text) {
  (admin, since) = (signed_in("admin"), checkpoint())
  admin.send(Server.people.invite(name, "{name}@example.com", role))
  anonymous().send(Server.reset.set_password(mailed_code(name, since), "a-password"))
  (signed_in(name), id_of(admin, name))
}

fn id_of(staff: TestClient, name: Str) -> Text {
  everyone = staff.send(Server.people.list())
  copy (everyone.first_where(it => it.email == "{name}@example.com") else panic("not listed")).id
}

test "an admin invites a photographer, demotes them, and disables them" with scenarios, test_tabs {
  play(() => {
    (office, since) = (signed_in("admin").open_tab("/account"), checkpoint())
    office.click("People")
    office.type("Their name", "ann")
    office.type("Their email", "ann@example.com")
    office.type("Their role", "photographer")
    office.click("Invite")
    anonymous().send(Server.reset.set_password(mailed_code("ann", since), "a-password"))

    ann = signed_in("ann")
    expect ann.send(Server.people.list()).size == 2
    office.click("Make ann@example.com customer")
    expect ann.send(Server.people.list()) fails e and e.kind is :forbidden
    office.click("Disable ann@example.com")
    expect ann.send(Server.people.list()) fails e and e.kind is :signed_out
  })
}

test "a photographer can't give a role, or change their equals or an admin" with scenarios {
  play(() => {
    ((ann, _), _) = (invited("ann", :photographer), invited("bo", :photographer))
    inviting = Server.people.invite("cy", "cy@example.com", :photographer)
    expect ann.send(inviting) fails e and e.kind is :forbidden
    for person in ann.send(Server.people.list()) {
      expect ann.send(Server.people.set_disabled(person.id, true)) fails e and e.kind is :forbidden
    }
  })
}

test "a photographer can enable a customer whom an admin has disabled" with scenarios {
  play(() => {
    ((pat, _), (_, ann_id)) = (invited("pat", :photographer), invited("ann"))
    signed_in("admin").send(Server.people.set_disabled(ann_id, true))
    pat.send(Server.people.set_disabled(ann_id, false))
    expect signed_in("ann").send(Server.account.my_name()) == "ann"
  })
}

test "an admin can disable another, even the first, but not themselves" with scenarios {
  play(() => {
    ((ann, ann_id), first) = (invited("ann", :admin), signed_in("admin"))
    ann.send(Server.people.set_disabled(id_of(ann, "admin"), true))
    expect first.send(Server.people.list()) fails e and e.kind is :signed_out
    expect ann.send(Server.people.set_disabled(ann_id, true)) fails e and e.kind is :forbidden
  })
}

// ## Withdrawing an invitation

// Returns their account's id and their link's code, which they haven't used.
fn pending(name: Str, role: Role) -> (Text, Text) {
  (admin, since) = (signed_in("admin"), checkpoint())
  admin.send(Server.people.invite(name, "{name}@example.com", role))
  (id_of(admin, name), mailed_code(name, since))
}

fn emails(staff: TestClient) -> List<Text> {
  staff.send(Server.people.list()).map(person => person.email).sorted()
}

test "withdrawing an invitation ends its link and its role, and frees the address"
    with scenarios, test_tabs {
  play(() => {
    ((_, code), (_, other_code)) = (pending("ann", :photographer), pending("bo", :customer))
    admin = signed_in("admin")
    office = admin.open_tab("/people")
    office.click("Delete ann@example.com")
    expect office.count(css(".list li")) == 2
    expect emails(admin) == ["admin@example.com", "bo@example.com"]
    expect stored_rows("names").size == 2

    expect anonymous().send(Server.reset.set_password(code, "a-password")) fails e
      and e.message == "This link has been used or has expired."
    anonymous().send(Server.reset.set_password(other_code, "a-password"))
    expect not joined("ann").send(Server.account.is_staff())
  })
}

test "an invitation that has been accepted can't be withdrawn" with scenarios, test_tabs {
  play(() => {
    ((ann, id), admin) = (invited("ann"), signed_in("admin"))
    office = admin.open_tab("/people")
    expect office.is_visible("Disable ann@example.com")
      and not office.is_visible("Delete ann@example.com")
    expect admin.send(Server.people.withdraw(id)) fails e and e.code == "in_use"
    expect ann.send(Server.account.my_name()) == "ann"
  })
}

test "a photographer can withdraw only a customer's invitation, and a customer nobody's"
    with scenarios {
  play(() => {
    ((pat, _), bo) = (invited("pat", :photographer), joined("bo"))
    role = each(Role.customer, :photographer, :admin)
    (id, code) = pending("ann", role)
    withdrawing = Server.people.withdraw(id)
    expect anonymous().send(withdrawing) fails e and e.kind is :signed_out
    expect bo.send(withdrawing) fails e and e.kind is :forbidden
    if role is :customer {
      pat.send(withdrawing)
      expect not emails(pat).has("ann@example.com")
    } else {
      expect pat.send(withdrawing) fails e and e.kind is :forbidden
      anonymous().send(Server.reset.set_password(code, "a-password"))
      expect signed_in("ann").send(Server.account.my_name()) == "ann"
    }
  })
}

test "if an invitation is withdrawn just as it's accepted, exactly one of the two happens"
    with scenarios {
  play(() => {
    ((id, code), admin) = (pending("ann", :photographer), signed_in("admin"))
    simulate(only: [], () => {
      replies = tasks.map_index(2, i => if i == 0 {
        admin.post_call(Server.people.withdraw(id))
      } else {
        anonymous().post_call(Server.reset.set_password(code, "a-password"))
      })

      (was_withdrawn, was_accepted) = (replies[0].status() == 200, replies[1].status() == 200)
      signing_in = anonymous().post_call(Server.account.sign_in("ann@example.com", "a-password"))
      expect was_withdrawn != was_accepted
      expect emails(admin).has("ann@example.com") == was_accepted
      expect (signing_in.status() == 200) == was_accepted
    })
  })
}

// ## When an admin is disabled or demoted

// Returns their link's code.
fn invite_by(sender: TestClient, name: Str, role: Role) -> Text {
  since = checkpoint()
  sender.send(Server.people.invite(name, "{name}@example.com", role))
  mailed_code(name, since)
}

fn accepts(code: Text) -> Bool {
  anonymous().post_call(Server.reset.set_password(code, "a-password")).status() == 200
}

test "an admin's invitations to the staff end when he's disabled or demoted"
    with scenarios, test_tabs {
  button = each("Disable bo@example.com", "Make bo@example.com photographer")
  play(() => {
    ((bo, bo_id), admin) = (invited("bo", :admin), signed_in("admin"))
    (cal, di) = (invite_by(bo, "cal", :admin), invite_by(bo, "di", :photographer))
    ed = invite_by(bo, "ed", :customer)
    expect accepts(invite_by(bo, "flo", :photographer))
    gus = invite_by(admin, "gus", :admin)
    kill()
    start([])
    office = admin.open_tab("/people")
    office.click(button)
    expect office.count(css(".list li")) == 5 and stored_rows("names").size == 5
    expect emails(admin) == ["admin", "bo", "ed", "flo", "gus"].map(name => "{name}@example.com")

    admin.send(Server.people.set_disabled(bo_id, false))
    expect not accepts(cal) and not accepts(di) and accepts(ed) and accepts(gus)
    flo = signed_in("flo")
    expect flo.send(Server.account.is_staff()) and not flo.send(Server.account.is_admin())
  })
}

test "an admin who is refused when he disables or demotes himself keeps his invitations"
    with scenarios {
  play(() => {
    (bo, bo_id) = invited("bo", :admin)
    code = invite_by(bo, "cal", :admin)
    ending = each(Server.people.set_disabled(bo_id, true), Server.people.set_role(bo_id, :customer))
    expect bo.send(ending) fails e and e.kind is :forbidden
    expect accepts(code)
  })
}

test "an invitation that has been ended can't be revived by “Forgot your password”" with scenarios {
  play(() => {
    ((bo, bo_id), admin) = (invited("bo", :admin), signed_in("admin"))
    _ = invite_by(bo, "cal", :admin)
    wait(11m)  // No second link is mailed within ten minutes.
    since = checkpoint()
    anonymous().send(Server.reset.send_link("cal@example.com"))
    code = mailed_code("cal", since)
    admin.send(Server.people.set_disabled(bo_id, true))
    expect not accepts(code) and not joined("cal").send(Server.account.is_staff())
  })
}

// Two members of the staff send invitations to three guests, and the first admin does the rest.
type SenderNumber = Int where 0 <= it <= 1
type GuestNumber = Int where 0 <= it <= 2

type OfficeStep =
  | invite(SenderNumber, GuestNumber, Role)
  | accept(GuestNumber)
  | withdraw(GuestNumber)
  | give_guest_role(GuestNumber, Role)
  | give_sender_role(SenderNumber, Role)
  | disable(SenderNumber)
  | enable(SenderNumber)

data Sender { name: Text, id: Text, role: Role = :admin, is_disabled: Bool = false }

// `role` is none while they have no account.
data Guest {
  name: Text,
  role: Role? = none,
  sender: Int = 0,
  has_accepted: Bool = false,
  code: Text = "",
}

fn end_invitations(edit guests: List<Guest>, sender: Int) {
  for edit guest in guests {
    if guest.sender == sender and not guest.has_accepted and guest.role != :customer {
      guest.role = none
    }
  }
}

test "whoever invites, promotes or disables whom, just the invitations that should stand do" (
  steps: [OfficeStep; 16],
) with scenarios {
  set_time_limit(2m)
  play(() => {
    admin = signed_in("admin")
    var senders = ["bo", "cy"].map(name => Sender { name, id: invited(name, :admin).1 })
    var guests = ["di", "ed", "flo"].map(name => Guest { name })
    opening: List<OfficeStep> = [:invite(0, 0, :admin), :invite(0, 1, :customer)]
    for step in opening + steps[..] {
      match step {
        :invite(by, to, role) => {
          edit guest = guests[to]
          is_for_customer = role is :customer and guest.role is none | some(:customer)
          may_invite =
            senders[by].role is :admin or (senders[by].role is :photographer and is_for_customer)
          if senders[by].is_disabled or not may_invite or guest.has_accepted { continue }
          guest.code = invite_by(signed_in(senders[by].name), guest.name, role)
          (guest.role, guest.sender) = (role, by)
        }
        :accept(at) => if not guests[at].code.is_empty() and not guests[at].has_accepted {
          guests[at].has_accepted = accepts(guests[at].code)
          expect guests[at].has_accepted == (guests[at].role is not none)
        }
        :withdraw(at) => if guests[at].role is not none and not guests[at].has_accepted {
          admin.send(Server.people.withdraw(id_of(admin, guests[at].name)))
          guests[at].role = none
        }
        :give_guest_role(at, role) => if guests[at].role is not none {
          admin.send(Server.people.set_role(id_of(admin, guests[at].name), role))
          guests[at].role = role
        }
        :give_sender_role(at, role) => {
          admin.send(Server.people.set_role(senders[at].id, role))
          if senders[at].role is :admin and role is not :admin { end_invitations(edit guests, at) }
          senders[at].role = role
        }
        :disable(at) | :enable(at) => {
          senders[at].is_disabled = step is :disable(_)
          admin.send(Server.people.set_disabled(senders[at].id, senders[at].is_disabled))
          if senders[at].role is :admin and step is :disable(_) { end_invitations(edit guests, at) }
        }
      }

      everyone = admin.send(Server.people.list())
      for guest in guests {
        expect everyone.first_where(it => it.name == guest.name)?.role == guest.role
      }
    }
  })
}

test "if an admin is disabled just as he sends an invitation, it doesn't stand" with scenarios {
  play(() => {
    ((bo, bo_id), admin) = (invited("bo", :admin), signed_in("admin"))
    ending =
      each(Server.people.set_disabled(bo_id, true), Server.people.set_role(bo_id, :photographer))
    simulate(only: [], () => {
      replies = tasks.map_index(2, i => if i == 0 {
        bo.post_call(Server.people.invite("cal", "cal@example.com", :admin))
      } else {
        admin.post_call(ending)
      })

      expect replies[1].status() == 200 and emails(admin) == ["admin@example.com", "bo@example.com"]
    })
  })
}

test "if an admin is disabled just as his invitation is accepted, it's either used or ended"
    with scenarios {
  play(() => {
    ((bo, bo_id), admin) = (invited("bo", :admin), signed_in("admin"))
    code = invite_by(bo, "cal", :admin)
    simulate(only: [], () => {
      replies = tasks.map_index(2, i => if i == 0 {
        anonymous().post_call(Server.reset.set_password(code, "a-password"))
      } else {
        admin.post_call(Server.people.set_disabled(bo_id, true))
      })

      expect replies[1].status() == 200
      expect emails(admin).has("cal@example.com") == (replies[0].status() == 200)
    })
  })
}
