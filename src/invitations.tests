// What becomes of an invitation when its sender is disabled or loses a role.
import tasks
import test_tabs { css }
import server/scenarios { TestClient, anonymous, checkpoint, kill, start }
import ./account
import ./helpers { accept, done, id_of, invited, mailed_code, send_invitation, signed_in }
import ./main { play }
import ./people
import ./reset
import ./roles { Role }

with scenarios

fn invitees(admin: TestClient) -> List<Text> {
  admin.send(Server.people.list()).filter(it => it.is_invited).map(it => it.name).sorted()
}

test "a disabled admin's invitations are deleted, as if by whoever disabled her" with test_tabs {
  is_restarted = each(false, true)
  play(() => {
    ((ann, ann_id), admin) = (invited("ann", :admin), signed_in("admin"))
    links = [send_invitation(ann, "dai", :admin), send_invitation(ann, "eli", :tutor)]
    expect accept(send_invitation(ann, "fflur", :player))
    (admin_id, dai_id, eli_id) = (id_of(admin, "admin"), id_of(admin, "dai"), id_of(admin, "eli"))
    if is_restarted {
      kill()
      start([])
    }

    (office, since) = (admin.open_tab("/people"), checkpoint())
    office.click("Disable ann@example.com")
    expect office.texts(css("li > div")) == [
      "Admin (admin@example.com) admin",
      "ann (ann@example.com) admin, disabled",
      "fflur (fflur@example.com) player",
    ]
    expect done(since) == [
      "{admin_id} disabled {ann_id}",
      "{admin_id} deleted the invitation of {dai_id}",
      "{admin_id} deleted the invitation of {eli_id}",
    ]
    expect not links.any(accept)
    expect signed_in("fflur").send(Server.account.me())?.name == "fflur"

    office.click("Enable ann@example.com")
    expect invitees(admin) == [] and not links.any(accept)
  })
}

test "with each role that she loses go the invitations that she could no longer send" {
  play(() => {
    ((ann, ann_id), (tia, _)) = (invited("ann", :admin), invited("tia", :tutor))
    admin = signed_in("admin")
    lost = [
      send_invitation(ann, "dai", :admin),
      send_invitation(ann, "eli", :tutor),
      send_invitation(ann, "fflur", :player),
    ]
    _ = send_invitation(ann, "gwen", :player)
    _ = send_invitation(ann, "huw", :admin)
    admin.send(Server.people.set_disabled(id_of(admin, "huw"), true))
    newest = send_invitation(tia, "gwen", :player)

    admin.send(Server.people.set_role(ann_id, :tutor))
    expect invitees(admin) == ["fflur", "gwen", "huw"]
    admin.send(Server.people.set_role(ann_id, :player))
    expect invitees(admin) == ["gwen", "huw"]
    expect admin.send(Server.people.list()).filter(it => it.is_disabled).map(it => it.name)
      == ["huw"]
    expect not lost.any(accept) and accept(newest)
  })
}

test "a raised invitation is still its sender's, and goes only when her own role is lowered" {
  play(() => {
    ((tia, tia_id), (ann, ann_id)) = (invited("tia", :tutor), invited("ann", :admin))
    admin = signed_in("admin")
    _ = send_invitation(tia, "dai", :player)
    ann.send(Server.people.set_role(id_of(ann, "dai"), :admin))
    for change in [
      Server.people.set_disabled(ann_id, true),
      Server.people.set_role(tia_id, :tutor),
      Server.people.set_role(tia_id, :admin),
    ] {
      admin.send(change)
      pending = admin.send(Server.people.list()).filter(it => it.is_invited)
      expect pending.map(it => (it.name, it.role)) == [("dai", :admin)]
    }

    admin.send(Server.people.set_role(tia_id, :tutor))
    expect invitees(admin) == []
  })
}

test "an invitation that races its sender's disabling or demotion doesn't survive it" {
  is_demoted = each(false, true)
  play(() => {
    ((ann, ann_id), admin) = (invited("ann", :admin), signed_in("admin"))
    link = send_invitation(ann, "dai", :admin)
    statuses = simulate(only: [], () => tasks.map_index(3, i => match i {
      0 => ann.post_call(Server.people.invite("eli", "eli@example.com", :admin)).status()
      1 if is_demoted => admin.post_call(Server.people.set_role(ann_id, :tutor)).status()
      1 => admin.post_call(Server.people.set_disabled(ann_id, true)).status()
      else => anonymous().post_call(Server.reset.set_password(link, "a-password")).status()
    }))

    expect statuses[1] == 200 and invitees(admin) == []
    expect admin.send(Server.people.list()).any(it => it.name == "dai") == (statuses[2] == 200)
  })
}

// ## Any steps, against a model

type Sender = ann | bo
type Guest = dai | eli

type Step =
  | invite(Sender, Guest, Role)
  | set_senders_role(Sender, Role)
  | disable_sender(Sender)
  | enable_sender(Sender)
  | set_guests_role(Guest, Role)
  | disable_guest(Guest)
  | enable_guest(Guest)
  | delete(Guest)
  | accept(Guest)

type Steps = List<Step> where it.size <= 10

// `is_as_sent` is false once an admin has disabled it or changed its role.
data Pending {
  sender: Sender,
  role: Role,
  link: Text,
  is_disabled: Bool = false,
  is_as_sent: Bool = true,
}

table may_send(sender: Role, invitee: Role) -> Bool {
  :admin | _       => true
  :tutor | :player => true
  _      | _       => false
}

test "an invitation lasts just as long as whoever sent it last could send it" (steps: Steps) {
  set_time_limit(2m)
  play(() => {
    admin = signed_in("admin")
    var senders = Sender.all.map(sender => invited(sender.name, :admin).0)
    var roles = Map.of(Sender.all, sender => (sender, Role.admin))
    var pending = Map<Guest, Pending>(), members = Set.of(["Admin", "ann", "bo"].map(Text))
    opening: List<Step> = [:invite(:ann, :dai, :admin), :invite(:ann, :eli, :player)]
    for step in opening + steps + [:set_senders_role(:ann, :tutor), :disable_sender(:ann)] {
      match step {
        :invite(sender, guest, role) => {
          since = checkpoint()
          inviting = Server.people.invite(guest.name, "{guest.name}@example.com", role)
          if senders[Int(sender)].post_call(inviting).status() != 200 { continue }
          pending[guest] = Pending { sender, role, link: mailed_code(guest.name, since) }
        }
        :set_senders_role(sender, role) => {
          admin.send(Server.people.set_role(id_of(admin, sender.name), role))
          if Int(role) < Int(roles[sender]) {
            pending.retain(
              (_, it) => it.sender != sender or it.is_disabled or may_send(role, it.role)
            )
          }

          roles[sender] = role
        }
        :disable_sender(sender) => {
          admin.send(Server.people.set_disabled(id_of(admin, sender.name), true))
          pending.retain((_, it) => it.sender != sender or it.is_disabled)
        }
        :enable_sender(sender) => {
          admin.send(Server.people.set_disabled(id_of(admin, sender.name), false))
          senders[Int(sender)] = signed_in(sender.name)
        }
        :set_guests_role(guest, role) if pending.has(guest) => {
          admin.send(Server.people.set_role(id_of(admin, guest.name), role))
          pending[guest] = Pending { ..pending[guest], role, is_as_sent: false }
        }
        :disable_guest(guest) if pending.has(guest) => {
          admin.send(Server.people.set_disabled(id_of(admin, guest.name), true))
          pending[guest] = Pending { ..pending[guest], is_disabled: true, is_as_sent: false }
        }
        :enable_guest(guest) if pending.has(guest) => {
          admin.send(Server.people.set_disabled(id_of(admin, guest.name), false))
          pending[guest].is_disabled = false
        }
        :delete(guest) if pending.has(guest) => {
          admin.send(Server.people.withdraw(id_of(admin, guest.name)))
          _ = pending.swap_remove(guest)
        }
        :accept(guest) if pending.get(guest)?.is_as_sent == true => {
          expect accept(pending[guest].link)
          _ = pending.swap_remove(guest)
          members.add(guest.name)
        }
        else => {}
      }

      everyone = admin.send(Server.people.list())
      expect invitees(admin) == pending.map((guest, _) => Text(guest.name)).sorted()
      expect Set.of(everyone.filter(it => not it.is_invited).map(it => it.name)) == members

      // Whatever the model says, the sender of what's left is still allowed to send it.
      for _, it in pending {
        if not it.is_as_sent { continue }
        senders[Int(it.sender)].send(Server.people.invite("trial", "trial@example.com", it.role))
        admin.send(Server.people.withdraw(id_of(admin, "trial")))
      }
    }
  })
}
