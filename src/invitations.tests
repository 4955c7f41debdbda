// What becomes of an invitation when its sender is disabled or loses a role.
import test_tabs { css }
import server/scenarios { TestClient, anonymous, checkpoint, kill, start }
import ./account { mailed_code, signed_in }
import ./log { done }
import ./main { play }
import ./people { id_of, invited }
import ./reset
import ./roles { Role }

with scenarios

// Returns the code in their link.
fn invite(sender: TestClient, name: Str, role: Role) -> Text {
  since = checkpoint()
  sender.send(Server.people.invite(name, "{name}@example.com", role))
  mailed_code(name, since)
}

// Returns whether the link worked.
fn accept(code: Str) -> Bool {
  anonymous().post_call(Server.reset.set_password(code, "a-password")).status() == 200
}

fn invitees(admin: TestClient) -> List<Text> {
  admin.send(Server.people.list()).filter(it => it.is_invited).map(it => it.name).sorted()
}

test "a disabled admin's invitations are deleted, as if by whoever disabled her" with test_tabs {
  is_restarted = each(false, true)
  play(() => {
    ((ann, ann_id), admin) = (invited("ann", :admin), signed_in("admin"))
    links = [invite(ann, "dai", :admin), invite(ann, "eli", :tutor)]
    expect accept(invite(ann, "fflur", :player))
    (admin_id, dai_id, eli_id) = (id_of(admin, "admin"), id_of(admin, "dai"), id_of(admin, "eli"))
    if is_restarted {
      kill()
      start([])
    }

    (office, since) = (admin.open_tab("/people"), checkpoint())
    office.click("Disable ann@example.com")
    expect office.texts(css("li > div")) == [
      "Admin (admin@example.com) admin",
      "ann (ann@example.com) admin, disabled",
      "fflur (fflur@example.com) player",
    ]
    expect done(since) == [
      "{admin_id} disabled {ann_id}",
      "{admin_id} deleted the invitation of {dai_id}",
      "{admin_id} deleted the invitation of {eli_id}",
    ]
    expect not links.any(accept)
    expect signed_in("fflur").send(Server.account.me())?.name == "fflur"

    office.click("Enable ann@example.com")
    expect invitees(admin) == [] and not links.any(accept)
  })
}

test "with each role that she loses go the invitations that she could no longer send" {
  play(() => {
    ((ann, ann_id), (tia, _)) = (invited("ann", :admin), invited("tia", :tutor))
    admin = signed_in("admin")
    lost = [invite(ann, "dai", :admin), invite(ann, "eli", :tutor), invite(ann, "fflur", :player)]
    _ = invite(ann, "gwen", :player)
    _ = invite(ann, "huw", :admin)
    admin.send(Server.people.set_disabled(id_of(admin, "huw"), true))
    newest = invite(tia, "gwen", :player)

    admin.send(Server.people.set_role(ann_id, :tutor))
    expect invitees(admin) == ["fflur", "gwen", "huw"]
    admin.send(Server.people.set_role(ann_id, :player))
    expect invitees(admin) == ["gwen", "huw"]
    expect admin.send(Server.people.list()).filter(it => it.is_disabled).map(it => it.name)
      == ["huw"]
    expect not lost.any(accept) and accept(newest)
  })
}
