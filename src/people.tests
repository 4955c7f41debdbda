import test_tabs { css, open_tab }
import server/scenarios { anonymous, checkpoint }
import ./account
import ./classes
import ./helpers {
  accept, answer, id_of, invited, mailed_code, monday_class, send_invitation, signed_in,
}
import ./main { play }
import ./players
import ./reset
import ./roles { Role }

test "an admin invites someone as a tutor, demotes them, and disables them"
    with scenarios, test_tabs {
  play(() => {
    (office, since) = (signed_in("admin").open_tab("/"), checkpoint())
    office.click("People")
    office.type("Their name", "ann")
    office.type("Their email", "ann@example.com")
    office.type("Their role", "tutor")
    office.click("Invite")
    expect accept(mailed_code("ann", since))

    ann = signed_in("ann")
    expect ann.send(Server.people.list()).size == 2
    office.click("Make ann@example.com player")
    expect ann.send(Server.people.list()) fails e and e.kind is :forbidden
    office.click("Disable ann@example.com")
    expect ann.send(Server.people.list()) fails e and e.kind is :signed_out
  })
}

test "a tutor can't give anyone a role, or disable them" with scenarios {
  play(() => {
    ((ann, _), _, _) = (invited("ann", :tutor), invited("bo", :tutor), invited("cy"))
    everyone = ann.send(Server.people.list())
    for person in everyone {
      for role in Role.all {
        expect ann.send(Server.people.set_role(person.id, role)) fails e and e.kind is :forbidden
      }

      expect ann.send(Server.people.set_disabled(person.id, true)) fails e and e.kind is :forbidden
    }

    expect ann.send(Server.people.list()) == everyone
  })
}

test "a tutor can't invite a tutor or an admin, or replace or delete such an invitation"
    with scenarios {
  role = each(Role.tutor, Role.admin)
  play(() => {
    ((ann, _), _) = (invited("ann", :tutor), invited("bo"))
    expect send_invitation(ann, "cy", role) fails e and e.kind is :forbidden
    link = send_invitation(signed_in("admin"), "cy", role)
    expect send_invitation(ann, "cy", :player) fails e and e.kind is :forbidden
    expect ann.send(Server.people.withdraw(id_of(ann, "cy"))) fails e and e.kind is :forbidden
    expect ann.send(Server.people.list()).filter(it => it.may_change).map(it => it.name) == ["bo"]
    expect accept(link)
  })
}

test "a tutor can't disable a player, whether their own or a rival" with scenarios, test_tabs {
  play(() => {
    (cast, (dai, _)) = (monday_class(), invited("dai", :tutor))
    _ = dai.send(Server.players.join(cast.code()))
    id = cast.new_round("Gardd y llan", by: :tia)
    for tutor in [copy dai, copy cast.tia] {
      expect tutor.send(Server.people.set_disabled(id_of(tutor, "ann"), true)) fails e
        and e.kind is :forbidden
        and e.message == "You aren't allowed to do that."
      expect tutor.open_tab("/people").texts(css("li button")) == []
    }

    answer(cast.ann, id, "gwyrdd y llyn")
  })
}

test "a tutor sees who is disabled, and only an admin can enable them" with scenarios, test_tabs {
  play(() => {
    (cast, office) = (monday_class(), signed_in("admin").open_tab("/people"))
    office.click("Disable bo@example.com")
    expect cast.bo.send(Server.classes.mine()) fails e and e.kind is :signed_out

    tab = cast.tia.open_tab("/people")
    expect tab.texts(css("li small")) == ["admin", "tutor", "player", "player, disabled", "player"]
    expect tab.texts(css("li button")) == []
    expect cast.tia.send(Server.people.set_disabled(id_of(cast.tia, "bo"), false)) fails e
      and e.kind is :forbidden
    expect anonymous().send(Server.account.sign_in("bo@example.com", "a-password")) fails e
      and e.kind is :forbidden

    office.click("Enable bo@example.com")
    expect signed_in("bo").send(Server.classes.mine()).size == 1
  })
}

test "inviting a disabled player again doesn't enable them, and a tutor can delete the invitation"
    with scenarios, test_tabs {
  play(() => {
    ((tia, _), inviting) =
      (invited("tia", :tutor), Server.people.invite("eli", "eli@example.com", :player))
    tia.send(inviting)
    signed_in("admin").send(Server.people.set_disabled(id_of(tia, "eli"), true))
    expect tia.send(inviting) fails e and e.kind is :invalid

    tab = tia.open_tab("/people")
    expect tab.is_visible("player, invited, disabled") and tab.texts(css("li button")) == ["Delete"]
    tab.click("Delete eli@example.com")
    expect tab.texts(css("li small")) == ["admin", "tutor"]
  })
}

test "an admin can disable another, even the first, but not themselves" with scenarios {
  play(() => {
    ((ann, ann_id), first) = (invited("ann", :admin), signed_in("admin"))
    expect ann.send(Server.people.list()).filter(it => it.may_change).map(it => it.name)
      == ["Admin"]
    ann.send(Server.people.set_disabled(id_of(ann, "admin"), true))
    expect first.send(Server.people.list()) fails e and e.kind is :signed_out
    expect ann.send(Server.people.set_disabled(ann_id, true)) fails e and e.kind is :forbidden
  })
}

test "an invitation that's withdrawn stops working, and one that was accepted can't be"
    with scenarios {
  play(() => {
    ((tia, _), (_, bo_id)) = (invited("tia", :tutor), invited("bo"))
    link = send_invitation(tia, "ann")
    tia.send(Server.people.withdraw(id_of(tia, "ann")))
    expect anonymous().send(Server.reset.set_password(link, "a-password")) fails e
      and e.kind is :invalid
    expect tia.send(Server.people.withdraw(bo_id)) fails e and e.kind is :invalid
    expect tia.send(Server.people.list()).map(it => it.name).sorted() == ["Admin", "bo", "tia"]
  })
}
