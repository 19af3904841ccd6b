import server/scenarios { TestClient, anonymous }
import ./account { joined, signed_in }
import ./main { play }

// Its contour is SUUSDDDDSUUSDS.
pub const ode = Details {
  title: "Ode to Joy",
  composer: "Beethoven",
  notes: "E4 E4 F4 G4 G4 F4 E4 D4 C4 C4 D4 E4 E4. D4/8 D4/2",
}

// Its contour is SUSUSDDSDSDSD.
pub const twinkle = Details {
  title: "Twinkle",
  composer: "Traditional",
  notes: "C4 C4 G4 G4 A4 A4 G4/2 F4 F4 E4 E4 D4 D4 C4/2",
}

pub fn entry(id: Str) -> catalog.Entry { anonymous().send(Server.catalog.one(id)) }

test "a seller adds, corrects and removes a piece" with scenarios {
  play(() => {
    seller = signed_in("admin")
    id = seller.send(Server.pieces.add(ode))
    expect entry(id).title == "Ode to Joy" and entry(id).opening.size == 15
    expect seller.send(Server.pieces.change(id, Edit.of(ode, twinkle))) == twinkle
    expect entry(id).composer == "Traditional" and entry(id).opening.size == 14
    seller.send(Server.pieces.remove(Seen.of(entry(id))))
    expect entry(id) fails e and e.message == "That piece isn't in the catalog."
  })
}

test "a piece isn't changed or removed from a screen that's out of date" with scenarios {
  play(() => {
    seller = signed_in("admin")
    id = seller.send(Server.pieces.add(ode))
    as_it_was = entry(id)
    _ = seller.send(Server.pieces.change(id, Edit.of(ode, twinkle)))
    renaming = Edit.of(ode, Details { ..ode, title: "Joy" })
    expect seller.send(Server.pieces.change(id, renaming)) fails e and e.code == "changed_elsewhere"
    expect seller.send(Server.pieces.remove(Seen.of(as_it_was))) fails e
      and e.code == "changed_elsewhere"
    expect entry(id).title == "Twinkle"
  })
}

test "a customer can't add, change or remove a piece" with scenarios {
  play(() => {
    (ann, id) = (joined("ann"), signed_in("admin").send(Server.pieces.add(ode)))
    expect ann.send(Server.pieces.add(twinkle)) fails e and e.kind is :forbidden
    expect ann.send(Server.pieces.change(id, Edit.of(ode, twinkle))) fails e
      and e.kind is :forbidden
    expect ann.send(Server.pieces.remove(Seen.of(entry(id)))) fails e and e.kind is :forbidden
  })
}
