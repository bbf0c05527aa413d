// Which prints a buyer sees, and the counts that come with them.
import ../main { with_server }
import ./helpers/clients {
  Person, actions_of, add_person, add_sheet, cancel_sale, column, consign, counts_shown, damage,
  destroy, destroy_and_replace, etcher, merge, move_sheet, open_edition, replace_sheet, rework,
  sell, withdraw,
}
import ./helpers/setups { FullEdition, TwoGalleries, seven_of_twenty }

with main

// Returns the ids in a buyer's list. They have to be just the sheets that the buyer can look up.
fn prints_of(buyer: Person) -> Text {
  listed = column(buyer.client.get("/prints"), "id")
  for id in column(etcher().get("/sheets"), "id").words() {
    expect buyer.client.get("/prints/{id}").status()
      == if listed.words().has(id) { 200 } else { 404 }
  }

  listed
}

test "a buyer sees their own print, and how many other live sheets its edition has" {
  with_server(() => {
    (ann, bo) = (add_person("Ann", "buyer"), add_person("Bo", "buyer"))
    (edition, seven) = seven_of_twenty()
    _ = seven_of_twenty()
    others = [1, 2, 3, 4].map(number => add_sheet(edition, number).int_at("id"))
    _ = sell(seven, ann)
    _ = sell(others[0], bo)

    print = ann.client.get("/prints/{seven}")
    expect print.text_at("plate.title") == "Heron" and print.int_at("others") == 4
    expect print.int_at("number") == 7 and print.int_at("edition.limit") == 20
    _ = destroy(others[1])
    _ = merge(others[2], into: others[3])
    expect ann.client.get("/prints/{seven}").int_at("others") == 2

    expect ann.client.get("/prints").int_at("items.size") == 1
    expect others.all(id => ann.client.get("/prints/{id}").status() == 404)
    expect ann.client.get("/sheets").status() == 403 and destroy(seven, ann.client).status() == 403

    _ = cancel_sale(seven)
    expect ann.client.get("/prints/{seven}").status() == 404
  })
}

test "a buyer can follow a destroyed print to its replacement" {
  with_server(() => {
    ann = add_person("Ann", "buyer")
    (_, seven) = seven_of_twenty()
    _ = sell(seven, ann)
    _ = destroy(seven)
    _ = replace_sheet(seven)

    original = ann.client.get("/prints/{seven}")
    new = ann.client.get("/prints/{original.int_at("replaced_by")}")
    expect original.text_at("status") == "destroyed"
    expect new.text_at("status") == "live" and new.int_at("others") == 0
  })
}

test "a buyer sees a replaced print only while the last of its replacements is theirs" {
  with_server(() => {
    (ann, bob) = (add_person("Ann", "buyer"), add_person("Bob", "buyer"))
    FullEdition { a, .. } = FullEdition()
    _ = sell(a, ann)
    d = destroy_and_replace(a)
    e = destroy_and_replace(d)
    expect prints_of(ann) == "{a} {d} {e}"

    _ = cancel_sale(e)
    expect prints_of(ann) == ""
    expect [a, d].all(id => etcher().get("/sheets/{id}").int_at("buyer_id") == ann.id)
    expect actions_of(a) == "enter sell destroy replace"
    expect actions_of(d) == "replace destroy replace"

    _ = sell(e, bob)
    expect prints_of(bob) == "{e}" and prints_of(ann) == ""
    _ = cancel_sale(e)
    _ = sell(e, ann)
    expect prints_of(ann) == "{a} {d} {e}"
  })
}

test "only the last replacement counts, whoever had one before it and wherever it was moved" {
  with_server(() => {
    (ann, bob) = (add_person("Ann", "buyer"), add_person("Bob", "buyer"))
    FullEdition { plate, edition, a, .. } = FullEdition()
    _ = sell(a, ann)
    d = destroy_and_replace(a)
    _ = cancel_sale(d)
    _ = sell(d, bob)
    e = destroy_and_replace(d)
    _ = cancel_sale(e)
    f = destroy_and_replace(e)
    expect move_sheet(f, open_edition(plate, 3).int_at("id"), 2).status() == 200
    _ = sell(f, ann)

    same_number = sell(add_sheet(edition, 1).int_at("id"), bob).int_at("id")
    expect prints_of(ann) == "{a} {f}" and prints_of(bob) == "{same_number}"
  })
}

test "a replacement's buyer is told of the damaged sheet until it's destroyed" {
  with_server(() => {
    (north, ann) = (add_person("North", "gallery"), add_person("Ann", "buyer"))
    FullEdition { b, .. } = FullEdition()
    _ = consign(b, north)
    _ = damage(b, north.client)
    new = replace_sheet(b).int_at("id")
    _ = sell(new, ann)
    expect ann.client.get("/prints/{new}").int_at("number") == 2
    expect counts_shown(ann, new) == (2, 1, 0)

    _ = destroy(b, north.client)
    expect counts_shown(ann, new) == (2, 0, 0)
  })
}

test "a buyer is told of each withdrawn sheet of their edition, and of no merged duplicate" {
  with_server(() => {
    ann = add_person("Ann", "buyer")
    FullEdition { plate, edition, a, b, c } = FullEdition()
    _ = sell(a, ann)
    _ = merge(c, into: b)
    sepia = open_edition(plate, 3).int_at("id")
    expect withdraw(add_sheet(sepia, 1).int_at("id")).status() == 200
    expect counts_shown(ann, a) == (1, 0, 1)

    _ = withdraw(b)
    expect counts_shown(ann, a) == (0, 1, 1)
    _ = withdraw(add_sheet(edition, 2).int_at("id"))
    expect counts_shown(ann, a) == (0, 2, 1)

    _ = destroy(a)
    new = replace_sheet(a).int_at("id")
    expect counts_shown(ann, a) == (1, 2, 1) and counts_shown(ann, new) == (0, 2, 1)
  })
}

test "a buyer is told of the sheets in the plate's other editions, of any reworking" {
  with_server(() => {
    (ann, bob) = (add_person("Ann", "buyer"), add_person("Bob", "buyer"))
    FullEdition { plate, a, .. } = FullEdition()
    _ = sell(a, ann)
    expect counts_shown(ann, a) == (2, 0, 0)

    d = add_sheet(open_edition(plate, 3).int_at("id"), 1).int_at("id")
    _ = sell(d, bob)
    expect counts_shown(ann, a) == (2, 0, 1)
    expect counts_shown(bob, d) == (0, 0, 3)

    _ = rework(plate)
    e = add_sheet(open_edition(plate, 3, reworking: 1).int_at("id"), 1, reworking: 1).int_at("id")
    expect counts_shown(ann, a) == (2, 0, 2)
    expect withdraw(e).status() == 200
    expect counts_shown(ann, a) == (2, 0, 2)
    _ = destroy(e)
    expect counts_shown(ann, a) == (2, 0, 1)
    _ = seven_of_twenty()
    expect counts_shown(ann, a) == (2, 0, 1)
  })
}

test "the etcher and a gallery have no prints, not even one that they sold" {
  with_server(() => {
    TwoGalleries { north, ann, .. } = TwoGalleries()
    FullEdition { a, .. } = FullEdition()
    _ = consign(a, north)
    expect sell(a, ann, north.client).status() == 200

    for dealer in [etcher(), north.client] {
      listed = dealer.get("/prints")
      expect listed.status() == 200 and listed.int_at("items.size") == 0
      expect dealer.get("/prints/{a}").status() == 404
    }
  })
}
