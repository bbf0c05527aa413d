// Plates and their reworkings.
import tasks
import ../main { with_server }
import ./helpers/clients { add_plate, column, etcher, rework }

with main

test "each plate's reworkings are numbered in turn, even if they're recorded at once" {
  with_server(() => {
    (heron, quay) = (add_plate("Heron"), add_plate("Quay"))
    expect tasks.map_index(3, _ => rework(heron).int_at("number")).sorted() == [1, 2, 3]
    expect rework(quay).int_at("number") == 1

    listed = etcher().get("/plates/{heron}/reworkings")
    expect listed.int_at("items.size") == 4 and listed.int_at("items.0.number") == 0
    expect rework(99).status() == 404 and etcher().get("/plates/99/reworkings").status() == 404
  })
}

test "a plate's title can be corrected" {
  with_server(() => {
    plate = add_plate("Herron")
    expect etcher().patch("/plates/{plate}", `{"title":"Heron"}`).status() == 200
    expect etcher().get("/plates").text_at("items.0.title") == "Heron"
  })
}

test "a reworking's note may be empty, and has at most 2,000 characters" {
  with_server(() => {
    plate = add_plate()
    expect rework(plate, "").status() == 201 and rework(plate, "é".repeat(2000)).status() == 201
    expect rework(plate, "é".repeat(2001)).status() == 400

    listed = etcher().get("/plates/{plate}/reworkings")
    expect column(listed, "number") == "0 1 2"
    expect listed.text_at("items.0.note") == "As first etched"
  })
}
