// What a gallery or a buyer can't find out. Each test compares two worlds that differ by a secret.
import server/scenarios { TestClient }
import server/two_worlds
import ../main { with_server }
import ./helpers/clients {
  Person, add_account, add_person, add_sheet, cancel_sale, consign, damage, destroy, etcher, merge,
  move_sheet, open_edition, pay, renumber, replace_sheet, restore, sell, set_commission,
  swap_numbers, withdraw,
}
import ./helpers/setups { FullEdition, TwoGalleries, seven_of_twenty }

with main

// The outsiders go on to try every route, but can't make up fitting bodies for these.
fn try_changes(outsiders: [TestClient], buyer: Person, edition: Int, sheets: [Int]) {
  for outsider in outsiders {
    for sheet in sheets {
      _ = sell(sheet, buyer, outsider)
      _ = damage(sheet, outsider)
      _ = restore(sheet, outsider)
      _ = replace_sheet(sheet, by: outsider)
      _ = renumber(sheet, 9, outsider)
      _ = swap_numbers(sheet, sheets[0], outsider)
      _ = move_sheet(sheet, edition, 9, outsider)
      _ = merge(sheet, into: sheets[0], by: outsider)
    }
  }
}

type Secret =
  | consignment
  | sale
  | buyer_name
  | which_sheet_left
  | which_was_withdrawn
  | other_edition

test "a gallery and a buyer can't tell what happens to the rest of their edition" {
  set_time_limit(10m)
  secret = each(Secret.all)
  two_worlds.run(with_server, worlds => {
    (north, south) = (add_person("North", "gallery"), add_person("South", "gallery"))
    (ann, bo) = (add_person("Ann", "buyer", north.client), add_person("Bo", "buyer", south.client))
    (edition, seven) = seven_of_twenty()
    eight = add_sheet(edition, 8).int_at("id")
    _ = consign(add_sheet(edition, 1).int_at("id"), south)
    _ = sell(add_sheet(edition, 2).int_at("id"), bo)
    _ = consign(seven, north)

    outsiders = [south.client, bo.client]
    _ = match secret {
      :consignment => worlds.secretly(north.client, outsiders, () => consign(eight, north))
      :sale => worlds.secretly(ann.client, outsiders, () => sell(seven, ann, north.client))
      :buyer_name => worlds.secretly_either(
        north.client,
        outsiders,
        () => add_account(north.client, "Cy", "buyer"),
        () => add_account(north.client, "Di", "buyer"),
      )

      // Bo's count of others falls by one either way.
      :which_sheet_left => worlds.secretly_either(
        etcher(),
        outsiders,
        () => destroy(seven, north.client),
        () => merge(eight, into: seven),
      )

      // Bo is told of one withdrawn sheet, but not its number, or whether a gallery has it.
      :which_was_withdrawn =>
        worlds.secretly_either(etcher(), outsiders, () => withdraw(seven), () => withdraw(eight))

      // Bo is told that it has a sheet, but not whether that's still live.
      :other_edition => {
        sheet = add_sheet(open_edition(1, 5, name: "Sepia").int_at("id"), 1).int_at("id")
        worlds.secretly(etcher(), outsiders, () => withdraw(sheet))
      }
    }

    try_changes(outsiders, bo, edition, [seven, eight])
  })
}

type Dealing = price | commission | payment | cancellation

test "a gallery and a buyer can't tell what another gallery charges, keeps or pays" {
  set_time_limit(10m)
  secret = each(Dealing.all)
  two_worlds.run(with_server, worlds => {
    TwoGalleries { north, south, ann, bo } = TwoGalleries()
    FullEdition { edition, a, b, c, .. } = FullEdition()
    for sheet in [a, b] { _ = consign(sheet, north) }
    _ = sell(a, ann, north.client, price: 900)

    outsiders = [south.client, bo.client]
    _ = match secret {
      :price => worlds.secretly_either(
        north.client,
        outsiders,
        () => sell(b, ann, north.client, price: 100),
        () => sell(b, ann, north.client, price: 200),
      )
      :commission => worlds.secretly(etcher(), outsiders, () => set_commission(north, 55))
      :payment => worlds.secretly(north.client, outsiders, () => pay(north, 300))
      :cancellation => worlds.secretly(north.client, outsiders, () => cancel_sale(a))
    }

    // South's lines come after the secret, so a `next` that counted everyone's would give it away.
    _ = consign(c, south)
    _ = sell(c, bo, south.client, price: 500)
    _ = pay(south, 500)
    worlds.also_get([north, south].map(gallery => "/accounts/{gallery.id}/statement?limit=1"))
    try_changes(outsiders, bo, edition, [a, b])
  })
}
