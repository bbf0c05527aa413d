# Etcher's Edition Book

An etcher sells prints that are marked with numbers such as 7/20, and each mark promises that there
are no more than twenty. This program keeps her register of those prints. It lets her correct mistakes
and replace damaged prints, and it refuses any change that would break such a promise. Galleries use
it to record their sales, and buyers use it to see their own prints and how many others exist. It's an
HTTP service that keeps its data in Postgres.

## The words it uses

- A **plate** is the etched metal that she prints from. Each time that she alters it, she records a
  **reworking**. Reworking 0 is the plate as it was first etched.
- An **edition** is a numbered run from one reworking. Its **limit** is the 20 of 7/20.
- A **sheet** is one numbered piece of paper, and a buyer's sheet is their **print**.
- A sheet is **live** while it counts as one of its edition, whether or not it's sold. It stops being
  live if it's **withdrawn** (it still exists, but can't be sold), **destroyed**, or **merged** (it was a
  **duplicate**, a second record of another sheet).
- The etcher **consigns** a sheet to a gallery for it to sell. That gallery is then the sheet's
  **holder**, and keeps a percentage of the price, which is its **commission**.
- Each change to a sheet adds an **entry** to its history. Each gallery has a statement, whose **lines**
  add up to what it owes the etcher.

## Running it

You need Stet, and an empty database on Postgres 14 or later. Put that database's address in
DATABASE_URL, and the program creates its own tables there. ETCHER_TOKEN is the etcher's password, and
has to be at least 16 bytes long.

```sh
stet build
export ETCHER_TOKEN=$(openssl rand -hex 16)
DATABASE_URL=postgres://etcher@localhost/book tmp/main &
```

It listens on 127.0.0.1:8080, unless HOST and PORT say otherwise. Several copies can share a database.
For real use, run out/main, which `stet release` builds once the proofs and the tests have passed.

Once it has started, run this in the same shell, which has to be bash or zsh. The etcher enters two
sheets of a new edition, and sells 7/20 to Ann. That print is later ruined, so the etcher replaces it,
and Ann reads the new one.

```sh
send() { curl -s -w '\n' -H "Authorization: Bearer $1" "127.0.0.1:${PORT:-8080}$2" "${@:3}"; }
etcher() { send "$ETCHER_TOKEN" "$@"; }

etcher /plates --json '{"title": "Heron at Dusk"}'
etcher /plates/1/editions --json '{"name": "Black on cream", "reworking": 0, "limit": 20}'
etcher /editions/1/sheets --json '{"number": 7, "reworking": 0}'  # sheet 1
etcher /editions/1/sheets --json '{"number": 8, "reworking": 0}'  # sheet 2
etcher /accounts --json '{"name": "Ann", "role": "buyer"}'        # account 2
etcher /sheets/1/sell --json '{"buyer_id": 2}'

etcher /sheets/1/destroy -X POST
etcher /sheets/1/replace --json '{"reworking": 0}'                # sheet 3, the new 7/20

ANN_TOKEN=$(etcher /accounts/2/token -X POST | cut -d '"' -f 4)
send "$ANN_TOKEN" /prints/3
```

Ann sees that her print is a live 7/20, and that one other sheet of the edition exists:

```json
{"id":3,"plate":{"id":1,"title":"Heron at Dusk"},"reworking":0,"edition":{"id":1,"name":"Black on cream","limit":20},"number":7,"status":"live","is_damaged":false,"replaced_by":null,"others":1,"withdrawn":0,"in_other_editions":0}
```

Had the etcher tried to replace the print before recording it as destroyed, she would have been refused
with the code `not_destroyed`. Raising the limit after the sale is refused with `limit_is_promised`.

## Routes

Every request but `/healthz` needs its caller's token, as in the example. Bodies and replies are JSON.

| Route | Body | Who | What it does |
|-|-|-|-|
| `GET`, `POST /accounts` | `name`, `role` | etcher, gallery | Lists or adds a `gallery` or a `buyer`. A gallery has only its own buyers |
| `PATCH /accounts/:id` | `commission` | etcher | Sets the percentage that a gallery keeps of later sales |
| `GET /accounts/:id/statement` | | etcher, that gallery | Lists a gallery's lines. Each page has the `balance` of all of them |
| `POST /accounts/:id/payments` | `amount` | etcher | Records a gallery's payment, or a refund if it's negative |
| `POST`, `DELETE /accounts/:id/token` | | etcher | Replaces or revokes a token, which is shown once |
| `GET`, `POST /plates` | `title` | etcher | Lists or adds plates |
| `PATCH /plates/:id` | `title` | etcher | Corrects a title |
| `GET`, `POST /plates/:id/reworkings` | `note` | etcher | Lists or adds reworkings. Number 0 is the plate as first etched |
| `POST /plates/:id/editions` | `name`, `reworking`, `limit` | etcher | Opens an edition of the reworking with that number |
| `GET /editions`, `/editions/:id` | | etcher | Shows editions. Filter by `plate_id` |
| `PATCH /editions/:id` | any of `name`, `limit`, `confirm` | etcher | Corrects an edition. Once it has had a sale, a lower limit is final, so it needs `"confirm": true` |
| `POST /editions/:id/sheets` | `number`, `reworking` | etcher | Enters a sheet that was pulled from that reworking |
| `GET /sheets`, `/sheets/:id` | | etcher, holder | Shows sheets. Filter by `edition_id`, `gallery_id` or `status` |
| `POST /sheets/:id/consign` | `gallery_id` | etcher | Makes a gallery its holder |
| `POST /sheets/:id/return` | | etcher, holder | Brings it back to the studio |
| `POST /sheets/:id/sell` | `buyer_id`, `price` | etcher, holder | Records its sale, and charges the gallery that held it. The price is optional |
| `POST /sheets/:id/cancel-sale` | | etcher | Takes it back from its buyer, and reverses any charge for it |
| `POST /sheets/:id/condition` | `is_damaged` | etcher, holder | Records damage or a repair |
| `POST /sheets/:id/destroy` | | etcher, holder | Records it as destroyed |
| `POST /sheets/:id/withdraw` | | etcher | Takes an unsold sheet out of its edition |
| `POST /sheets/:id/restore` | | etcher | Makes a destroyed or withdrawn sheet live again, unless it has been replaced, or its number is now taken or above the limit |
| `POST /sheets/:id/replace` | `reworking` | etcher | Returns a new sheet with its number and its buyer |
| `POST /sheets/:id/renumber` | `number` | etcher | Corrects its number |
| `POST /sheets/:id/swap` | `sheet_id` | etcher | Exchanges its number with that sheet's. Both have to be live, never sold and of one edition |
| `POST /sheets/:id/move` | `edition_id`, `number` | etcher | Moves it to another edition of its reworking |
| `POST /sheets/:id/merge` | `into` | etcher | Merges this duplicate into the sheet with that id, and returns that |
| `GET /sheets/:id/history` | | etcher | Lists its changes, each with `at`, `by`, `action`, `price`, and the sheet `before` and `after` |
| `GET /prints`, `/prints/:id` | | anyone signed in | Shows the prints that the caller has bought, each with counts of its edition's live `others` and `withdrawn` sheets, and of both kinds `in_other_editions` of its plate, of any reworking |
| `GET /healthz` | | anyone | Says whether the server is ready. It doesn't ask the database |

A sheet's `status` is `live`, `withdrawn`, `destroyed` or `merged`. A list has up to 100 `items`, or
fewer by `?limit=`, and a `next` to pass as `?after=`. A refusal has an `error`, and if it's by one of
the book's rules, a `code` from src/refusals.stet. To retry a change safely, send it with an
`Idempotency-Key` header.

A query parameter that the route doesn't take gets 400, except on `/healthz`. A change that takes no
body accepts none or `{}`, and gives 400 for any other. NOTES.md has the decisions that the spec left
open.

Money is in whole cents, and times are in UTC. Histories and statements are oldest first. An entry's
`action` is `enter`, or else its route's last word. A line's `kind` is `sale`, `cancellation` or
`payment`, and its `due` is what it adds to the gallery's debt. It has its time in `at`, and unless
it's a payment, the sale's `sheet_id`, `plate`, `edition`, `number`, `price` and `commission`.

## What to do when

- **A lost print turns up after it was replaced.** Destroy one of the two papers. No replacement is
  ever undone, so the original stays recorded as destroyed, and no count shows it.
- **A duplicate was sold, and you've canceled that sale.** It can't be merged away. Record it as
  destroyed, and replace it when you pull the real sheet with its number.
- **You restore a sheet that a gallery recorded as destroyed.** Consign it again. Until then the book
  has it in the studio, and its sale isn't charged to the gallery.
- **You correct a price after the gallery's commission has changed.** Set the old commission back
  first. Then cancel the sale, consign the sheet, sell it at the right price, and set the new commission
  again. Any other sale of that gallery's in the meantime is charged at the old one too.
- **You restore the database from a backup.** Tokens that you've revoked or replaced since it was made
  work again, so revoke or replace them again.
- **You upgrade the program.** Stop every running copy, and then start the new one. It brings the
  database up to date by itself. Don't run an older copy on that database again.

## What's proved, and what's tested

One function, `Book.apply` in src/book.stet, decides every change to an edition or a sheet. For a book
that began empty, it's proved to keep these promises:

- **An edition never outgrows its limit.** No two of its live sheets have one number, and none is
  numbered above the limit.
- **A promised limit never rises.** Once an edition has had a sale, its limit can only fall, and only by
  a request that confirms it.
- **A sold number is safe.** A sold sheet keeps its edition and its number, and its buyer keeps it unless
  the sale is canceled. No other sheet goes live with that number until the sold one has been recorded as
  destroyed, by a request to destroy it.
- **A destroyed print can be replaced, once.** Its number is kept until the etcher restores it or replaces
  it from the same reworking, and she can always do either. The replacement has its number and its buyer.
- **Reworkings are never mixed** in one edition.
- **A gallery changes only the sheets that it holds,** and can only return, sell or destroy one, or record
  its condition. It holds a sheet until that's returned, sold, destroyed or consigned elsewhere, or is
  merged into another, which it then holds instead.

It's also proved that a restore changes only one sheet's status, and a swap only two sheets' numbers.
Every sheet that a change alters is sent on to be written to its history. Given a price and a commission,
the gallery's cut is rounded down, and the rest is due to the etcher. The full list is the claims in the
code, and most of those are grouped by subject in src/book.stet.

The proofs cover calls that don't panic, and they can't see SQL. They take the etcher's word for a
sheet's reworking, and hers or a gallery's that a paper was really destroyed. A route can also refuse a
change before the book sees it, as when a gallery names another's buyer.

The rest is only tested, much of it by comparing the running server with a simple model:

- Signing in, who may call each route, and that a revoked token saves nothing more.
- That each route asks the book for just the change that its caller sent, that other fair changes are
  accepted, and which reason a refusal gives.
- What each person is shown, including a buyer's prints and their three counts, and that nobody learns
  another gallery's or buyer's business.
- What histories and statements hold, and so that a gallery's balance is right, and that no sale is
  charged or reversed twice.
- That a change is saved whole or not at all, under races, crashes and lost replies.
- That Postgres checks the main rules on numbers, limits, reworkings and replacements again, even against
  plain SQL, and refuses to change or delete an entry or a line (src/database.stet).
- The quotas, and that blank names and stray input are refused.

`stet prove` checks the proofs, and `stet test --scripts` runs the tests. AGENTS.md says where things are
in the code.
