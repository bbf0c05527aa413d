// How many changes a gallery may send. A change to a sheet stays in its history, and the reply to
// one with an Idempotency-Key is kept for a day. This stops one gallery from filling the database
// with those.
import server/http
import server/rate

pub const changes_per_gallery = rate.Rate { name: "changes", n: 10_000, per: 24h, burst: 10_000 }

pub fn count_change(gallery_id: Int, request: http.Request) {
  if request.route().starts_with("/sheets/") or request.header("idempotency-key") is not none {
    rate.enforce(changes_per_gallery, "{gallery_id}")
  }
}
