# Etcher's Edition Book

An HTTP service, on Postgres, that keeps a printmaker's register of plates, editions and numbered
sheets.
