#!/usr/bin/env python3
"""Has a gallery use up its whole quota of changes. That takes over a minute, so the gate leaves it out.

After `stet build`, set DATABASE_URL to a spare database, and run:

    PROGRAM=tmp/main PORT=8090 slow/flood.py
"""
import sys
import time
from pathlib import Path

sys.dont_write_bytecode = True
sys.path.append(str(Path(__file__).resolve().parents[1] / "test"))
from two_servers import (
    add_account, add_plate, add_sheet, call, check_history, new_token, ok, open_edition,
    running_servers, statuses_at_once,
)

CHANGES_A_DAY = 10_000


def flood(has_keys):
    gallery = add_account("North", "gallery")
    token = new_token(gallery)
    sheet = add_sheet(open_edition(add_plate("Quay"), 20), 7)[1]["id"]
    ok("POST", f"/sheets/{sheet}/consign", {"gallery_id": gallery})

    def damage(i):
        body = {"is_damaged": i % 2 == 0}
        key = f"key-{i}" if has_keys else None
        return call("POST", f"/sheets/{sheet}/condition", body, token=token, key=key)

    began = time.monotonic()
    statuses = statuses_at_once(CHANGES_A_DAY + 200, damage)
    regained = (time.monotonic() - began) * CHANGES_A_DAY / 86_400
    assert set(statuses) == {200, 429}, statuses
    assert CHANGES_A_DAY <= statuses[200] <= CHANGES_A_DAY + regained, statuses
    check_history(sheet)
    ok("GET", f"/accounts/{gallery}/statement", token=token)


with running_servers():
    flood(has_keys=True)
    flood(has_keys=False)
