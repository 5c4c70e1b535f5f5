#!/usr/bin/env python3
"""Fills the largest channel with one gauge's swapped-out radios. It can take over a minute.

Run it in an empty folder, with the built server's path in PROGRAM and a free port in PORT.
"""
import sys
import time
from pathlib import Path

sys.path.insert(0, str(Path(__file__).resolve().parent.parent / "test"))
from largest import NAMES, SLOTS, call, describe_river, report_flood, start

gauge = f"/gauges/{NAMES[0]}"
server = start()
try:
    describe_river()
    radios = [call("POST", f"{gauge}/radio", status=201)]
    began = time.monotonic()
    while len(radios) < SLOTS:
        radios.append(call("POST", f"{gauge}/radio/{radios[-1]['id']}/swap", status=201))
    print(f"{SLOTS - 1} swaps took {time.monotonic() - began:.1f} s")

    call("POST", f"{gauge}/radio/{radios[-1]['id']}/swap", status=409)
    assert sorted(slot for radio in radios for slot in radio["slots"]) == list(range(SLOTS))
    assert call("GET", gauge)["swapped_out"] == [radio["id"] for radio in radios[:-1]]

    call("DELETE", f"{gauge}/radio/{radios[0]['id']}?is_off=true", status=204)
    began = time.monotonic()
    for _ in range(100):
        assert report_flood(radios[-1]) == sorted(radios[0]["slots"] + radios[-1]["slots"])
    print(f"100 check-ins took {time.monotonic() - began:.1f} s")
finally:
    server.kill()
