#!/usr/bin/env python3
"""Floods the largest river that the built server allows, kills the server, and checks what it kept."""
import json
import os
import subprocess
import time
from concurrent.futures import ThreadPoolExecutor
from datetime import datetime, timedelta
from http.client import HTTPConnection

TOKEN = "hana-0123456789abcdef"
GAUGES, REACHES, SLOTS, STRIKES = 1000, 2000, 3600, 1000
NAMES = [f"{number:064}" for number in range(GAUGES)]


def start():
    settings = {**os.environ, "HYDROLOGIST_TOKENS": f"hana:{TOKEN}"}
    server = subprocess.Popen([os.environ["PROGRAM"]], env=settings, stdout=subprocess.PIPE)
    assert server.stdout.readline(), "the server didn't start"
    return server


def call(method, path, body=None, token=TOKEN, status=200):
    connection = HTTPConnection("127.0.0.1", int(os.environ["PORT"]), timeout=60)
    headers = {"Authorization": f"Bearer {token}", "Content-Type": "application/json"}
    connection.request(method, path, None if body is None else json.dumps(body), headers)
    response = connection.getresponse()
    text = response.read()
    connection.close()
    assert response.status == status, (method, path, response.status, text)
    return json.loads(text) if text else None


def describe_river():
    call("PUT", "/channel", {"slot_count": SLOTS, "slot_seconds": 1})
    for name in NAMES:
        call("PUT", f"/gauges/{name}", {"flood_level_mm": 5000}, status=201)
    call("PUT", "/gauges/one-too-many", {}, status=409)

    # Every gauge is downstream of all those before it, which is the most work for a forecast.
    paths = [f"/reaches/{a}/{b}" for step in (1, 2, 3) for a, b in zip(NAMES, NAMES[step:])]
    for path in paths[:REACHES]:
        call("PUT", path, {"travel_minutes": 43200}, status=201)
    call("PUT", paths[REACHES], {"travel_minutes": 1}, status=409)
    assert len(call("GET", "/reaches")["reaches"]) == REACHES


def report_flood(radio):
    reading = {"level_mm": 10_000_000, "battery_percent": 100, "following": radio["number"]}
    return call("POST", "/check-ins", reading, radio["token"])["slots"]


def flood_ends():
    floods = [gauge["flood"] for gauge in call("GET", "/gauges")["gauges"]]
    return [datetime.strptime(flood["clears"], "%Y-%m-%dT%H:%M:%S.%fZ") for flood in floods]


def strike_out_top_gauge():
    """Gives the top gauge a crowded window and all the strikes that it may have, and undoes them."""
    gauge = f"/gauges/{NAMES[0]}"
    for _ in range(10):  # A radio may only check in 120 times a minute.
        radio = call("POST", f"{gauge}/radio", status=201)
        for _ in range(100):
            report_flood(radio)
        call("DELETE", f"{gauge}/radio/{radio['id']}?is_off=true", status=204)

    before = call("GET", "/rises")["rises"]
    assert [rise["is_lost"] for rise in before] == [True] * GAUGES

    began = time.monotonic()
    readings = call("GET", f"{gauge}/readings?limit=1000")["readings"]
    for label, reading in zip(NAMES, readings):
        strike = {"from": reading["at"], "through": reading["at"], "reason": "🌊" * 200}
        call("PUT", f"{gauge}/strikes/{label}", strike, status=201)
    print(f"{STRIKES} strikes took {time.monotonic() - began:.1f} s")

    call("PUT", f"{gauge}/strikes/one-too-many", strike, status=409)
    assert len(call("GET", f"{gauge}/strikes")["strikes"]) == STRIKES
    assert all(each["is_struck"] for each in call("GET", f"{gauge}/readings?limit=1000")["readings"])

    # That leaves its first reading, until one of the strikes takes that in too.
    call("PUT", f"{gauge}/strikes/{NAMES[0]}", {"from": "2000-01-01T00:00:00Z", "reason": "all"})
    assert call("GET", "/rises")["rises"] == [rise for rise in before if rise["source"] != NAMES[0]]

    for label in NAMES[:STRIKES]:
        call("DELETE", f"{gauge}/strikes/{label}", status=204)
    assert call("GET", "/rises")["rises"] == before


def swap_on_full_channel(radios, told):
    """Swaps every radio while no slot is free, and returns the new ones."""
    paths = [f"/gauges/{name}/radio/{radio['id']}/swap" for name, radio in zip(NAMES, radios)]
    assert call("POST", paths[0], status=409)["error"] == "channel_full"
    spares = [call("POST", f"{path}?is_off=true", status=201) for path in paths]
    assert [spare["slots"] for spare in spares] == told
    return spares


def main():
    server = start()
    try:
        describe_river()
        radios = [call("POST", f"/gauges/{name}/radio", status=201) for name in NAMES]

        began = time.monotonic()
        with ThreadPoolExecutor(4) as pool:
            told = list(pool.map(report_flood, radios))
        print(f"{GAUGES} check-ins took {time.monotonic() - began:.1f} s")

        # Every slot is in use, and none twice.
        assert sorted(slot for slots in told for slot in slots) == list(range(SLOTS))

        server.kill()
        server.wait()
        server = start()
        assert [gauge["radio"]["slots"] for gauge in call("GET", "/gauges")["gauges"]] == told
        assert len(call("GET", f"/gauges/{NAMES[-1]}/readings?limit=1000")["readings"]) == 1

        # Once every gauge is lost, each one's flood clears 48 hours later.
        before = flood_ends()
        radios = swap_on_full_channel(radios, told)
        assert flood_ends() == [end + timedelta(hours=48) for end in before]
        for name, radio in zip(NAMES, radios):
            call("DELETE", f"/gauges/{name}/radio/{radio['id']}?is_off=true", status=204)
        assert flood_ends() == [end + timedelta(hours=48) for end in before]

        strike_out_top_gauge()

        server.terminate()
        assert server.wait(20) == 0, "the server didn't stop cleanly"
    finally:
        server.kill()


if __name__ == "__main__":
    main()
