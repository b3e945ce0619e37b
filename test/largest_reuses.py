#!/usr/bin/env python3
"""Sends the largest files to the built server by their hashes."""
import os
from concurrent.futures import ThreadPoolExecutor
from server import MAX_FILE_BYTES, ask, call, largest_texts, offer, running_server, timed


def reuse_largest_texts():
    for name, text in largest_texts().items():
        timed("PUT", f"/assets/{name}", text, 201)
        assert ask("POST", "/reuse", offer(f"v2/{name}", text), 201)["needs"] == ["v2/end.png"]

    most = "".join(f"@import'{n}';" for n in range(200_000)).encode()
    timed("PUT", "/assets/most.css", most, 201)
    for status in [201, 200]:
        assert len(ask("POST", "/reuse", offer("v2/most.css", most), status)["needs"]) == 200_000


def reuse_at_once(names, contents, status):
    offers = [offer(name, contents) for name in names]
    with ThreadPoolExecutor(len(offers)) as builders:
        list(builders.map(lambda body: call("POST", "/reuse", body, status), offers))


with running_server():
    reuse_largest_texts()
    video = os.urandom(MAX_FILE_BYTES)
    call("PUT", "/assets/big.mp4", video, 201)
    copies = [f"copy{n}.mp4" for n in range(8)]
    reuse_at_once(copies, video, 201)

with running_server(STET_MEMORY="1G"):
    assert all(call("GET", f"/assets/{name}") == video for name in copies)
    reuse_at_once(["big.mp4"] * 64, video, 200)  # twice what its memory holds
