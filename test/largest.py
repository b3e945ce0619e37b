#!/usr/bin/env python3
"""Runs the largest files and a large release through each route of the built server."""
import hashlib, json, os, statistics, time
from concurrent.futures import ThreadPoolExecutor
from server import MAX_FILE_BYTES, STOREFRONT_TOKEN, ask, call, largest_texts, offer, running_server, timed

FILES = int(os.environ.get("FILES", 6000))  # more than one batch of a cleanup
MAX_DECLARATION_BYTES = 8 << 20


def upload_largest_files():
    texts = largest_texts()
    for name, text in texts.items():
        assert ask("PUT", f"/assets/{name}", text, 201)["needs"] == ["end.png"]
    video = os.urandom(MAX_FILE_BYTES)
    assert ask("PUT", "/assets/big.mp4", video, 201)["sha256"] == hashlib.sha256(video).hexdigest()
    timed("PUT", "/assets/big.mp4", video[:-1] + bytes([video[-1] ^ 1]), 409)
    assert timed("GET", "/assets/big.mp4") == video

    most = "".join(f"@import'{n}';" for n in range(200_000))
    assert len(ask("PUT", "/assets/most.css", most, 201)["needs"]) == 200_000
    assert len(ask("PUT", "/releases/most", {"entries": ["most.css"]}, 201)["missing"]) == 200_000
    ask("PUT", "/assets/too-many.css", most + "@import'one-more';", 422)
    return len(texts) + 2


def upload_largest_videos():
    """Returns how many files it stored."""
    opening = "<MPD><Period><AdaptationSet><Representation><BaseURL>hd/</BaseURL>"
    segment = '<SegmentURL media="{0}.mp4" mediaRange="0-99" index="{0}.mp4" indexRange="0-9"/>'
    for count, status in [(200_000, 201), (300_000, 422)]:
        listed = opening + "<SegmentList>" + "".join(segment.format(n) for n in range(count))
        reply = ask("PUT", f"/assets/list{count}.mpd", listed, status)
        assert len(reply["needs"]) == count if status == 201 else reply["error"] == "too_many_references"

    for count, status in [(199_000, 201), (10**18, 422)]:
        series = f'<SegmentTemplate media="$Time$.m4s"><SegmentTimeline><S d="2" r="{count - 1}"/>'
        timed("PUT", f"/assets/series{count}.mpd", opening + series, status)
    return 2


def upload_ring(release):
    """Uploads modules that import one another in one long cycle, and declares the first."""
    def upload(n):
        call("PUT", f"/assets/{release}/{n}.js", f'import "./{(n + 1) % FILES}.js"', 201)

    with ThreadPoolExecutor(16) as builders:
        list(builders.map(upload, range(FILES)))
    assert ask("PUT", f"/releases/{release}", {"entries": [f"{release}/0.js"]}, 201)["missing"] == []


def compare_reusing_with_sending():
    """Takes turns, so that a busy machine slows both alike. Returns how many files it stored."""
    def seconds_for(method, path, body):
        began = time.monotonic()
        call(method, path, body, 201)
        return time.monotonic() - began

    script, sent, reused = b'import "./small.js"', [], []
    for n in range(100):
        sent.append(seconds_for("PUT", f"/assets/small/sent{n}.js", script))
        reused.append(seconds_for("POST", "/reuse", offer(f"small/reused{n}.js", script)))
    sending, reusing = statistics.median(sent), statistics.median(reused)
    print(f"A small file takes {sending * 1000:.2f} ms to send, and {reusing * 1000:.2f} ms to reuse")
    assert reusing < 3 * sending
    return len(sent) + len(reused)


def declare_same_entries_often():
    """Declares more bytes of entries than one request could hold twice."""
    entries = [str(n).ljust(1000, "x") for n in range(4000)]
    for n in range(140):
        call("PUT", f"/releases/often{n}", {"entries": entries}, 201)


def declare_largest_releases():
    pictures = [f"static/media/product-picture-{n}.3f9a1c2b.webp" for n in range(100_000)]
    assert len(ask("PUT", "/releases/all", {"entries": pictures}, 201)["missing"]) == len(pictures)

    # Short names cost the most for each byte that's sent.
    names = [f"{n:05x}" for n in range(MAX_DECLARATION_BYTES // 8 - 2)]
    body = json.dumps({"entries": names}, separators=(",", ":")).ljust(MAX_DECLARATION_BYTES)
    timed("PUT", "/releases/widest", body, 201)
    timed("GET", "/releases/widest")
    assert len(ask("PUT", "/live", {"release": "widest"}, 409)["missing"]) == len(names)


def report_largest_releases():
    """Reports every large release, and thirty more that share one ring."""
    sharing = [f"sharing{n}" for n in range(30)]
    for n, release in enumerate(sharing):
        call("PUT", f"/releases/{release}", {"entries": [f"r2/{n}.js"]}, 201)
    assert ask("POST", "/visits", {"releases": sharing})["reload"] == []

    stale = ["widest", "most", "all"] + [f"often{n}" for n in range(140)]
    assert ask("POST", "/visits", {"releases": (stale + sharing + ["r1", "wide"]) * 20})["reload"] == stale
    assert ask("GET", "/releases/widest")["visited_at"]


def pin_and_withdraw_largest_releases():
    reason = {"reason": "x" * 500}
    assert ask("PUT", "/releases/widest/pin", reason, 409)["error"] == "incomplete"
    assert ask("PUT", "/releases/wide/pin", reason)["pinned"]
    for release in ["wide", "widest"]:
        assert ask("DELETE", f"/releases/{release}/pin")["pinned"] is None
        assert ask("PUT", f"/releases/{release}/withdrawal", reason)["withdrawn"]


with running_server():
    large_files = upload_largest_files() + upload_largest_videos()
    for release in ["r1", "r2"]:
        upload_ring(release)
        ask("PUT", "/live", {"release": release})
    ask("PUT", "/releases/wide", {"entries": [f"r2/{n}.js" for n in range(FILES)]}, 201)
    small_files = compare_reusing_with_sending()
    declare_same_entries_often()
    declare_largest_releases()
    report_largest_releases()
    pin_and_withdraw_largest_releases()
    assert ask("POST", "/cleanup", status=409)["error"] == "storefronts_silent"
    ask("POST", "/visits", {"releases": ["r2"] * 10_000}, token=STOREFRONT_TOKEN)

with running_server():
    assert [release["id"] for release in ask("GET", "/rollbacks")["releases"]] == ["r1"]
    assert len(ask("GET", f"/cleanup/files/r2/{FILES - 1}.js")["kept_by"][0]["path"]) == FILES
    assert ask("GET", "/cleanup?limit=10000")["collect"]["files"] == 0
    assert ask("POST", "/cleanup")["collected"]["files"] == 0

    ask("PUT", "/policy", {"visit_window_seconds": 0, "rollback_releases": 0, "build_grace_seconds": 0})
    planned = ask("GET", "/cleanup")["collect"]
    assert planned["files"] == FILES + large_files + small_files
    assert ask("POST", "/cleanup")["collected"] == planned
    assert ask("GET", "/releases/r2")["missing"] == [] and ask("GET", "/rollbacks")["releases"] == []
    call("GET", "/assets/big.mp4", status=410)
