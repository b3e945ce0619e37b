#!/usr/bin/env python3
"""Times cleanups and deploys of many pages that share a menu. It takes a few minutes:

    stet build && PROGRAM=$PWD/tmp/main PORT=8099 slow/menus.py
"""
import os, sys, tempfile, time
from concurrent.futures import ThreadPoolExecutor

sys.dont_write_bytecode = True
sys.path.insert(0, os.path.join(os.path.dirname(os.path.abspath(__file__)), "..", "test"))
from server import STOREFRONT_TOKEN, ask, call, menu, running_server, set_policy, upload_pages

MAX_SECONDS = 10


def promptly(*request, **options):
    began = time.monotonic()
    reply = ask(*request, **options)
    assert time.monotonic() - began <= MAX_SECONDS, ("too slow", request[:2])
    return reply


def deploy(release, page_count, send=call):
    send("PUT", f"/releases/{release}", {"entries": upload_pages(release, page_count, menu())}, 201)
    send("PUT", "/live", {"release": release})


def collect_many_pictures():
    deploy("v1", 20_000)
    for n in range(500):
        call("PUT", f"/assets/stray/{n}.png", os.urandom(1 << 20), 201)
    assert promptly("POST", "/cleanup")["collected"] == {"files": 500, "bytes": 500 << 20}


def collect_among_many_releases():
    for n in range(1, 41):
        deploy(f"v{n}", 5000)
    call("PUT", "/assets/stray.png", "abc", 201)
    with ThreadPoolExecutor(3) as callers:
        cleanup = callers.submit(promptly, "POST", "/cleanup")
        time.sleep(0.5)
        report = callers.submit(promptly, "POST", "/visits", {"releases": ["v40"]}, token=STOREFRONT_TOKEN)
        rollback = callers.submit(promptly, "PUT", "/live", {"release": "v39"})
        assert cleanup.result()["collected"] == {"files": 1, "bytes": 3}
        assert report.result()["reload"] == [] and rollback.result() == {"release": "v39"}
    assert promptly("GET", "/cleanup?limit=1")["keep"]["files"] == 200_000
    assert promptly("GET", "/cleanup/files/v1/p/7.html")["action"] == "keep"


def deploy_a_large_release():
    deploy("v1", 100_000, promptly)
    call("PUT", "/assets/category/7.html", "Shoes", 201)
    assert promptly("POST", "/cleanup")["collected"]["files"] == 0


for case in [collect_many_pictures, collect_among_many_releases, deploy_a_large_release]:
    print(case.__name__, flush=True)
    with tempfile.TemporaryDirectory() as folder:
        os.chdir(folder)
        with running_server():
            set_policy(86_400, 10)
            case()
