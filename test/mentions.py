#!/usr/bin/env python3
"""Checks that no route takes much longer to follow a menu's mentions than to follow as many needs."""
import itertools, time
from server import call, menu, running_server, set_policy, upload_pages

PAGES = 3000
counter = itertools.count()


def least_seconds(request):
    """Takes the best of several tries, since other scripts share the machine."""
    tries = []
    for _ in range(5):
        arguments = request()
        began = time.monotonic()
        call(*arguments)
        tries.append(time.monotonic() - began)
    return min(tries)


def time_every_search(release, contents):
    entries = {"entries": upload_pages(release, PAGES, contents)}

    def declared():
        other = f"{release}.{next(counter)}"
        call("PUT", f"/releases/{other}", entries, 201)
        return other

    def cleanup():
        call("PUT", f"/assets/stray{next(counter)}.png", "abc", 201)
        return "POST", "/cleanup"

    call("PUT", f"/releases/{release}", entries, 201)
    return {route: least_seconds(request) for route, request in {
        "declare": lambda: ("PUT", f"/releases/{release}", entries),
        "show": lambda: ("GET", f"/releases/{release}"),
        "deploy": lambda: ("PUT", "/live", {"release": declared()}),
        "rollbacks": lambda: ("GET", "/rollbacks?limit=2"),
        "report": lambda: ("POST", "/visits", {"releases": [release]}),
        "plan": lambda: ("GET", "/cleanup?limit=1"),
        "explain": lambda: ("GET", f"/cleanup/files/{release}/p/7.html"),
        "cleanup": cleanup,
        "pin": lambda: ("PUT", f"/releases/{declared()}/pin", {"reason": "timing"}),
    }.items()}


def in_new_store(release, contents, needed_names):
    with running_server(DATA=release):
        set_policy(0, 0)
        for name in needed_names:
            call("PUT", f"/assets/{name}", "x", 201)
        return time_every_search(release, contents)


pictures = [f"category/{n}.png" for n in range(200)]
with_needs = in_new_store("needs", menu('<img src="/assets/category/{}.png">'), pictures)
with_mentions = in_new_store("mentions", menu(), [])
for route, seconds in with_mentions.items():
    print(f"{route}: {seconds:.3f} s for mentions, and {with_needs[route]:.3f} s for needs")
slow = [route for route, seconds in with_mentions.items() if seconds > 3 * with_needs[route]]
assert not slow, slow
