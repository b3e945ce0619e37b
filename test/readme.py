#!/usr/bin/env python3
"""Runs README.md's examples against the built server, and compares the replies that it shows."""
import pathlib, re, subprocess
from urllib.parse import quote
from server import PORT, call, running_server

README = (pathlib.Path(__file__).resolve().parent.parent / "README.md").read_text("utf-8")
TOKENS = dict(re.findall(r"export (\w+_TOKENS)=(\S+)", README))
EXAMPLES = "".join(re.findall(r"```bash\n(.*?)```", README, re.S)).replace(":8080", f":{PORT}")
FUNCTIONS = "".join(re.findall(r"^\w+\(\) \{(?:[^\n]* |.*?\n)\}\n", EXAMPLES, re.M | re.S))


def bash(script, *arguments):
    """Returns the lines that it printed."""
    return subprocess.check_output(["bash", "-ec", script, "bash", *arguments], encoding="utf-8").splitlines()


def check_replies():
    shown = re.findall(r"^#> (.*)", EXAMPLES, re.M)
    replies = bash(EXAMPLES)
    assert shown and len(replies) == len(shown), replies
    for pattern, reply in zip(shown, replies):
        assert re.fullmatch(".*".join(map(re.escape, pattern.split("…"))), reply), (pattern, reply)


def send(name):
    """Returns the method and the status of its last request."""
    show_status = """curl() { command curl -w ' %{method} %{http_code}' "$@"; }\n"""
    [reply] = bash(FUNCTIONS + show_status + 'send "$1" contents', name)
    return reply.split()[-2:]


def check_odd_names():
    for name in ["[id]-3f9a.js", "red shoe.png", "shoe#2.png", "q?.png", "100%.png", 'a"b.png',
                 "men's/café {1}&$x;%20+.png"]:
        contents = f"the bytes of {name}".encode()
        pathlib.Path("contents").write_bytes(contents)
        assert send(name) == ["PUT", "201"] and send(f"v2/{name}") == ["POST", "201"], name
        for stored in [name, f"v2/{name}"]:
            assert call("GET", f"/assets/{quote(stored)}") == contents, stored
    for name in ["shoe", "q"]:
        call("GET", f"/assets/{name}", status=404)


with running_server(**TOKENS):
    check_replies()
    check_odd_names()
