#!/usr/bin/env python3
"""Runs README.md's examples against the built server, and compares the replies that it shows."""
import pathlib, re, subprocess
from server import PORT, running_server

README = (pathlib.Path(__file__).resolve().parent.parent / "README.md").read_text("utf-8")
TOKENS = dict(re.findall(r"export (\w+_TOKENS)=(\S+)", README))
EXAMPLES = "".join(re.findall(r"```bash\n(.*?)```", README, re.S)).replace(":8080", f":{PORT}")


def bash(script, *arguments):
    """Returns the lines that it printed."""
    return subprocess.check_output(["bash", "-ec", script, "bash", *arguments], encoding="utf-8").splitlines()


def check_replies():
    shown = re.findall(r"^#> (.*)", EXAMPLES, re.M)
    replies = bash(EXAMPLES)
    assert shown and len(replies) == len(shown), replies
    for pattern, reply in zip(shown, replies):
        assert re.fullmatch(".*".join(map(re.escape, pattern.split("…"))), reply), (pattern, reply)


with running_server(**TOKENS):
    check_replies()
