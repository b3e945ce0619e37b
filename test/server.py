"""Starts and calls the built server, and makes the largest files, for the scripts beside this."""
import contextlib, hashlib, http.client, json, os, subprocess, time
from concurrent.futures import ThreadPoolExecutor

PORT = int(os.environ["PORT"])
MAX_FILE_BYTES = 32 << 20
TOKEN = "operator-token-for-tests"
STOREFRONT_TOKEN = "storefront-token-for-tests"


def call(method, path, body=None, status=200, token=TOKEN):
    connection = http.client.HTTPConnection("127.0.0.1", PORT, timeout=120)
    if isinstance(body, dict):
        body = json.dumps(body)
    connection.request(method, path, body, {"authorization": f"Bearer {token}"})
    reply = connection.getresponse()
    data = reply.read()
    connection.close()
    assert reply.status == status, (method, path, reply.status, data[:300])
    return data


def timed(method, path, body=None, status=200, token=TOKEN):
    began = time.monotonic()
    data = call(method, path, body, status, token)
    print(f"{time.monotonic() - began:6.2f} s  {method} {path}", flush=True)
    return data


def ask(method, path, body=None, status=200, token=TOKEN):
    return json.loads(timed(method, path, body, status, token))


def wait_until_ready():
    for _ in range(600):
        try:
            call("GET", "/healthz")
            return
        except ConnectionError:
            time.sleep(0.1)
    raise SystemExit("the server didn't start")


@contextlib.contextmanager
def running_server(DATA="data", **more_settings):
    """Runs the server for a `with` block. It's then killed, so the next start is as after a crash."""
    settings = {
        "DATA": DATA,
        "STOREFRONT_TOKENS": f"storefront:{STOREFRONT_TOKEN}",
        "BUILDER_TOKENS": "builder:builder-token-for-tests",
        "OPERATOR_TOKENS": f"operator:{TOKEN}",
    } | more_settings
    with open("server.log", "a") as log:
        server = subprocess.Popen([os.environ["PROGRAM"]], env=os.environ | settings, stdout=log, stderr=log)
    try:
        wait_until_ready()
        yield
    finally:
        server.kill()
        server.wait()


def filled(part, end, start=b""):
    """Returns a file of the largest size, with `part` repeated between `start` and `end`."""
    room = MAX_FILE_BYTES - len(start) - len(end)
    return start + (part * (room // len(part))).ljust(room) + end


def offer(name, contents):
    return {"name": name, "sha256": hashlib.sha256(contents).hexdigest()}


def largest_texts():
    """Each needs end.png, in its own folder."""
    markup = rb'<p title=\"Shoes &amp; boots\">Now only 9.50, while stocks last</p><img src=m/a+b.png>'
    return {
        "big.js": filled(b'function f(a){return a.map(x=>x/2+"text"+`${x}`)};', b'import"./end.png"'),
        "big.css": filled(b".a>b{color:red;background:url(end.png)}", b""),
        "big.html": filled(b'<p class="a b"><a href="/cart">text</a></p>', b"<img src=end.png>"),
        "one-string.js": filled(markup, b"';import'./end.png'", start=b"x='"),
        "nested.js": filled(b"(`${", b'import"./end.png"'),
    }


def menu(link='<a href="/category/{}.html">Shop</a>'):
    return "".join(link.format(n) for n in range(200))


def upload_pages(release, count, contents):
    """Returns their names."""
    names = [f"{release}/p/{n}.html" for n in range(count)]

    def upload_every_16th(first):
        connection = http.client.HTTPConnection("127.0.0.1", PORT, timeout=120)
        for name in names[first::16]:
            connection.request("PUT", f"/assets/{name}", contents, {"authorization": f"Bearer {TOKEN}"})
            reply = connection.getresponse()
            assert reply.read() and reply.status == 201, (name, reply.status)
        connection.close()

    with ThreadPoolExecutor(16) as builders:
        list(builders.map(upload_every_16th, range(16)))
    return names


def set_policy(visit_seconds, rollbacks):
    """There's no grace period, and no check for silence."""
    call("PUT", "/policy", {"visit_window_seconds": visit_seconds, "rollback_releases": rollbacks,
                            "build_grace_seconds": 0, "report_silence_seconds": 0})
