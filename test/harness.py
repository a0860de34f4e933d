# Starts the built server and calls it, for the scripts beside this file.
import contextlib, gzip, json, os, subprocess, time, urllib.error, urllib.request

TOKEN = "the-admin-token-for-this-script"
MAX_SAMPLES, MAX_STAGES, MAX_GRADES, MAX_KW = 250_000, 100, 200_000, 10_000_000_000
MAX_SCHEMES = 100
REASON = "\U0001f50c" * 500  # the longest
OPENER = urllib.request.build_opener(urllib.request.ProxyHandler({}))


def call(method, path, body=None):
    request = urllib.request.Request(
        os.environ["URL"] + path,
        method=method,
        data=None if body is None else json.dumps(body).encode(),
        headers={
            "authorization": f"Bearer {TOKEN}",
            "content-type": "application/json",
            "accept-encoding": "gzip",
        },
    )
    try:
        reply = OPENER.open(request, timeout=300)
    except urllib.error.HTTPError as refusal:
        reply = refusal
    return reply.status, reply.headers, reply.read()


def expect(status, method, path, body=None, compressed=False):
    began = time.monotonic()
    got, headers, content = call(method, path, body)
    assert got == status, (method, path, got, content[:300])
    is_gzip = headers["content-encoding"] == "gzip"
    assert is_gzip or not compressed, (path, "wasn't compressed")
    if time.monotonic() - began > 0.5:
        print(f"{method} {path[:30]}: {time.monotonic() - began:.1f} s, {len(content)} bytes")
    return (gzip.decompress(content) if is_gzip else content).decode("utf-8-sig")


@contextlib.contextmanager
def running_server():
    server = subprocess.Popen(
        [os.environ["PROGRAM"]], env={**os.environ, "ADMIN_TOKEN": TOKEN}, stdout=subprocess.PIPE
    )
    try:
        assert server.stdout.readline().startswith(b"ready")
        yield
    finally:
        server.terminate()
        server.wait()
    assert server.returncode == 0
